// All that the author has entered. It's what is saved, and what Undo brings back.
import json { Json }
import ./catalog { DefaultRule }
import ./choices { Choice, Choices }
import ./glossary { Glossary }
import ./ids { HasId }
import ./links { Base }
import ./machine { System }
import ./old_patterns
import ./pattern { Pattern }

pub table Language | label: Str           | tag: Literal {
  english          | "English"            | "en"
  chinese          | "简体中文 (Chinese)" | "zh-CN"
}

pub type Accent = cinnabar | jade | indigo | plum | ink

// `newer` is every release above the default, which usually means the tests of the next one.
// `unread` is the files that no pattern reads, such as a README.
pub type TableOf = default | newer | unread

// An `audience` of none is everyone.
pub data Setup { audience: System? = none, steps: Text = "" }

pub type Content = button | file_table(TableOf) | archive(has_tests: Bool) | setup(Setup)

// A blank heading stands for the usual one, in the page's language.
pub data Block { key id: Int, content: Content, heading: Text = "" }

pub Block is HasId {
  fn own_id(self) -> Int { @id }
}

// `address` is the folder that the listing is of. `held_at` and `series` are how the default's rule
// is saved, and at most one of them is set.
pub data Project {
  title: Text = "",
  tagline: Text = "",
  mirror: Text = "",
  address: Text = "",
  language: Language = :english,
  accent: Accent = :cinnabar,
  listing: Text = "",
  patterns: List<Pattern> = [],
  glossary: Glossary = Glossary {},
  held_at: Text = "",
  series: Text? = none,
  blocks: List<Block> = [
    Block { id: 1, content: :button },
    Block { id: 2, content: :file_table(:default) },
    Block { id: 3, content: :file_table(:newer) },
    Block { id: 4, content: :archive(true) },
  ],
  choices: List<Choice> = [],
}

pub Project is Json

// Reads a saved project, which may have been edited by hand.
pub fn Project.read(text: Str) -> Project? {
  // Every field has a default, so any other JSON object would pass for a blank project.
  _ = try json.try_decode<HasListing>(text)
  project = try json.try_decode<Project>(text)
  has_own_ids = ids.are_distinct(project.patterns)
    and ids.are_distinct(project.blocks)
    and ids.are_distinct(project.choices)
  has_one_rule = project.held_at == "" or project.series is none
  if not (has_own_ids and has_one_rule) { return none }
  Project { ..project, patterns: project.patterns.map(old_patterns.cut_afresh) }
}

data HasListing is Json { listing: Text }

pub fn Project.default_rule(self) -> DefaultRule {
  if @series is some(text) { return :series(text) }
  if @held_at == "" { :newest } else { :hold(@held_at) }
}

// Choosing a hold drops the series, and choosing a series drops the hold.
pub fn Project.choose_default(edit self, rule: DefaultRule) {
  claim @held_at == "" or @series is none
  claim @default_rule() == if rule == :hold("") { DefaultRule.newest } else { rule }

  @held_at = if rule is :hold(label) { label } else { "" }
  @series = if rule is :series(text) { text } else { none }
}

// A mistyped address is flagged and stops the export. Meanwhile the preview does without it.
pub fn Project.base(self, listed_folder: Str) -> Base {
  claim result.listed == listed_folder
  claim if Base.parse(@address) is some(base) { result.folder == base.folder }

  (Base.parse(@address) else Base.beside_the_files()).listed_as(listed_folder)
}

pub fn Project.choices_in(self, listed_folder: Str) -> Choices {
  claim result.list == @choices

  Choices { list: @choices, folders: @base(listed_folder).spellings() }
}
