// All that the builder has entered. It's what is saved, and what Undo brings back.
import json { Json }
import ./glossary { Glossary }
import ./links { Base }
import ./machine { System }
import ./pattern { Pattern }

pub table Language | label: Str           | tag: Literal {
  english          | "English"            | "en"
  chinese          | "简体中文 (Chinese)" | "zh-CN"
}

pub type Accent = cinnabar | jade | indigo | plum | ink

// `newer` is every release above the default, which usually means the tests of the next one.
pub type TableOf = default | newer

// An `audience` of none is everyone.
pub data Setup { audience: System? = none, steps: Text = "" }

pub type Content = button | file_table(TableOf) | archive(has_tests: Bool) | setup(Setup)

// A blank heading stands for the usual one, in the page's language.
pub data Block { key id: Int, content: Content, heading: Text = "" }

// `address` is the folder that the listing is of, and `held_at` is blank for the newest stable
// release.
pub data Project {
  title: Text = "",
  tagline: Text = "",
  mirror: Text = "",
  address: Text = "",
  language: Language = :english,
  accent: Accent = :cinnabar,
  listing: Text = "",
  patterns: List<Pattern> = [],
  glossary: Glossary = Glossary {},
  held_at: Text = "",
  blocks: List<Block> = [
    Block { id: 1, content: :button },
    Block { id: 2, content: :file_table(:default) },
    Block { id: 3, content: :file_table(:newer) },
    Block { id: 4, content: :archive(true) },
  ],
}

pub Project is Json

// A mistyped address is flagged and stops the export. Meanwhile the preview does without it.
pub fn Project.base(self) -> Base { Base.parse(@address) else Base.beside_the_files() }

pub fn Project.next_pattern_id(self) -> Int {
  (@patterns.map(pattern => pattern.id).max() else 0) + 1
}

pub fn Project.next_block_id(self) -> Int { (@blocks.map(block => block.id).max() else 0) + 1 }
