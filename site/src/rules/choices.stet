// The author's say in which file a button offers, and which files each choice is about.
import unicode
import ./download { Download }
import ./ids { HasId }
import ./machine { Machine, System, machine_with }
import ./paths

pub table Effect | label: Str {
  prefer         | "Prefer"
  tables_only    | "Tables only"
}

// An `audience` of none is every visitor.
pub data Choice { key id: Int, effect: Effect, text: Text = "", audience: System? = none }

pub Choice is HasId {
  fn own_id(self) -> Int { @id }
}

// What the builder calls it, as in: Prefer “msi” for Windows.
pub fn Choice.name(self) -> Text {
  name = "{@effect.label} “{unicode.trim(@text)}”"
  if @audience is some(system) { "{name} for {system.label}" } else { name }
}

pub fn Choice.is_for(self, visitor: Machine) -> Bool {
  @audience is none or @audience == visitor.system
}

// A project's choices in their order, with each way that a file's path may spell the listed folder.
pub data Choices { list: List<Choice> = [], folders: List<Text> = [] }

pub fn Choices.matches(self, choice: Choice, path: Str) -> Bool {
  folder = @folders.first_where(spelling => path.starts_with(spelling)) else ""
  has_text(paths.below(path, folder), choice.text)
}

// Whether the choice is a Prefer for this visitor that matches the file.
pub fn Choices.favors(self, choice: Choice, file: Download, visitor: Machine) -> Bool {
  choice.effect == :prefer and choice.is_for(visitor) and @matches(choice, file.path)
}

pub fn Choices.first_favoring(self, file: Download, visitor: Machine) -> Choice? {
  try @list.first_where(choice => @favors(choice, file, visitor))
}

pub fn Choices.keeps_to_tables(self, file: Download, visitor: Machine) -> Bool {
  claim result == is_kept(self, file.path, visitor)

  @list.any(
    choice => choice.effect == :tables_only
      and choice.is_for(visitor)
      and @matches(choice, file.path)
  )
}

// The choices that keep the file to the tables. One for Windows has no say over a Mac's file.
pub fn Choices.keeping(self, file: Download) -> List<Choice> {
  @list.filter(choice => {
    has_say = choice.audience.map(system => file.target.may_fit(machine_with(system))) else true
    choice.effect == :tables_only and has_say and @matches(choice, file.path)
  })
}

// Whether the path has the text, as whole words and whole numbers. A Chinese keyboard's wide spaces
// are trimmed too.
pub fn has_text(path: Str, text: Str) -> Bool {
  claim result == is_written_in(unicode.trim(text).lower_ascii(), path.lower_ascii())

  (name, sought) = (path.lower_ascii(), unicode.trim(text).lower_ascii())
  if sought.is_empty() { return false }
  var from = 0
  while name.bytes[from..].find_bytes(sought) is some(offset) {
    invariant every earlier in 0..from { not is_written_at(sought, name, earlier) }

    start = from + offset
    if is_edge(name, start) and is_edge(name, start + sought.size) { return true }
    from = start + 1
  }

  false
}

fn is_edge(name: [u8], at: Int) -> Bool {
  if at == 0 or at == name.size { return true }
  (name[at - 1], name[at]) is not (('a'..='z', 'a'..='z') | ('0'..='9', '0'..='9'))
}

// What the claims mean by a choice that has this effect on a visitor's file.
pub spec fn bears_on(
  choices: Choices,
  choice: Choice,
  effect: Effect,
  path: Str,
  visitor: Machine,
) -> Bool {
  is_for_others = choice.audience is some(system) and visitor.system != system
  choice.effect == effect and not is_for_others and choices.matches(choice, path)
}

pub spec fn is_kept(choices: Choices, path: Str, visitor: Machine) -> Bool {
  any choice in choices.list { bears_on(choices, choice, :tables_only, path, visitor) }
}

// Both are in lower case.
spec fn is_written_in(text: [u8], path: [u8]) -> Bool {
  text.size > 0 and any start in 0..path.size { is_written_at(text, path, start) }
}

spec fn is_written_at(text: [u8], path: [u8], start: Int) -> Bool {
  appears_at(path, text, start)
    and not cuts_a_run(path, start)
    and not cuts_a_run(path, start + text.size)
}

spec fn cuts_a_run(path: [u8], at: Int) -> Bool {
  0 < at < path.size
    and (('a' <= path[at - 1] <= 'z' and 'a' <= path[at] <= 'z')
      or ('0' <= path[at - 1] <= '9' and '0' <= path[at] <= '9'))
}
