// Lays a pattern over other names, to find the text that stands where its marks do.
import ./endings
import ./formats
import ./glossary { Glossary }
import ./hints
import ./pattern { Pattern, Role }
import ./pieces
import ./release { Release }
import ./test_words

// No mark stretches over more pieces than this, which keeps the search short for a very long name.
const widest_mark = 16

// A path without its ending, in pieces. `words` has them in lower case.
pub data Name { pieces: List<Text>, words: List<Text>, ending: Text }

pub fn Name.new(path: Str) -> Name {
  (stem, ending) = endings.cut(path)
  pieces = pieces.cut(stem)
  Name { words: pieces.map(piece => piece.lower_ascii()), pieces, ending }
}

// The same with any strange ending that has a digit, such as .ia64, taken for a part of the name.
fn Name.uncut(self) -> Name {
  if endings.is_known(@ending) or not pieces.has_digit(@ending) { return self }
  pieces = pieces.cut("{@pieces.join("")}.{@ending}")
  Name { words: pieces.map(piece => piece.lower_ascii()), pieces, ending: "" }
}

pub fn Name.test_letters(self, words: Glossary) -> List<Text> {
  test_words.letters(@words.join(""), words)
}

// The text under each mark, as the name spells it.
pub type Captures = Map<Role, Text>

type Step = literal(Text) | mark(Role, example: Text)

// A pattern that's ready to match. `depth` counts the folders that it reaches up through, and
// `own_words` are the example's from there on. If an edition with no number leads straight into the
// release, `edition_joint` has the separators between them. Only a pattern that was saved by older
// rules `has_marked_ending`.
pub type Template {
  pub readonly pattern: Pattern,
  steps: List<Step>,
  depth: Int,
  own_words: List<Text>,
  edition_joint: Text?,
  has_marked_ending: Bool,
  system_hints: List<Text>,
  processor_hints: List<Text>,
}

// Folders above the first mark are left out, so a file matches wherever it's kept.
pub fn Template.new(pattern: Pattern) -> Template {
  first_mark = pattern.pieces.find_where(piece => piece.role is not none) else 0
  start = (pattern.pieces[..first_mark].find_last_where(piece => piece.text == "/") else -1) + 1
  var steps = List<Step>()
  for piece in pattern.pieces[start..] {
    step: Step = match piece.role {
      some(role) => :mark(role, pattern.marked_text(role))
      none => :literal(piece.text.lower_ascii())
    }

    if step is :literal(_) or not steps.has(step) { steps.push(step) }
  }

  example_words = pattern.pieces.map(piece => piece.text.lower_ascii())
  Template {
    pattern,
    depth: steps.count(step => step is :literal("/")),
    steps,
    own_words: example_words[start..],
    edition_joint: edition_joint(pattern),
    has_marked_ending: pattern.ending != endings.of(pattern.example()),
    system_hints: hints.of_system(example_words),
    processor_hints: hints.of_processor(example_words),
  }
}

fn edition_joint(pattern: Pattern) -> Text? {
  if pieces.has_digit(pattern.marked_text(:edition)) { return none }
  ((_, last), (first, _)) = (try pattern.run_of(:edition), try pattern.run_of(:release))
  if first < last or not pattern.is_gap(last + 1, first) { return none }
  pattern.pieces[last + 1..first].map(piece => piece.text).join("")
}

pub fn Template.captures(self, name: Name, words: Glossary) -> Captures? {
  if @has_marked_ending { @captures_in(name.uncut(), words) } else { @captures_in(name, words) }
}

// The pattern's own name is read as it's marked. If another fits in several ways, this picks the
// one with the fewest strange words.
fn Template.captures_in(self, name: Name, words: Glossary) -> Captures? {
  if not @pattern.has_mark(:release) { return none }
  var start = name.words.size + 1
  for _ in 0..=@depth {
    if start == 0 { return none }
    start = (name.words[..start - 1].find_last("/") else -1) + 1
  }

  ways: List<Captures> = if name.words[start..] == @own_words {
    [try @as_marked(name.pieces[start..], words)]
  } else {
    ways_to_match(@steps, name, start, words).filter(way => not @cuts_release(way))
  }

  try ways
    .filter(way => @answers_apply(name, way) and @width_applies(name, way))
    .min_by(way => count_strange(way, words))
}

// The pieces are the example's last ones, as a name spells them. It's none if no release is marked.
fn Template.as_marked(self, pieces: [Text], words: Glossary) -> Captures? {
  var way: Captures = Map()
  for at, piece in @pattern.pieces.last_items(pieces.size) {
    if piece.role is some(role) { way.get_or_insert(role, "").add(pieces[at]) }
  }

  _ = try Release.parse(try way.get(:release), word => words.stage_in_mark(word))
  way
}

// The mark on the "java" of java-2024-12 mustn't take the "java-2025" of java-2025-03. A number
// that's part of a word, as in "gtk3", could start the release only if the two marks touch.
fn Template.cuts_release(self, way: Captures) -> Bool {
  joint = @edition_joint else return false
  edition = pieces.cut(way.get(:edition)?.lower_ascii() else "")

  // An edition such as "3d" is a word.
  if edition is [first, _] and first.size == 1 and pieces.starts_with_digit(first) { return false }
  for at, piece in edition {
    if not pieces.is_number(piece) { continue }
    before = edition[..at].last_where(earlier => earlier != "v")
    if joint == "" or pieces.is_separator(before else return true) { return true }
  }

  false
}

// An answer such as "these are for any processor" was given about one kind of file. It mustn't
// spread from app-1.0-mac.dmg to app-1.0-windows.zip, or into or out of a folder called "arm".
fn Template.answers_apply(self, name: Name, way: Captures) -> Bool {
  if @pattern.has_mark(:system) and @pattern.has_mark(:processor) { return true }
  system = way.get(:system)?.lower_ascii() else ""
  if name.ending != @pattern.ending or system != @pattern.marked_text(:system) { return false }

  @system_applies(name, way)
    and (@pattern.has_mark(:processor)
      or are_alike(@processor_hints, hints.of_processor(name.words)))
}

fn Template.system_applies(self, name: Name, way: Captures) -> Bool {
  if @pattern.has_mark(:system) or formats.system_needed_by(name.ending) is not none { return true }

  // The processor's mark mustn't swallow a system, since nothing would look for one there.
  processor = way.get(:processor)?.lower_ascii() else ""
  hides_system = processor != @pattern.marked_text(:processor)
    and not hints.of_system(pieces.cut(processor)).is_empty()
  not hides_system and are_alike(@system_hints, hints.of_system(name.words))
}

// A usual word that the example lacks is let through, since it's then checked against the answer.
fn are_alike(in_example: [Text], in_name: [Text]) -> Bool {
  in_example.all(word => in_name.has(word))
    and in_name.all(word => in_example.has(word) or glossary.is_machine_word(word))
}

// The mark on the 64 of "win64" mustn't take that of "winarm64", or of a file in "aarch64/".
fn Template.width_applies(self, name: Name, way: Captures) -> Bool {
  if not hints.is_bare_width(way.get(:processor)?.lower_ascii() else "") { return true }

  // An author who marked the width in "gcc-arm-1.0-win64" has seen its "arm".
  is_vouched = hints.is_bare_width(@pattern.marked_text(:processor))
  hints.beyond_intel(name.words).all(word => is_vouched and @processor_hints.has(word))
}

fn count_strange(way: Captures, words: Glossary) -> Int {
  way.count(
    (role, text) => role is :system | :processor and not is_known(role, text.lower_ascii(), words)
  )
}

fn is_known(role: Role, word: Str, words: Glossary) -> Bool {
  if role == :system { words.system(word) is not none } else { words.processor(word) is not none }
}

// It calls itself once for each mark, and there are at most four.
fn ways_to_match(steps: [Step], name: Name, start: Int, words: Glossary) -> List<Captures> {
  for offset, step in steps {
    at = start + offset
    match step {
      :literal(word) => if name.words.get(at) != word { return [] }
      :mark(role, example) => {
        var ways = List<Captures>()
        for end in reverse at + 1..=min(at + widest_mark, name.words.size) {
          if steps.get(offset + 1) is some(:literal(next)) and name.words.get(end) != next {
            continue
          }

          if not can_stand_for(name.words[at..end], role, example, words) { continue }
          for rest in take ways_to_match(steps[offset + 1..], name, end, words) {
            var way = rest
            way[role] = name.pieces[at..end].join("")
            ways.push(way)
          }
        }

        return ways
      }
    }
  }

  if start + steps.size == name.words.size { [Map()] } else { [] }
}

fn can_stand_for(run: [Text], role: Role, example: Str, words: Glossary) -> Bool {
  if run.has("/") or pieces.is_separator(run[0]) or pieces.is_separator(run[run.size - 1]) {
    return false
  }

  text = run.join("")
  match role {
    :release => (text == example or is_like_a_release(run, example))
      and Release.parse(text, word => words.stage_in_mark(word)) is not none
    :system | :processor => text == example or is_known(role, text, words) or is_new_word(run)
    :edition => true
  }
}

// This stops the release in app-1.0.zip from swallowing the rest of app-1.0-linux-32.zip.
fn is_like_a_release(run: [Text], example: Str) -> Bool {
  for at in 1..run.size {
    if not pieces.is_separator(run[at - 1]) and run[at].size == 1 { continue }
    word = run[at]
    is_allowed = if pieces.starts_with_digit(word) {
      is_count = not pieces.is_separator(run[at - 1]) or run[at - 1] == "."
      is_count or not glossary.is_machine_word(word)
    } else {
      glossary.usual_stage(word) is not none or pieces.cut(example).has(word)
    }

    if not is_allowed { return false }
  }

  true
}

// A word such as "kylin" or "sw_64", which the author can then be asked about.
fn is_new_word(run: [Text]) -> Bool {
  is_taken = glossary.is_machine_word(run[0]) or glossary.usual_stage(run[0]) is not none
  not is_taken
    and not pieces.starts_with_digit(run[0])
    and run.all(piece => piece == "_" or not pieces.is_separator(piece))
}
