// Lays a pattern's marks over a name, and finds each way in which they fit.
import ./glossary { Glossary }
import ./names { Name }
import ./pattern { Pattern, Piece, Role }
import ./pieces
import ./release { Release }

// No mark stretches over more pieces than this, which keeps the search short for a very long name.
const widest_mark = 16

// The text under each mark, as the name spells it.
pub type Captures = Map<Role, Text>

type Step = literal(Text) | mark(Role, example: Text)

// Folders above the first mark are left out, so a file matches wherever it's kept.
pub type Shape {
  // The rest of the pattern's own name, in lower case.
  own: List<Piece>,
  // The same, with one step for each mark.
  steps: List<Step>,
  // How many folders the steps reach up through.
  depth: Int,
  // The separators between an edition with no number and the release, if nothing else is there.
  edition_joint: Text?,
}

pub fn Shape.new(pattern: Pattern) -> Shape {
  first_mark = pattern.pieces.find_where(piece => piece.role is not none) else 0
  start = (pattern.pieces[..first_mark].find_last_where(piece => piece.text == "/") else -1) + 1
  own = pattern.pieces[start..].map(piece => Piece { ..piece, text: piece.text.lower_ascii() })
  var steps = List<Step>()
  for piece in own {
    step: Step = match piece.role {
      some(role) => :mark(role, pattern.marked_text(role))
      none => :literal(piece.text)
    }

    if step is :literal(_) or not steps.has(step) { steps.push(step) }
  }

  depth = steps.count(step => step is :literal("/"))
  Shape { own, steps, depth, edition_joint: edition_joint(pattern) }
}

fn edition_joint(pattern: Pattern) -> Text? {
  if pieces.has_digit(pattern.marked_text(:edition)) { return none }
  ((_, last), (first, _)) = (try pattern.run_of(:edition), try pattern.run_of(:release))
  if first < last or not pattern.is_gap(last + 1, first) { return none }
  pattern.pieces[last + 1..first].map(piece => piece.text).join("")
}

// The pattern's own name is read just as it's marked. Any other may fit in several ways.
pub fn Shape.ways_to_read(self, name: Name, words: Glossary) -> List<Captures> {
  start = @start_in(name) else return []
  if @is_own(name.lower[start..]) {
    return [@as_marked(name.pieces[start..], words) else return []]
  }

  ways_to_match(@steps, name, start, words).filter(way => not @cuts_release(way))
}

// It's none if the name has too few folders.
fn Shape.start_in(self, name: Name) -> Int? {
  var start = name.lower.size + 1
  for _ in 0..=@depth {
    if start == 0 { return none }
    start = (name.lower[..start - 1].find_last("/") else -1) + 1
  }

  start
}

fn Shape.is_own(self, lower: [Text]) -> Bool {
  lower.size == @own.size and every at, piece in @own { piece.text == lower[at] }
}

// It's none unless what's marked as the release is one.
fn Shape.as_marked(self, spelled: [Text], words: Glossary) -> Captures? {
  var way: Captures = Map()
  for at, piece in @own {
    if piece.role is some(role) { way.get_or_insert(role, "").add(spelled[at]) }
  }

  _ = try Release.parse(try way.get(:release), word => words.stage_in_mark(word))
  way
}

// The mark on the "java" of java-2024-12 mustn't take the "java-2025" of java-2025-03. A number
// that's part of a word, as in "gtk3", could start the release only if the two marks touch.
fn Shape.cuts_release(self, way: Captures) -> Bool {
  joint = @edition_joint else return false
  edition = pieces.cut(way.get(:edition)?.lower_ascii() else "")

  // An edition such as "3d" is a word.
  if edition is [first, _] and first.size == 1 and pieces.starts_with_digit(first) { return false }
  for at, piece in edition {
    if not pieces.is_number(piece) { continue }
    before = edition[..at].last_where(earlier => earlier != "v")
    if joint == "" or pieces.is_separator(before else return true) { return true }
  }

  false
}

// It calls itself once for each mark, and there are at most four.
fn ways_to_match(steps: [Step], name: Name, start: Int, words: Glossary) -> List<Captures> {
  for offset, step in steps {
    at = start + offset
    match step {
      :literal(word) => if name.lower.get(at) != word { return [] }
      :mark(role, example) => {
        var ways = List<Captures>()
        for end in reverse at + 1..=min(at + widest_mark, name.lower.size) {
          if steps.get(offset + 1) is some(:literal(next)) and name.lower.get(end) != next {
            continue
          }

          if not can_stand_for(name.lower[at..end], role, example, words) { continue }
          for rest in take ways_to_match(steps[offset + 1..], name, end, words) {
            var way = rest
            way[role] = name.pieces[at..end].join("")
            ways.push(way)
          }
        }

        return ways
      }
    }
  }

  if start + steps.size == name.lower.size { [Map()] } else { [] }
}

fn can_stand_for(run: [Text], role: Role, example: Str, words: Glossary) -> Bool {
  if run.has("/") or pieces.is_separator(run[0]) or pieces.is_separator(run[run.size - 1]) {
    return false
  }

  text = run.join("")
  match role {
    :release => (text == example or is_like_a_release(run, example))
      and Release.parse(text, word => words.stage_in_mark(word)) is not none
    :system | :processor => text == example or is_known(role, text, words) or is_new_word(run)
    :edition => true
  }
}

pub fn is_known(role: Role, word: Str, words: Glossary) -> Bool {
  if role == :system { words.system(word) is not none } else { words.processor(word) is not none }
}

// This stops the release in app-1.0.zip from swallowing the rest of app-1.0-linux-32.zip.
fn is_like_a_release(run: [Text], example: Str) -> Bool {
  for at in 1..run.size {
    if not pieces.is_separator(run[at - 1]) and run[at].size == 1 { continue }
    word = run[at]
    is_allowed = if pieces.starts_with_digit(word) {
      is_count = not pieces.is_separator(run[at - 1]) or run[at - 1] == "."
      is_count or not glossary.is_machine_word(word)
    } else {
      glossary.usual_stage(word) is not none or pieces.cut(example).has(word)
    }

    if not is_allowed { return false }
  }

  true
}

// A word such as "kylin" or "sw_64", which the author can then be asked about.
fn is_new_word(run: [Text]) -> Bool {
  is_taken = glossary.is_machine_word(run[0]) or glossary.usual_stage(run[0]) is not none
  not is_taken
    and not pieces.starts_with_digit(run[0])
    and run.all(piece => piece == "_" or not pieces.is_separator(piece))
}
