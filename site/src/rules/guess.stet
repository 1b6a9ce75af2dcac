// Makes a first guess at a name's marks, for the author to correct. If the name speaks of two
// systems or two processors, neither is marked.
import ./formats
import ./glossary
import ./hints
import ./pattern { Pattern }
import ./pieces

pub fn guess_pattern(id: Int, path: Str) -> Pattern {
  var pattern = Pattern.unmarked(id, path)
  mark_release(edit pattern)
  mark_system(edit pattern)
  mark_processor(edit pattern)
  fill_in_system(edit pattern)
  pattern
}

pub fn has_release(path: Str) -> Bool { guess_pattern(0, path).has_mark(:release) }

fn mark_release(edit pattern: Pattern) {
  words = pattern.pieces.map(piece => piece.text.lower_ascii())
  number_at = find_release(words) else return
  first = if words.get(number_at - 1) == "v" { number_at - 1 } else { number_at }
  var last = number_at
  for at in number_at + 1..words.size {
    word = words[at]
    if pieces.is_separator(word) and word != "/" { continue }
    is_number = pieces.starts_with_digit(word) and not glossary.is_machine_word(word)
    is_count = pieces.starts_with_digit(word) and glossary.usual_stage(words[last]) is not none
    is_letter = at == last + 1 and word.size == 1 and word != "/"
    if not (is_number or is_count or is_letter or glossary.usual_stage(word) is not none) { break }
    last = at
  }

  pattern.mark(first, last, :release)
}

// Prefers a dotted number in the file's own name, then one in a folder's, and then any number.
fn find_release(words: [Text]) -> Int? {
  name_at = (words.find_last("/") else -1) + 1
  name = words[name_at..]
  if name.find_where(word => pieces.is_dotted_number(word)) is some(at) { return name_at + at }
  if words.find_last_where(word => pieces.is_dotted_number(word)) is some(at) { return at }

  // The 3 of Miniconda3-latest isn't a release.
  if name.has("latest") { return none }
  name_at + try name.find_where(
    word => pieces.starts_with_digit(word) and not glossary.is_machine_word(word)
  )
}

// The 32 of "win32-x64" is part of the system's name, but that of "win32" alone is the processor.
fn mark_system(edit pattern: Pattern) {
  words = unmarked_words(pattern)
  places = likely_places(pattern, word => glossary.usual_system(word) is not none)
  at = places.first() else return
  if places.any(other => glossary.usual_system(words[other]) != glossary.usual_system(words[at])) {
    return
  }

  names_processor = words.any(word => is_processor(word) and not pieces.starts_with_digit(word))
  takes_width = names_processor and words[at] == "win" and words.get(at + 1) is some("32" | "64")
  pattern.mark(at, if takes_width { at + 1 } else { at }, :system)
}

fn mark_processor(edit pattern: Pattern) {
  words = unmarked_words(pattern)
  places = likely_places(pattern, word => is_processor(word) or word is "arm" | "m" | "silicon")
  at = places.first() else return
  meaning = glossary.usual_processor(words[at]) else return
  if places.any(other => glossary.usual_processor(words[other]) != meaning) { return }

  // The "all" of "all-in-one" doesn't mean what it does alone.
  if words[at] == "all" and at + 1 < words.size { return }
  if hints.is_bare_width(words[at]) { return mark_width(edit pattern, at) }
  pattern.mark(at, at, :processor)
}

// The 64 of "sw_64" or "winarm64" is marked with its word, so that the author is asked what that
// means.
fn mark_width(edit pattern: Pattern, at: Int) {
  words = unmarked_words(pattern)
  before = words[..at].find_last_where(word => not pieces.is_separator(word)) else return
  is_joined = before == at - 1 or words[before + 1..at] == ["_"]
  if is_joined and not hints.beyond_intel(words[before..=at]).is_empty() {
    pattern.mark(before, at, :processor)
  } else if words[before] == "" and hints.beyond_intel(words).is_empty() {
    pattern.mark(at, at, :processor)
  }
}

fn is_processor(word: Str) -> Bool { glossary.usual_processor(word) is not none }

// It has a blank in the place of each marked piece.
fn unmarked_words(pattern: Pattern) -> List<Text> {
  pattern.pieces.map(piece => if piece.role is none { piece.text.lower_ascii() } else { "" })
}

// Words after the release are preferred, since one before it may be the product's, as in
// android-studio.
fn likely_places(pattern: Pattern, is_wanted: fn(Str) -> Bool) -> List<Int> {
  release_at = pattern.pieces.find_where(piece => piece.role is some(:release)) else 0
  var places = List<Int>()
  for at, word in unmarked_words(pattern) {
    if is_wanted(word) { places.push(at) }
  }

  later = places.filter(at => at > release_at)
  if later.is_empty() { places } else { later }
}

// The ending may give the system away. Nothing gives the processor away, so that's never filled in.
fn fill_in_system(edit pattern: Pattern) {
  pattern.system = formats.system_needed_by(pattern.ending)
  if pattern.ending == "iso" { pattern.system = :any_computer }

  is_tarball = pattern.ending.starts_with("tar") or pattern.ending == "tgz"
  names_machine = pattern.pieces.any(piece => glossary.is_machine_word(piece.text.lower_ascii()))
  if is_tarball and not names_machine { pattern.system = :source }
}
