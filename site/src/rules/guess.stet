// Makes a first guess at a name's marks, for the builder to correct.
import ./formats
import ./glossary
import ./names
import ./pattern { Pattern, Piece }

pub fn guess_pattern(id: Int, path: Str) -> Pattern {
  var pattern = Pattern.unmarked(id, path)
  mark_release(edit pattern)
  mark_machine(edit pattern)
  fill_in_system(edit pattern)
  pattern
}

pub fn has_release(path: Str) -> Bool { guess_pattern(0, path).has_mark(:release) }

fn mark_release(edit pattern: Pattern) {
  words = pattern.pieces.map(piece => piece.text.lower_ascii())
  number_at = find_release(words) else return
  first = if words.get(number_at - 1) == "v" { number_at - 1 } else { number_at }
  var last = number_at
  for at in number_at + 1..words.size {
    word = words[at]
    if names.is_separator(word) and word != "/" { continue }
    is_number = names.starts_with_digit(word) and not glossary.is_machine_word(word)
    is_count = names.starts_with_digit(word) and glossary.usual_stage(words[last]) is not none
    is_letter = at == last + 1 and word.size == 1 and word != "/"
    if not (is_number or is_count or is_letter or glossary.usual_stage(word) is not none) { break }
    last = at
  }

  pattern.mark(first, last, :release)
}

// Prefers a dotted number in the file's own name, then one in a folder's, and then any number.
fn find_release(words: [Text]) -> Int? {
  name_at = (words.find_last("/") else -1) + 1
  name = words[name_at..]
  if name.find_where(word => names.is_dotted_number(word)) is some(at) { return name_at + at }
  if words.find_last_where(word => names.is_dotted_number(word)) is some(at) { return at }
  name_at + try name.find_where(
    word => names.starts_with_digit(word) and not glossary.is_machine_word(word)
  )
}

// A word such as x64 beats a bare number, since the 32 of "win32-x64" isn't the processor.
fn mark_machine(edit pattern: Pattern) {
  named =
    find_word(pattern.pieces, word => is_processor(word) and not names.starts_with_digit(word))
  if (named else find_width(pattern.pieces)) is some(at) { pattern.mark(at, at, :processor) }
  if find_word(pattern.pieces, word => glossary.usual_system(word) is not none) is some(at) {
    has_width = pattern.pieces.get(at + 1) is some(Piece { text: "32" | "64", role: none })
    pattern.mark(at, if has_width { at + 1 } else { at }, :system)
  }
}

fn is_processor(word: Str) -> Bool { glossary.usual_processor(word) is not none }

// The 64 of "win64" means Intel, but that of "sw_64" doesn't.
fn find_width(pieces: [Piece]) -> Int? {
  at = try find_word(pieces, is_processor)
  before = try pieces[..at].last_where(piece => not names.is_separator(piece.text))
  follows_system = glossary.usual_system(before.text.lower_ascii()) is not none
  if follows_system or before.role is some(:release) { at } else { none }
}

// A word after the release is preferred, since one before it may be the product's, as in
// android-studio.
fn find_word(pieces: [Piece], is_wanted: fn(Str) -> Bool) -> Int? {
  fits = pieces.map(piece => piece.role is none and is_wanted(piece.text.lower_ascii()))
  release_at = pieces.find_where(piece => piece.role is some(:release)) else 0
  if fits[release_at..].find(true) is some(at) { release_at + at } else { fits.find_last(true) }
}

// The ending may give the system away. Nothing gives the processor away, so that's never guessed.
fn fill_in_system(edit pattern: Pattern) {
  pattern.system = formats.system_needed_by(pattern.ending)
  if pattern.ending == "iso" { pattern.system = :any_computer }
  if pattern.ending.starts_with("tar") and not pattern.has_mark(:processor) {
    pattern.system = :source
  }
}
