// Takes a file's path apart, into the pieces that a person can mark.
import ./formats
import ./glossary { Glossary }
import ./hints

const digits = ascii_set("0123456789")
const slashes = ascii_set("/")

// The most pieces that one known word is cut into, which is six for "arm64-v8a".
const longest_word = 6

pub fn file_name(path: Str) -> Str { path[folder(path).size..] }

// Includes the last slash, and is empty for a file at the top.
pub fn folder(path: Str) -> Str { path[..(path.bytes.find_last('/') else -1) + 1] }

// Given "./", BSD's find doubles the slash.
pub fn without_dot(path: Str) -> Str { path.strip_prefix(".//") else path.trim_prefix("./") }

// Spells a folder's name as `folder` does.
pub fn as_folder(name: Str) -> Text { without_dot("{name.trim_end_chars(slashes)}/") }

// Gives a folder one spelling, with no "." or doubled slash. A ".." above the top is kept.
pub fn resolved(path: Str) -> Text {
  var steps = List<Text>()
  for step in path.split('/') {
    if step is "" | "." { continue }
    if step == ".." and steps.last() is not (none | some("..")) {
      _ = steps.pop()
    } else {
      steps.push(step)
    }
  }

  (if path.starts_with("/") { "/" } else { "" }) + steps.join("/")
}

// A path that isn't in the folder stays whole.
pub fn below(path: Str, top: Str) -> Str {
  if top == "" { return path }
  (path.strip_prefix(top) else return path).trim_start_chars(slashes)
}

// Returns the path without its ending, and the ending in lower case, such as "tar.gz" or "".
pub fn cut_ending(path: Str) -> (Str, Text) {
  (before, some(last)) = path.cut_last('.') else return (path, "")
  if not is_ending_after(before, last.lower_ascii()) { return (path, "") }

  var stem = before
  while stem.cut_last('.') is (shorter, some(inner)) and is_known_ending(inner.lower_ascii()) {
    stem = shorter
  }

  (stem, path[stem.size + 1..].lower_ascii())
}

pub fn ending(path: Str) -> Text { cut_ending(path).1 }

pub fn is_known_ending(text: Str) -> Bool { text != "" and formats.format_of(text) != :unknown }

// What could be a release's last part is an ending only if it's short and follows one, as in
// app.so.1 and app.zip.b2, or if it numbers a part of a split file, as in app.001.
fn is_ending_after(before: Str, text: Str) -> Bool {
  if not can_be_ending(text) { return false }
  if not has_digit(text) { return true }

  // A stage goes on from a dotted number whatever follows it, as in 2.0.git1a2b.
  is_stage = glossary.usual_stage(pieces(text)[0]) is not none
  if is_stage and is_dotted_number(last_piece(before)) { return false }
  if not can_end_release(text) { return true }
  if text.size > 3 { return false }

  inner = (before.cut_last('.').1 else "").lower_ascii()
  is_part = text.size == 3 and text.starts_with("0") and is_number(text)
  (can_be_ending(inner) and not can_end_release(inner))
    or (is_part and not is_number(last_piece(before)))
}

fn last_piece(text: Str) -> Text { pieces(text).last() else "" }

// It's letters and digits that speak of no machine and no test.
fn can_be_ending(text: Str) -> Bool {
  if is_known_ending(text) { return true }
  is_word = text != "" and text.bytes.all(c => c is 'a'..='z' | '0'..='9')
  if not is_word or glossary.is_machine_word(text) { return false }
  if not has_digit(text) { return glossary.usual_stage(text) is none }

  parts = pieces(text)
  hints.of_system(parts).is_empty()
    and hints.of_processor(parts).is_empty()
    and hints.test_letters(text, Glossary {}).is_empty()
    and not parts.any(part => glossary.hints_at_test(part))
}

// Such as the 0 of 2.0, the 1w of 1.1.1w, v2 or sp1.
fn can_end_release(text: Str) -> Bool {
  if starts_with_digit(text) { return not is_known_ending(text) }
  word = text.trim_end_chars(digits)
  word != text and (word == "v" or glossary.usual_stage(word) is not none)
}

// Cuts text into words, dotted numbers and single separators. A word such as x86_64 stays whole.
pub fn pieces(text: Str) -> List<Text> {
  var found = List<Text>(), at = 0
  while at < text.size {
    end = processor_word_end(text, at) else piece_end(text, at)
    found.push(text[at..end])
    at = end
  }

  found
}

pub fn is_separator(piece: Str) -> Bool {
  piece.size == 1 and not is_letter(piece[0]) and not digits.has(piece[0])
}

pub fn starts_with_digit(piece: Str) -> Bool { piece.get(0) is some('0'..='9') }

pub fn has_digit(text: Str) -> Bool { text.bytes.find_in(digits) is not none }

// Unlike "64bit", which is one piece too.
pub fn is_number(piece: Str) -> Bool {
  starts_with_digit(piece) and piece.bytes.all(byte => byte is '0'..='9' | '.')
}

pub fn is_dotted_number(piece: Str) -> Bool { starts_with_digit(piece) and piece.has('.') }

// Whether the piece comes just after one, as the "b" of 2.0b1 and of 2.0-b1 does.
pub fn follows_dotted_number(path: [Text], at: Int) -> Bool {
  path[..at].last_items(2).any(piece => is_dotted_number(piece)) and path[at - 1] != "/"
}

// Every byte outside ASCII counts, so a run of Chinese characters is one word.
fn is_letter(byte: u8) -> Bool { byte is 'a'..='z' | 'A'..='Z' | 0x80..=0xff }

fn piece_end(text: Str, start: Int) -> Int {
  var end = start + 1
  if digits.has(text[start]) {
    end = text.bytes.skip(start, digits)
    while text.get(end) == '.' and starts_with_digit(text[end + 1..]) {
      end = text.bytes.skip(end + 1, digits)
    }
  } else if is_letter(text[start]) {
    while end < text.size and is_letter(text[end]) { end += 1 }
  }

  end
}

fn processor_word_end(text: Str, start: Int) -> Int? {
  var longest: Int? = none, end = start
  for _ in 0..longest_word {
    if end == text.size { break }

    // The 64 of arm64.1.95 doesn't go on past its dot, but that of 64.0 does.
    is_word_number = is_letter(text[start]) and digits.has(text[end])
    end = if is_word_number { text.bytes.skip(end, digits) } else { piece_end(text, end) }
    if glossary.usual_processor(text[start..end].lower_ascii()) is not none { longest = end }
  }

  longest
}
