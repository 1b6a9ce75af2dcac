// Finds a name's ending, such as "tar.gz". formats.stet says what each one means.
import ./formats
import ./glossary { Glossary }
import ./hints
import ./pieces
import ./test_words

const digits = ascii_set("0123456789")

// Returns the path without its ending, and the ending in lower case, such as "tar.gz" or "".
pub fn cut(path: Str) -> (Str, Text) {
  (before, some(last)) = path.cut_last('.') else return (path, "")
  if not is_ending_after(before, last.lower_ascii()) { return (path, "") }

  var stem = before
  while stem.cut_last('.') is (shorter, some(inner)) and is_known(inner.lower_ascii()) {
    stem = shorter
  }

  (stem, path[stem.size + 1..].lower_ascii())
}

pub fn of(path: Str) -> Text { cut(path).1 }

pub fn is_known(ending: Str) -> Bool { ending != "" and formats.format_of(ending) != :unknown }

// An ending may have digits, unless it speaks of a machine or a release. What only looks like a
// release's last part is still an ending in two cases.
fn is_ending_after(before: Str, last: Str) -> Bool {
  look = look_of(last)
  if look == :part_of_name or is_stage_of_release(before, last) { return false }
  look == :ending or is_short_after_ending(before, last) or is_part_of_split_file(before, last)
}

// What the text after a dot looks like by itself.
type Look = ending | end_of_release | part_of_name

fn look_of(text: Str) -> Look {
  if is_known(text) { return :ending }
  is_word = text != "" and text.bytes.all(c => c is 'a'..='z' | '0'..='9')
  if not is_word or speaks_of_machine_or_stage(text) { return :part_of_name }
  if could_end_release(text) { :end_of_release } else { :ending }
}

// Such as linux, x64, armv6, beta, rc1 or amd64a1. Hints count only in a word with digits.
fn speaks_of_machine_or_stage(word: Str) -> Bool {
  if glossary.is_machine_word(word) { return true }
  if not pieces.has_digit(word) { return glossary.usual_stage(word) is not none }

  parts = pieces.cut(word)
  not hints.of_system(parts).is_empty()
    or not hints.of_processor(parts).is_empty()
    or not test_words.letters(word, Glossary {}).is_empty()
    or parts.any(part => glossary.hints_at_test(part))
}

// Such as the 0 of 2.0, the 1w of 1.1.1w, v2 or sp1.
fn could_end_release(word: Str) -> Bool {
  if pieces.starts_with_digit(word) { return true }
  letters = word.trim_end_chars(digits)
  letters != word and (letters == "v" or glossary.usual_stage(letters) is not none)
}

// A stage goes on from a dotted number whatever follows it, as in 2.0.git1a2b.
fn is_stage_of_release(before: Str, last: Str) -> Bool {
  pieces.has_digit(last)
    and glossary.usual_stage(pieces.cut(last)[0]) is not none
    and pieces.is_dotted_number(last_piece(before))
}

// As in app.so.1 and app.zip.b2.
fn is_short_after_ending(before: Str, last: Str) -> Bool {
  last.size <= 3 and look_of((before.cut_last('.').1 else "").lower_ascii()) == :ending
}

// As in app.001, but not app-1.001.
fn is_part_of_split_file(before: Str, last: Str) -> Bool {
  is_part_number = last.size == 3 and last.starts_with("0") and pieces.is_number(last)
  is_part_number and not pieces.is_number(last_piece(before))
}

fn last_piece(text: Str) -> Text { pieces.cut(text).last() else "" }
