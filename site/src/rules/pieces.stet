// Cuts a name into the pieces that a person can mark: words, dotted numbers and single separators.
import ./glossary

const digits = ascii_set("0123456789")

// The most pieces that one known word is cut into, which is six for "arm64-v8a".
const longest_word = 6

// A processor's word such as x86_64 stays whole.
pub fn cut(text: Str) -> List<Text> {
  var found = List<Text>(), at = 0
  while at < text.size {
    end = processor_word_end(text, at) else piece_end(text, at)
    found.push(text[at..end])
    at = end
  }

  found
}

pub fn is_separator(piece: Str) -> Bool {
  piece.size == 1 and not is_letter(piece[0]) and not digits.has(piece[0])
}

pub fn starts_with_digit(piece: Str) -> Bool { piece.get(0) is some('0'..='9') }

pub fn has_digit(text: Str) -> Bool { text.bytes.find_in(digits) is not none }

// Unlike "64bit", which is one piece too.
pub fn is_number(piece: Str) -> Bool {
  starts_with_digit(piece) and piece.bytes.all(byte => byte is '0'..='9' | '.')
}

pub fn is_dotted_number(piece: Str) -> Bool { starts_with_digit(piece) and piece.has('.') }

// Whether the piece comes just after one, as the "b" of 2.0b1 and of 2.0-b1 does.
pub fn follows_dotted_number(path: [Text], at: Int) -> Bool {
  path[..at].last_items(2).any(piece => is_dotted_number(piece)) and path[at - 1] != "/"
}

// Every byte outside ASCII counts, so a run of Chinese characters is one word.
fn is_letter(byte: u8) -> Bool { byte is 'a'..='z' | 'A'..='Z' | 0x80..=0xff }

fn piece_end(text: Str, start: Int) -> Int {
  var end = start + 1
  if digits.has(text[start]) {
    end = text.bytes.skip(start, digits)
    while text.get(end) == '.' and starts_with_digit(text[end + 1..]) {
      end = text.bytes.skip(end + 1, digits)
    }
  } else if is_letter(text[start]) {
    while end < text.size and is_letter(text[end]) { end += 1 }
  }

  end
}

fn processor_word_end(text: Str, start: Int) -> Int? {
  var longest: Int? = none, end = start
  for _ in 0..longest_word {
    if end == text.size { break }

    // The 64 of arm64.1.95 doesn't go on past its dot, but that of 64.0 does.
    is_word_number = is_letter(text[start]) and digits.has(text[end])
    end = if is_word_number { text.bytes.skip(end, digits) } else { piece_end(text, end) }
    if glossary.usual_processor(text[start..end].lower_ascii()) is not none { longest = end }
  }

  longest
}
