// Finds the words of a path that speak of a test. The whole path is searched, since a mark may have
// missed the "rc1", or a folder may be "nightly". glossary.stet says where each word counts.
import ./glossary { Glossary }
import ./pieces

const digits = ascii_set("0123456789")

// The words that stand where they count. `path` is in pieces, and in lower case.
pub fn flags(path: [Text]) -> List<Text> {
  claim every word in path { result.has(word) or not glossary.hints_at_test(word) }
  claim every word in result {
    path.has(word) and (glossary.hints_at_test(word) or glossary.usual_stage(word) is not none)
  }

  var found = List<Text>()
  for at, word in path {
    follows_number = pieces.follows_dotted_number(path, at)
    is_suffix = follows_number and glossary.usual_stage(word) is some(stage) and stage != :stable
    is_channel = path.get(at + 1) == "/" and glossary.is_test_channel(word)
    if is_suffix or is_channel or glossary.hints_at_test(word) { found.push(word) }
  }

  found
}

// The a of each word such as amd64a1, and the b of each such as win32b2. It works on the text,
// since the letter is no piece of its own in linuxb2.
pub fn letters(path: Str, words: Glossary) -> List<Text> {
  var found = List<Text>()
  for at, letter in path.bytes {
    if letter is not ('a' | 'b') { continue }
    end = path.bytes.skip(at + 1, digits)
    if end > at + 1 and not has_alphanumeric_at(path, end) and ends_in_machine(path[..at], words) {
      found.push(path[at..at + 1])
    }
  }

  found
}

fn ends_in_machine(text: Str, words: Glossary) -> Bool {
  for start in 0..text.size {
    if has_alphanumeric_at(text, start - 1) { continue }
    word = text.bytes[start..].utf8() else continue
    if words.system(word) is not none or words.processor(word) is not none { return true }
  }

  false
}

fn has_alphanumeric_at(text: Str, at: Int) -> Bool { text.get(at) is some('a'..='z' | '0'..='9') }
