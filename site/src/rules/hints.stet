// Finds the words of a path that speak of a machine. Many don't settle which, as "arm" and "苹果"
// don't, so they have no usual meaning, but they still set a file apart from one without them.
import ./glossary { usual_processor, usual_system }
import ./pieces

// A system's name may run into a processor's, as in "macarm64".
const system_starts: List<Text> = [
  "win", "mac", "osx", "darwin", "apple", "iphone", "ipad", "android", "harmony", "linux", "ubuntu",
  "debian", "fedora", "centos", "kylin", "uos", "deepin", "openeuler",
]

const system_parts: List<Text> = ["苹果", "安卓", "鸿蒙", "麒麟", "统信", "手机"]

// These are too short to look for inside a word.
const processor_words: List<Text> = [
  "arm", "apple", "silicon", "m1", "m2", "m3", "m4", "m5", "sw", "ppc", "sparc", "la64", "rv64",
]

const processor_parts: List<Text> = [
  "arm64", "arm32", "armv", "aarch", "riscv", "loong", "mips", "powerpc", "龙芯", "飞腾", "鲲鹏",
  "申威", "苹果芯片", "m芯片",
]

// `path` is in pieces, and in lower case.
pub fn of_system(path: [Text]) -> List<Text> {
  words_in(path).filter(word => {
    usual_system(word) is not none
      or (word.is_ascii() and system_starts.any(start => word.starts_with(start)))
      or system_parts.any(part => word.contains(part))
  })
}

pub fn of_processor(path: [Text]) -> List<Text> {
  (words_in(path) + with_numbers(path)).filter(word => {
    usual_processor(word) is not none
      or processor_words.has(word)
      or processor_parts.any(part => word.contains(part))
  })
}

// A word such as 64 or 32bit, which means Intel's only while no other processor is in sight.
pub fn is_bare_width(word: Str) -> Bool {
  pieces.starts_with_digit(word) and usual_processor(word) is not none
}

pub fn beyond_intel(path: [Text]) -> List<Text> {
  of_processor(path).filter(word => usual_processor(word) is not some(:x64 | :x86 | :universal))
}

fn words_in(path: [Text]) -> List<Text> {
  path.filter(is_word).flat_map(word => [word] + glossary.latin_inside(word))
}

// Each word that runs into a number, as "armv8" does, but not the "m1" of 2.0-M1.
fn with_numbers(path: [Text]) -> List<Text> {
  var found = List<Text>()
  for at, word in path {
    has_number = is_word(word) and path.get(at + 1)?.parse_digits(10) is not none
    is_milestone = word == "m" and pieces.follows_dotted_number(path, at)
    if has_number and not is_milestone { found.push(word + path[at + 1]) }
  }

  found
}

fn is_word(piece: Str) -> Bool {
  not pieces.is_separator(piece) and not pieces.starts_with_digit(piece)
}
