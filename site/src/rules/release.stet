// Release numbers, and the order that they go in.

// From the least finished to the most.
pub type Stage = development | alpha | beta | preview | candidate | stable

// What follows the numbers, as words with their counts: "rc.2" is ("rc", 2), and "-3" is ("", 3).
pub type Suffix = List<(Text, Int)>

// Two spellings of one release, such as 2.1 and v2.1.0, have the same rank.
pub type Rank = (List<Int>, Int, Suffix)

// `numbers` leaves out the zeros at the end, and `label` is the release as the name spells it.
pub data Release { label: Text, numbers: List<Int>, stage: Stage, suffix: Suffix }

pub fn Release.is_test(self) -> Bool { @stage != :stable }

// A later release has a higher rank.
pub fn Release.rank(self) -> Rank { (@numbers, Int(@stage), @suffix) }

// The first number that differs decides, by its value, however the two are spelled.
pub proof fn ten_follows_nine(earlier: Release, later: Release, at: Size) {
  require at < earlier.numbers.size and at < later.numbers.size
  require earlier.numbers[..at] == later.numbers[..at] and earlier.numbers[at] < later.numbers[at]
  claim earlier.rank() < later.rank()
}

// 1.9 comes before 1.9.1, whatever follows the numbers of either.
pub proof fn patches_follow_their_release(earlier: Release, later: Release) {
  require earlier.numbers.size < later.numbers.size and earlier.numbers.is_prefix_of(later.numbers)
  claim earlier.rank() < later.rank()
}

pub proof fn tests_precede_their_release(trial: Release, finished: Release) {
  require trial.numbers == finished.numbers and trial.is_test() and not finished.is_test()
  claim trial.rank() < finished.rank()
}

const digits = ascii_set("0123456789")
const letters = ascii_set_where(c => c is 'a'..='z')
const joiners = ascii_set(".-_+~ ")

// Reads text such as "v2.10.1", "3.0-rc.2" or "2024.10-1". `stage_of` says what a word in it means.
pub fn Release.parse(text: Str, stage_of: fn(Str) -> Stage) -> Release? {
  claim if result is some(release) {
    release.label == without_v(text) and opens_with(release.label.lower_ascii(), release.numbers)
  }

  // It's as unfinished as the least finished word in it, and is stable if it has none.
  claim if result is some(release) {
    every word: Text {
      if has_word(release.label.lower_ascii(), word) { Int(release.stage) <= Int(stage_of(word)) }
    }
  }

  claim if result is some(release) and release.stage != :stable {
    any word: Text {
      has_word(release.label.lower_ascii(), word) and release.stage == stage_of(word)
    }
  }

  label = text.strip_prefix("v") else text.strip_prefix("V") else text
  lower = label.lower_ascii()
  (numbers, end) = try leading_numbers(lower)
  suffix = try parse_suffix(lower[end..])
  proof words_follow_the_numbers(lower, end)
  stages = suffix.filter(((word, _)) => word != "").map(((word, _)) => stage_of(word))
  Release { label, numbers, stage: stages.min_by(stage => Int(stage)) else :stable, suffix }
}

// The same from the text: of two releases that differ after "major.", the greater number is later.
pub proof fn minor_numbers_decide(
  major: u32,
  smaller: u32,
  greater: u32,
  earlier: Release,
  later: Release,
) {
  require smaller < greater
  require opens_with("{major}.{smaller}", earlier.numbers)
    and opens_with("{major}.{greater}", later.numbers)
  claim earlier.rank() < later.rank()
}

pub spec fn without_v(text: Str) -> Str {
  if text.get(0) is some('v' | 'V') { text[1..] } else { text }
}

// Whether these are the numbers that the label opens with, less any zeros at their end.
pub spec fn opens_with(label: [u8], numbers: [Int]) -> Bool {
  any end in 0..=label.size { are_written_before(label, end, numbers) }
}

spec fn are_written_before(label: [u8], end: Int, numbers: [Int]) -> Bool {
  require 0 <= end <= label.size

  joiner = label.get(label.skip(0, digits)) else '.'
  written = label[..end].parts(joiner)
  goes_on = is_digit_at(label, end)
    or (label.get(end) == joiner and joiners.has(joiner) and is_digit_at(label, end + 1))
  not goes_on
    and numbers.size <= written.size
    and numbers.last() != 0
    and every at, part in written { is_written_as(numbers.get(at) else 0, part) }
}

spec fn is_written_as(number: Int, text: [u8]) -> Bool {
  parsed_int(text) == number and every byte in text { byte is '0'..='9' }
}

spec fn is_digit_at(text: [u8], at: Int) -> Bool { text.get(at) is some('0'..='9') }

spec fn is_letter_at(text: [u8], at: Int) -> Bool { text.get(at) is some('a'..='z') }

// A word is a whole run of letters, as "rc" is in 2.0rc1.
pub spec fn has_word(text: [u8], word: [u8]) -> Bool {
  any start in 0..text.size { is_word_at(text, start, word) }
}

spec fn is_word_at(text: [u8], start: Int, word: [u8]) -> Bool {
  is_letter_at(text, start)
    and not is_letter_at(text, start - 1)
    and word == text[start..text.skip(start, letters)]
}

proof fn words_follow_the_numbers(text: [u8], end: Int) {
  require 0 <= end <= text.size and every at in 0..end { not is_letter_at(text, at) }
  claim every word: Text { has_word(text, word) == has_word(text[end..], word) }
}

// Also returns where they end. They have to share one joiner, so that 1.2-3 isn't taken for 1.2.3.
fn leading_numbers(text: Str) -> (List<Int>, Int)? {
  claim if result is some((numbers, end)) {
    0 < end <= text.size
      and are_written_before(text, end, numbers)
      and every at in 0..end { not is_letter_at(text, at) }
  }

  var end = text.bytes.skip(0, digits)
  var numbers: List<Int> = [try text[..end].to_int()]
  joiner = text.bytes.get(end)
  spec mark = joiner else '.'
  while joins_a_number(text, end) and text[end] == joiner {
    invariant 0 < end <= text.size and not is_digit_at(text, end)
    invariant text.bytes[..end].parts(mark).size == numbers.size
    invariant every at, part in text.bytes[..end].parts(mark) { is_written_as(numbers[at], part) }

    start = end + 1
    end = text.bytes.skip(start, digits)
    numbers.push(try text[start..end].to_int())
    prove text.bytes[..end] == text.bytes[..start - 1] + [mark] + text.bytes[start..end]
    proof parts_join(text.bytes[..start - 1], mark, text.bytes[start..end])
  }

  while numbers.last() == 0 { _ = numbers.pop() }
  (numbers, end)
}

fn joins_a_number(text: Str, at: Int) -> Bool {
  at + 1 < text.size and joiners.has(text[at]) and digits.has(text[at + 1])
}

fn parse_suffix(text: Str) -> Suffix? {
  claim if result is some(suffix) {
    every word: Text {
      has_word(text, word) == (word != "" and any part in suffix { part.0 == word })
    }
  }

  var suffix: Suffix = [], at = 0
  while at < text.size {
    invariant 0 <= at <= text.size and not (is_letter_at(text, at - 1) and is_letter_at(text, at))
    invariant every from in 0..at {
      if is_letter_at(text, from) and not is_letter_at(text, from - 1) {
        any part in suffix { is_word_at(text, from, part.0) }
      }
    }

    invariant every part in suffix { part.0 == "" or has_word(text, part.0) }

    start = if joiners.has(text[at]) { at + 1 } else { at }
    word_end = text.bytes.skip(start, letters)
    count_start = if joins_a_number(text, word_end) { word_end + 1 } else { word_end }
    if text.bytes.skip(word_end, digits) == start { return none }
    at = text.bytes.skip(count_start, digits)
    count = if at == count_start { 0 } else { try text[count_start..at].to_int() }
    suffix.push((text[start..word_end], count))
  }

  suffix
}

// The release of a file that has a word such as "nightly" elsewhere in its path.
pub fn Release.flagged(self, word: Str, stage: Stage) -> Release {
  Release { label: "{@label} {word}", numbers: @numbers, stage, suffix: @suffix + [(word, 0)] }
}

pub type RevisionNumber = Int where it >= 0

// The 1 of 3.5-1, and the release that it would be a revision of.
pub data Revision { of: Release, number: RevisionNumber }

// Reads a label that's numbers, a hyphen and one more number.
pub fn Revision.parse(label: Str) -> Revision? {
  claim if result is some(revision) {
    revision.of.stage == :stable
      and label.starts_with("{revision.of.label}-")
      and opens_with(revision.of.label, revision.of.numbers)
      and parsed_int(label.bytes[revision.of.label.size + 1..]) == revision.number
  }

  (stem, some(last)) = label.cut_last('-') else return none
  (numbers, end) = try leading_numbers(stem)

  // Three numbers with hyphens are a date, as in 2024-01-15.
  if end < stem.size or label.count("-") == 2 { return none }
  Revision {
    of: Release { label: stem, numbers, stage: :stable, suffix: [] },
    number: try RevisionNumber.of(try last.to_int()),
  }
}
