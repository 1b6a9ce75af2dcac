// Release numbers, and the order that they go in.

// From the least finished to the most.
pub type Stage = development | alpha | beta | preview | candidate | stable

// What follows the numbers, as words with their counts: "rc.2" is ("rc", 2), and "-3" is ("", 3).
pub type Suffix = List<(Text, Int)>

// Two spellings of one release, such as 2.1 and v2.1.0, have the same rank.
pub type Rank = (List<Int>, Int, Suffix)

// `numbers` leaves out the zeros at the end, and `label` is the release as the name spells it.
pub data Release { label: Text, numbers: List<Int>, stage: Stage, suffix: Suffix }

pub fn Release.is_test(self) -> Bool { @stage != :stable }

// A later release has a higher rank.
pub fn Release.rank(self) -> Rank { (@numbers, Int(@stage), @suffix) }

// The first number that differs decides, by its value, however the two are spelled.
pub proof fn ten_follows_nine(earlier: Release, later: Release, at: Size) {
  require at < earlier.numbers.size and at < later.numbers.size
  require earlier.numbers[..at] == later.numbers[..at] and earlier.numbers[at] < later.numbers[at]
  claim earlier.rank() < later.rank()
}

pub proof fn tests_precede_their_release(trial: Release, finished: Release) {
  require trial.numbers == finished.numbers and trial.is_test() and not finished.is_test()
  claim trial.rank() < finished.rank()
}

const digits = ascii_set("0123456789")
const letters = ascii_set_where(c => c is 'a'..='z')
const joiners = ascii_set(".-_+~ ")

// Reads text such as "v2.10.1", "3.0-rc.2" or "2024.10-1". `stage_of` says what a word in it means.
pub fn Release.parse(text: Str, stage_of: fn(Str) -> Stage) -> Release? {
  label = text.strip_prefix("v") else text.strip_prefix("V") else text
  lower = label.lower_ascii()
  (numbers, end) = try leading_numbers(lower)
  suffix = try parse_suffix(lower[end..])
  stages = suffix.filter(((word, _)) => word != "").map(((word, _)) => stage_of(word))
  Release { label, numbers, stage: stages.min_by(stage => Int(stage)) else :stable, suffix }
}

// Also returns where they end. They have to share one joiner, so that 1.2-3 isn't taken for 1.2.3.
fn leading_numbers(text: Str) -> (List<Int>, Int)? {
  var end = text.bytes.skip(0, digits)
  var numbers: List<Int> = [try text[..end].to_int()]
  joiner = text.bytes.get(end)
  while joins_a_number(text, end) and text[end] == joiner {
    start = end + 1
    end = text.bytes.skip(start, digits)
    numbers.push(try text[start..end].to_int())
  }

  while numbers.last() == 0 { _ = numbers.pop() }
  (numbers, end)
}

fn joins_a_number(text: Str, at: Int) -> Bool {
  at + 1 < text.size and joiners.has(text[at]) and digits.has(text[at + 1])
}

fn parse_suffix(text: Str) -> Suffix? {
  var suffix: Suffix = [], at = 0
  while at < text.size {
    start = if joiners.has(text[at]) { at + 1 } else { at }
    word_end = text.bytes.skip(start, letters)
    count_start = if joins_a_number(text, word_end) { word_end + 1 } else { word_end }
    if text.bytes.skip(word_end, digits) == start { return none }
    at = text.bytes.skip(count_start, digits)
    count = if at == count_start { 0 } else { try text[count_start..at].to_int() }
    suffix.push((text[start..word_end], count))
  }

  suffix
}

// The release of a file that has a word such as "nightly" elsewhere in its path.
pub fn Release.flagged(self, word: Str, stage: Stage) -> Release {
  Release { label: "{@label} {word}", numbers: @numbers, stage, suffix: @suffix + [(word, 0)] }
}
