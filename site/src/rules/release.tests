table plain_stage(word: Str) -> Stage {
  "beta" => :beta
  "rc"   => :candidate
  "lts"  => :stable
  else   => :development
}

fn parsed(text: Str) -> Release {
  Release.parse(text, plain_stage) else panic("{text} is a release")
}

test "releases go in the order of their numbers" {
  rising = [
    "0.9", "1", "1.2", "1.2-3", "1.2.1", "1.9", "1.9.9", "1.9.10", "1.10-dev", "1.10-beta9",
    "1.10-beta10", "1.10rc1", "1.10", "9.0", "10.0", "2024-01-15",
  ]
  for at in 1..rising.size {
    expect parsed(rising[at - 1]).rank() < parsed(rising[at]).rank()
  }
}

test "any two dotted releases compare as their numbers do" (a: (u16, u8, u8), b: (u16, u8, u8)) {
  (first, second) = (parsed("{a.0}.{a.1}.{a.2}"), parsed("{b.0}.{b.1}.{b.2}"))
  expect (first.rank() < second.rank()) == (a < b)
}

test "spelling doesn't make a new release" {
  expect parsed("v2.1.0").rank() == parsed("2.1").rank()
  expect parsed("1_84_0").rank() == parsed("1.84").rank()
  expect parsed("3.0-RC.2").rank() == parsed("3.0.0rc2").rank()
  expect parsed("v2.1.0").label == "2.1.0"
}

test "the least finished word decides the stage" {
  expect not parsed("2.0-lts").is_test() and not parsed("2.0-1").is_test()
  expect parsed("2.0-lts-beta").stage == :beta
}

test "other text isn't a release" {
  text = each("", "v", "latest", "1.", "1..2", "-1", "1.0版", "99999999999999999999")
  expect Release.parse(text, plain_stage) is none
}

test "no text makes it panic" (text: Text) { _ = Release.parse("1{text}", plain_stage) }
