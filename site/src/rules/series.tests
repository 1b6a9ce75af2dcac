const labels = "3 3.0.5 3.1 3.1.4 3.12 3.12.7 3.120.0 4.0.0 22.04.5 22.10 30.1"

// Those of the labels that are in the series.
fn members(text: Str) -> Text {
  series = Series.parse(text) else panic("{text} is a series")
  releases = labels.words().list().filter_map(label => Release.parse(label, _ => :stable))
  releases.filter(release => series.has(release)).map(release => release.label).join(" ")
}

test "a release is in a series if its numbers begin with the series', by value" {
  expect members("3") == "3 3.0.5 3.1 3.1.4 3.12 3.12.7 3.120.0"
  expect members("3.1") == "3.1 3.1.4" and members("3.12") == "3.12 3.12.7"
  expect members(each("22.04", "22.4", "022.4.5")) == "22.04.5"
}

test "a number that a release lacks counts as 0" {
  expect members("3.0") == "3 3.0.5" and members("3.0.0.0") == "3" and members("3.12.0") == "3.12"
  expect members(each("0", "3.12.7.1")) == ""
}

test "spaces around a series and a leading v don't matter" {
  expect members(each(" v3.12 ", "V3.12", "\t3.12\u{3000}")) == "3.12 3.12.7"
}

test "a series is numbers with dots between them, and nothing else" {
  text = each(
    "",
    " ",
    "v",
    "lts",
    "22.",
    ".22",
    "3..1",
    "22.x",
    "3-1",
    "3. 1",
    "+3",
    "-3",
    "vv3",
    "v 3",
    "２２",
  )
  expect Series.parse(text) is none
}

test "a number that's too large for any release makes a series with none in it" {
  expect members(each("99999999999999999999", "3.99999999999999999999")) == ""
}
