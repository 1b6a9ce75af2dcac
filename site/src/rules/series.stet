// A series of releases, such as 22 or 3.12, which the default can follow.
import unicode
import ./release { Release, without_v }

// Zeros at the end count, since 3.1 is in 3 but not in 3.0. A number is none if it's too large for
// any release to have.
pub data Series { numbers: List<Int?> }

// Reads numbers with dots between them. A Chinese keyboard's wide spaces are trimmed too.
pub fn Series.parse(text: Str) -> Series? {
  claim (result is not none) == is_series(text)
  claim if result is some(series) {
    every release: Release { series.has(release) == is_in_series(release, text) }
  }

  trimmed = unicode.trim(text)
  parts = (trimmed.strip_prefix("v") else trimmed.strip_prefix("V") else trimmed).split('.').list()
  if parts.any(part => part.is_empty() or not part.bytes.all(byte => byte.is_digit())) {
    return none
  }

  Series { numbers: parts.map(part => part.to_int()) }
}

pub fn Series.has(self, release: Release) -> Bool {
  for at, number in @numbers {
    if number != (release.numbers.get(at) else 0) { return false }
  }

  true
}

// What the claims mean by a series, in terms of the text that was typed.
pub spec fn is_series(text: Str) -> Bool {
  every part in without_v(unicode.trim(text)).bytes.parts('.') {
    part.size > 0 and every byte in part { byte is '0'..='9' }
  }
}

pub spec fn is_in_series(release: Release, text: Str) -> Bool {
  is_series(text) and every at, part in without_v(unicode.trim(text)).bytes.parts('.') {
    parsed_int(part) == (release.numbers.get(at) else 0)
  }
}
