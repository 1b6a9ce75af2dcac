// File sizes, as listings write them and as the page shows them.

const units: List<Text> = ["B", "KB", "MB", "GB", "TB"]
const number_bytes = ascii_set("0123456789.,")

// Reads "1,234", "12M" or "1.5 GiB" as a count of bytes.
pub fn parse(text: Str) -> Int? {
  end = text.bytes.skip(0, number_bytes)
  number = text[..end].replace(",", "")
  unit = text[end..].trim().upper_ascii()
  if unit == "" { return number.to_int() }
  power = try units.find_where(name => unit == name or unit == name[..1] or unit == "{name[..1]}IB")
  ((try number.to_float()) * F64(1024.pow(power))).round().to_int()
}

pub fn describe(bytes: Int) -> Text {
  var amount = F64(bytes), power = 0
  while amount >= 999.5 and power + 1 < units.size {
    amount /= 1024.0
    power += 1
  }

  places = if power > 0 and amount < 9.95 { 1 } else { 0 }
  "{amount.to_fixed(places)} {units[power]}"
}

expect ["1,234", "12M", "1.5 GiB", "80 B"].map(text => parse(text))
  == [1234, 12_582_912, 1_610_612_736, 80]

expect ["-", "2.10", "7z", ""].all(text => parse(text) is none)
expect [0, 999, 1536, 88_080_384].map(describe) == ["0 B", "999 B", "1.5 KB", "84 MB"]
