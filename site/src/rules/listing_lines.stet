// Reads one line of a listing: from ls, rsync or find, or from an index page's text.
import ./endings
import ./links
import ./paths
import ./pieces
import ./quoting
import ./sizes
import ./trees

pub table Skip | label: Str {
  folder       | "a folder"
  heading      | "a heading"
  comment      | "a comment"
  repeat       | "listed twice"
}

pub type Item =
  | file(path: Text, bytes: Int?)
  | symbolic_link(path: Text, target: Text)
  | folder(path: Text, printed: Text)
  | skipped(Text, Skip)

// An item, with the number of its line.
pub type Row = (Int, Item)

const blanks = ascii_set(" \t")
const permission_bytes = ascii_set("-rwxsStT")
const months = "jan feb mar apr may jun jul aug sep oct nov dec"

const headings: List<Text> = [
  "index of ", "total ", "总用量 ", "总计 ", "parent directory", "[parentdir]",
]

// The lines that aren't blank, each with its number.
pub fn numbered(text: Str) -> List<(Int, Text)> {
  var lines = List<(Int, Text)>(), branches = Set<Text>()
  for index, untrimmed in text.lines() {
    var line = with_plain_spaces(untrimmed).trim().text()
    line.add(trees.note_if_repeated(line, index + 1, edit branches))
    if not line.is_empty() { lines.push((index + 1, line)) }
  }

  lines
}

// Index pages and `tree` pad with no-break spaces.
pub fn with_plain_spaces(text: Str) -> Text { text.replace("\u{a0}", " ") }

pub fn Item.inside(self, folder: Str) -> Item {
  match self {
    :file(path, bytes) => :file(folder + path, bytes)
    :symbolic_link(path, target) => :symbolic_link(folder + path, target)
    :folder(path, printed) => :folder(folder + path, printed)
    :skipped(_, _) => self
  }
}

pub fn Item.is_outside(self, folder: Str) -> Bool {
  self is :file(path, _) | :symbolic_link(path, _) | :folder(path, _)
    and not path.starts_with(folder)
}

// A symbolic link counts as a file, and any other item passes.
pub spec fn is_file_in(item: Item, folder: Str) -> Bool {
  if item is :file(path, _) | :symbolic_link(path, _) { path.starts_with(folder) } else { true }
}

// A text listing's name is as it's spelled, unless it's a whole address.
fn named(name: Str, bytes: Int? = none) -> Item {
  if links.scheme_of(name) is none { at_path(name, bytes) } else { at_address(name, bytes) }
}

pub fn at_address(address: Str, bytes: Int?) -> Item {
  // What's left is empty for a link that sorts the index.
  encoded = address.cut_in(ascii_set("?#")).0
  if encoded == "" { return :skipped(address, :heading) }

  path = decoded(encoded)
  if path.starts_with("//") { return at_path("https:{path}", bytes) }
  scheme = links.scheme_of(path) else ""
  at_path(scheme.lower_ascii() + path[scheme.size..], bytes)
}

// A % that starts no escape is part of the name. One that isn't UTF-8 is marked as garbled, so that
// it's reported and not linked.
fn decoded(encoded: Str) -> Text {
  bytes = encoded.bytes.percent_decode() else return encoded
  bytes.utf8() else encoded.replace("%", "\u{fffd}")
}

fn at_path(name: Str, bytes: Int?) -> Item {
  if name.ends_with("/") or name is "." | ".." { return :folder(name, name) }
  :file(paths.without_dot(name), bytes)
}

// Reads a line that starts with the folder just as if `find .` had printed it, so that the words in
// the folder's name can't be taken for a heading or for several files.
pub fn from_find(line: Str, folder: Str) -> List<Item> {
  if line.ends_with("/") or paths.as_folder(line) == folder { return [:folder(line, line)] }
  from_text("./{paths.below(paths.without_dot(line), folder)}").map(item => item.inside(folder))
}

pub fn from_text(line: Str) -> List<Item> {
  if trees.is_branch(line) { return [:file(line, none)] }
  if is_heading(line.lower_ascii()) { return [:skipped(line, :heading)] }
  if (from_long_ls(line) else from_index_row(line)) is some(item) { return [item] }

  if quoted_columns(line) is some(items) { return items }

  cells = line.replace("\t", "  ")
    .split_text("  ")
    .map(cell => cell.trim().text())
    .filter(cell => cell != "")
  if cells is [first, second] {
    if sizes.parse(second) is some(bytes) { return [named(first, bytes)] }
    if sizes.parse(first) is some(bytes) { return [named(second, bytes)] }
  }

  if is_one_path(line) { return [named(line)] }
  cells.flat_map(cell => names_in(cell))
}

// `find .` prints a path on each line, whatever spaces it has.
fn is_one_path(line: Str) -> Bool {
  line.starts_with("./")
    and not line.starts_with("./ ")
    and not line.contains(" ./")
    and not line.has('\t')
}

// Reads a row of plain `ls` in a terminal, if it has a quoted name. Any other then has no space.
fn quoted_columns(line: Str) -> List<Item>? {
  var items = List<Item>(), has_quotes = false, rest = line
  while rest != "" {
    if quoting.cut_quoted(rest) is some((name, after)) {
      items.push(named(name))
      has_quotes = true
      rest = after
    } else {
      word = rest.cut_in(blanks).0
      items.push(named(quoting.without_mark(word)))
      rest = rest[word.size..]
    }

    is_column_end = rest == "" or rest.starts_with("\t") or rest.bytes.skip(0, blanks) > 1
    if not is_column_end { return none }
    rest = rest.trim()
  }

  if has_quotes { items } else { none }
}

fn is_heading(line: Str) -> Bool {
  words = line.words().list()
  is_like_one = headings.any(start => line.starts_with(start))
    or (words.has("name") and words.has("size"))
    or trees.is_count(words)
  is_like_one and words.all(word => not endings.is_known(endings.of(word)))
}

pub fn is_like_a_name(word: Str) -> Bool { word.ends_with("/") or endings.of(word) != "" }

// One space may be part of a name, as in "Firefox Setup 128.0.exe", unless each word has an ending.
fn names_in(cell: Str) -> List<Item> {
  words = cell.words().list().map(word => quoting.without_mark(word).text())
  if words.all(word => is_like_a_name(word)) {
    words.map(word => named(word))
  } else {
    [named(quoting.without_mark(cell))]
  }
}

// Reads "-rw-r--r-- 1 ftp ftp 1234 Jan 8 07:45 name", and rsync's shorter form of it. `find -ls`
// puts two numbers before that.
fn from_long_ls(line: Str) -> Item? {
  mode_at = try line.words_n(4).find_where(word => sizes.parse(word) is none)
  row = line.words_n(mode_at + 1)[mode_at]
  words = row.words().list()
  if not is_mode(words[0]) { return none }
  (date_at, name_at) = try find_timestamp(words)
  name = try row.words_n(name_at + 1).get(name_at)
  match words[0][0] {
    'd' => :folder(quoting.name_in(name), quoting.name_in(name))
    'l' => symbolic_link(name)
    else => named(quoting.name_in(name), sizes.parse(words[date_at - 1]))
  }
}

// Reads "latest -> 1.0".
fn symbolic_link(printed: Str) -> Item {
  (name, target) = printed.cut_text(" -> ")
  item = named(quoting.name_in(name))
  (:file(path, _), some(end)) = (item, target) else return item
  :symbolic_link(path, quoting.name_in(end))
}

fn is_mode(word: Str) -> Bool {
  word.size >= 10 and word.bytes[1..10].all(c => permission_bytes.has(c))
}

pub fn is_rsync_row(line: Str) -> Bool {
  line.words_n(4) is [mode, _, date, _] and is_mode(mode) and is_date(date)
}

// Returns where it starts and ends among the words.
fn find_timestamp(words: [Str]) -> (Int, Int)? {
  for at in 2..words.size {
    if is_date(words[at]) {
      has_zone = words.get(at + 2) is some(zone) and zone.size == 5 and zone[0] is '+' | '-'
      return (at, at + if has_zone { 3 } else { 2 })
    }

    // The owner and the group come first, and may be called May or Jun.
    if at >= 4 and timestamp_size(words[at..]) is some(size) { return (at, at + size) }
  }

  none
}

// Counts the words of the timestamp that these begin with. It has a year or a time, but not both.
fn timestamp_size(words: [Str]) -> Int? {
  [first, second, ..] = words else return none

  // Chinese pads "2025年 3月 6日" and "12月14日 10:20" with spaces, but has none between their
  // parts.
  if first.contains("年") or first.contains("月") {
    if words.first_items(3).find_where(word => is_chinese_day(word)) is some(day_at) {
      return day_at + if first.contains("年") { 1 } else { 2 }
    }
  }

  // A Mac may print "8 Jan 07:45", or in Chinese "1 8 07:45".
  is_day_and_month = is_day(first) and (is_month(second) or is_day(second))
  has_time = words.get(2) is some(third)
    and (third.has(':') or (third.size == 4 and third.parse_digits(10) is not none))
  if is_month(first) or (is_day_and_month and has_time) { 3 } else { none }
}

fn is_day(word: Str) -> Bool { word.parse_digits(10) is some(1..=31) }

fn is_chinese_day(word: Str) -> Bool { pieces.starts_with_digit(word) and word.ends_with("日") }

// Reads a row of an index page, which has the name first, and its size before or after the date.
fn from_index_row(line: Str) -> Item? {
  row = without_icon(line)
  words = row.words().list()
  date_at = try words.find_last_where(word => is_date(word))

  // A row of plain `ls` may have a folder that's named for a date, with files on either side.
  name_count = words.count(word => is_like_a_name(word))
  if date_at == 0 or name_count > 1 or words[date_at..].any(word => is_like_a_name(word)) {
    return none
  }

  before = row.cut_last_text(words[date_at]).0.trim()
  if first_size(words[date_at + 1..]) is some(bytes) { return named(before, bytes) }
  spaced = before.replace("\t", "  ")
  (name, size) = spaced.cut_text("  ")
  size_text = (size else "-").trim()
  if size_text == "-" { named(name) } else { named(name, try sizes.parse(size_text)) }
}

// Copying Apache's index page brings its icons along, as "[DIR]" or "[   ]".
fn without_icon(line: Str) -> Str {
  (icon, some(rest)) = line.cut(']') else return line
  is_icon = icon.starts_with("[") and icon.size <= 4 and rest.bytes.skip(0, blanks) > 0
  if is_icon { rest.trim() } else { line }
}

pub fn first_size(words: [Str]) -> Int? {
  for at, word in words {
    with_unit = "{word} {words.get(at + 1) else ""}"
    if (sizes.parse(with_unit) else sizes.parse(word)) is some(bytes) { return bytes }
  }

  none
}

fn is_month(word: Str) -> Bool {
  word.ends_with("月") or months.words().any(month => month.equals_no_case_ascii(word))
}

fn is_date(word: Str) -> Bool {
  parts = word.split_in(ascii_set("-/"))
  parts.size == 3 and parts.all(part => part.parse_digits(10) is not none or is_month(part))
}
