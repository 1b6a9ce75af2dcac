// Reads the lines of a text listing together, to find the folder that each one's files are in.
import ./listing_lines { Row, is_file_in }
import ./paths
import ./quoting
import ./trees

// The folder that the first line names, as `find` and `ls -R` do, if it holds all the other
// entries.
pub fn opening_folder(lines: [(Int, Text)]) -> Text? {
  claim if result is some(folder) { folder != "" and holds_all(folder, lines) }

  (_, first) = try lines.first()
  folder = heading_folder(first) else paths.as_folder(first)
  is_folder = first.ends_with(":") or lines[1..].any(((_, line)) => line.contains(folder))
  if not is_folder or folder == "" or first.contains("://") { return none }

  // BSD's plain `ls -R` has no first heading, so it may open with the name of its only subfolder.
  subfolder_heading = "./{first}:"
  if lines.any(((_, line)) => line == subfolder_heading) { return none }

  var is_under_heading = false
  for at, (_, line) in lines {
    invariant is_under_heading == has_heading(lines[..at])
    invariant every earlier in 0..at { holds_line(folder, lines, earlier) }

    if heading_folder(line) is some(named) {
      if not named.starts_with(folder) { return none }
      is_under_heading = true
    } else if not is_under_heading and not starts_in(line, folder) {
      if listing_lines.from_text(line).any(item => item.is_outside(folder)) { return none }
    }
  }

  folder
}

pub spec fn holds_all(folder: Str, lines: [(Int, Text)]) -> Bool {
  every at in 0..lines.size { holds_line(folder, lines, at) }
}

spec fn holds_line(folder: Str, lines: [(Int, Text)], at: Int) -> Bool {
  require 0 <= at < lines.size

  line = lines[at].1
  if heading_folder(line) is some(named) { return named.starts_with(folder) }
  has_heading(lines[..at])
    or starts_in(line, folder)
    or every item in listing_lines.from_text(line) { is_file_in(item, folder) }
}

spec fn has_heading(lines: [(Int, Text)]) -> Bool {
  any line in lines { heading_folder(line.1) is not none }
}

// This is how `ls -R` begins each folder.
fn heading_folder(line: Str) -> Text? {
  name = try line.strip_suffix(":")
  if trees.is_branch(name) { none } else { paths.as_folder(quoting.name_in(name)) }
}

// Each row has its whole path, so a line that ends in a colon is only the server's greeting.
pub fn rsync_rows(lines: [(Int, Text)]) -> List<Row> {
  lines.flat_map(((number, line)) => listing_lines.from_text(line).map(item => (number, item)))
}

pub fn rows(lines: [(Int, Text)], folder: Str) -> List<Row> {
  proved require folder == "" or holds_all(folder, lines)
  claim every row in result { is_file_in(row.1, folder) }

  var found = List<Row>(), heading = ""
  for at, (number, line) in lines {
    invariant if has_heading(lines[..at]) { heading.starts_with(folder) } else { heading == "" }

    if heading_folder(line) is some(named) {
      heading = named
      found.push((number, :folder(named, line)))
    } else if heading == "" and starts_in(line, folder) {
      for item in listing_lines.from_find(line, folder) { found.push((number, item)) }
    } else {
      for item in listing_lines.from_text(line) { found.push((number, item.inside(heading))) }
    }
  }

  found
}

fn starts_in(line: Str, folder: Str) -> Bool {
  folder != "" and paths.as_folder(line).starts_with(folder)
}
