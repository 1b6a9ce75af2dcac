// Finds the folders that a listing prints just as it prints files, and has them skipped.
import ./listing_lines { Item, Row, is_file_in }
import ./paths
import ./trees

// `top` is the listed folder. A tree's top goes last, since a row that has been skipped no longer
// shows the folders above it.
pub fn skip_disguised(edit rows: List<Row>, lines: [(Int, Text)], top: Str) {
  proved require every row in rows { is_file_in(row.1, top) }
  claim every row in rows { is_file_in(row.1, top) }

  skip_holders_of_files(edit rows)
  skip_links_to_folders(edit rows, top)
  skip_top_of_tree(edit rows, lines)
}

// `find` lists a folder just as it does a file, so one is known only by a path that goes on from
// it.
fn skip_holders_of_files(edit rows: List<Row>) {
  holders = holders_of_files(rows)
  skip_where(edit rows, (_, path) => holders.has("{path}/"))
}

// A link's target may spell its folder in any way, such as "../1.0/", and that folder may be empty.
fn skip_links_to_folders(edit rows: List<Row>, top: Str) {
  if not rows.any(((_, item)) => item is :symbolic_link(_, _)) { return }
  named = rows.filter_map(((_, item)) => if item is :folder(path, _) { path } else { none })
  inside = (named + holders_of_files(rows).keys()).filter(path => path.starts_with(top))
  listed = Set.of((inside + [top.text()]).map(path => paths.resolved(path)))
  skip_where(edit rows, ((_, item), path) => {
    item is :symbolic_link(_, target) and listed.has(end_of_link(path, target))
  })
}

fn skip_top_of_tree(edit rows: List<Row>, lines: [(Int, Text)]) {
  if lines is [(number, first), (_, next), ..] and trees.is_root(first, next) {
    skip_where(edit rows, (row, _) => row.0 == number)
  }
}

// Asks of each row that passes for a file, and gives its path.
fn skip_where(edit rows: List<Row>, is_folder: fn(Row, Str) -> Bool) {
  claim rows.size == old rows.size
  claim every at, row in rows { row == old rows[at] or row.1 is :skipped(_, _) }

  for edit row in rows {
    if row.1 is :file(path, _) | :symbolic_link(path, _) and is_folder(row, path) {
      row.1 = :skipped(path, :folder)
    }
  }
}

// Each folder above a file, as that file's path spells it.
fn holders_of_files(rows: [Row]) -> Set<Text> {
  var holders = Set<Text>()
  for (_, item) in rows {
    :file(path, _) | :symbolic_link(path, _) = item else continue
    var folder = paths.folder(path)
    while folder != "" and holders.add(folder) { folder = paths.folder(folder.trim_suffix("/")) }
  }

  holders
}

fn end_of_link(path: Str, target: Str) -> Text {
  paths.resolved(if target.starts_with("/") { target.text() } else { paths.folder(path) + target })
}
