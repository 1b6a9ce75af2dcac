// Draws a folder as `tree` does, and expects its files to be reported, with no link to any line.
import ../rules/helpers as rule_helpers { suggested_for }
import ./helpers { other_links, page_of, unplaced_in }
import ./made_up_folder { Folder, FolderName, Parent, Subfolder }
import ./node { collect_links }

table Pen | fork: Str | last: Str | trunk: Str {
  boxes   | "├── "    | "└── "    | "│\u{a0}\u{a0} "
  ascii   | "|-- "    | "`-- "    | "|   "
}

// What comes before and after a name, with options such as -h, -pugsD, -Q and -F.
table Detail | before: Str | after: Str {
  plain      | ""          | ""
  size       | "[4.0K]  "  | ""
  long       | "[-rw-r--r-- ftp ftp      4096 Jan  8 07:45]  " | ""
  quoted     | "\""        | "\""
  marked     | ""          | "*"
  full_path  | "./app/"    | ""
}

fn Pen.rows(self, indent: Str, names: [Text], detail: Detail) -> List<Text> {
  var rows = List<Text>()
  for at, name in names {
    branch = if at == names.size - 1 { @last } else { @fork }
    rows.push("{indent}{branch}{detail.before}{name}{detail.after}")
  }

  rows
}

fn Pen.draw(self, root: Str, folder: Folder, detail: Detail) -> Text {
  var lines: List<Text> = [root]
  for place in [Subfolder.release, Subfolder.namesake] {
    lines.push("{@fork}{place.path.trim_suffix("/")}")
    lines += @rows(@trunk, folder.names_in(place), detail)
  }

  lines += @rows("", folder.names_in(:top), detail)
  "{lines.join("\n")}\n\n3 directories, {folder.paths().size.with_noun("file", "files")}"
}

test "whatever tree draws, no pattern is suggested, nothing is linked, and each file is reported" (
  folder: Folder,
  pen: Pen,
  detail: Detail,
  parent: Parent,
  name: FolderName?,
) {
  root = "{parent.text}{name?.text else "."}"
  var project = suggested_for(
    pen.draw(root, folder, detail),
    address: "https://m.example/",
    more_blocks: other_links,
  )
  expect project.patterns == []

  // A saved project may have patterns that fit the drawn lines.
  project.patterns = suggested_for(folder.paths().join("\n")).patterns
  var linked = Set<Text>()
  collect_links([page_of(project)], edit linked)
  expect linked.is_empty()

  unplaced = unplaced_in(project)
  for _, problem in unplaced { expect problem.explain().contains("find .") }
  files = unplaced.keys()
    .filter(line => line.contains("app-") or line.contains("SUMS") or line.contains(".txt"))
  expect files.size == folder.paths().size
}
