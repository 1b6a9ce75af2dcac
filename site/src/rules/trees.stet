// Recognizes what `tree` draws. A line has only the end of its file's path, so none can be linked.
import ./endings

// The last two are Windows's.
const forks: List<Text> = ["├─", "└─", "|--", "`--", "+--", `\--`]
const trunks: List<Text> = ["│ ", "|  "]

// Each ASCII drawing starts with one of these, so most lines are ruled out at a glance.
const ascii_starts = ascii_set("|`+\\")

// An option may put a size before the fork, and a line below a heading of ls's has a folder there.
pub fn is_branch(line: Str) -> Bool {
  if line.is_ascii() and line.bytes.find_in(ascii_starts) is none { return false }
  trunks.any(trunk => stands_after(line, trunk, "/"))
    or forks.any(fork => stands_after(line, fork, "/ \t"))
}

// Whether the drawing opens the line, or follows one of these bytes.
fn stands_after(line: Str, drawing: Str, bytes: [u8]) -> Bool {
  (before, some(_)) = line.cut_text(drawing) else return false
  bytes.has(before.bytes.last() else return true)
}

// Two branches that look alike are still two files, so the second is told apart by this note.
pub fn note_if_repeated(line: Str, line_number: Int, edit branches: Set<Text>) -> Text {
  if is_branch(line) and not branches.add(line) { " (line {line_number})" } else { "" }
}

// Whether the line is the folder that a tree hangs from, and not a download above some branches.
pub fn is_root(line: Str, next: Str) -> Bool {
  is_branch(next) and not is_branch(line) and not endings.is_known(endings.of(line))
}

// The closing line, such as "2 directories, 1 file".
pub fn is_count(words: [Str]) -> Bool {
  words.last_items(4) is [_, "directory," | "directories,", _, "file" | "files"]
    or words is [_, "directory" | "directories"]
}
