// Takes a path apart into its folder and its file's name, and spells folders.

const slashes = ascii_set("/")

pub fn file_name(path: Str) -> Str { path[folder(path).size..] }

// Includes the last slash, and is empty for a file at the top.
pub fn folder(path: Str) -> Str { path[..(path.bytes.find_last('/') else -1) + 1] }

// Given "./", BSD's find doubles the slash.
pub fn without_dot(path: Str) -> Str { path.strip_prefix(".//") else path.trim_prefix("./") }

// Spells a folder's name as `folder` does.
pub fn as_folder(name: Str) -> Text { without_dot("{name.trim_end_chars(slashes)}/") }

// Gives a folder one spelling, with no "." or doubled slash. A ".." above the top is kept.
pub fn resolved(path: Str) -> Text {
  var steps = List<Text>()
  for step in path.split('/') {
    if step is "" | "." { continue }
    if step == ".." and steps.last() is not (none | some("..")) {
      _ = steps.pop()
    } else {
      steps.push(step)
    }
  }

  (if path.starts_with("/") { "/" } else { "" }) + steps.join("/")
}

// A path that isn't in the folder stays whole.
pub fn below(path: Str, top: Str) -> Str {
  if top == "" { return path }
  (path.strip_prefix(top) else return path).trim_start_chars(slashes)
}

expect (folder("a/b/c.zip"), file_name("a/b/c.zip"), folder("c.zip")) == ("a/b/", "c.zip", "")
