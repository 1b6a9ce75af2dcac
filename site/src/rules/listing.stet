// Reads a pasted directory listing. A line that isn't understood is taken for a file's name, so
// that it's reported as unplaced and never vanishes.
import ./listing_lines { Item, Skip }
import ./names

pub data Entry { path: Text, bytes: Int? = none }
pub data Skipped { line_number: Int, text: Text, reason: Skip }
pub data Listing { entries: List<Entry> = [], skipped: List<Skipped> = [] }

// Index pages shorten long names on screen, and a link to one of those would lead nowhere.
pub fn Entry.is_cut_short(self) -> Bool { @path.ends_with("..>") or @path.ends_with("…") }

pub fn parse(text: Str) -> Listing {
  items = numbered_items(text)
  folders = folders_of(items)
  var listing = Listing {}, seen = Set<Text>()
  for (line_number, item) in items {
    match item {
      :file(path, _) if folders.has("{path}/") => listing.skip(line_number, path, :folder)
      :file(path, _) if seen.has(path) => listing.skip(line_number, path, :repeat)
      :file(path, bytes) => {
        _ = seen.add(path)
        listing.entries.push(Entry { path, bytes })
      }
      :skipped(words, reason) => listing.skip(line_number, words, reason)
    }
  }

  listing
}

fn Listing.skip(edit self, line_number: Int, text: Str, reason: Skip) {
  @skipped.push(Skipped { line_number, text, reason })
}

fn numbered_items(text: Str) -> List<(Int, Item)> {
  is_html = text.lower_ascii().contains(" href=")
  var items = List<(Int, Item)>(), folder = ""
  for index, untrimmed in text.lines() {
    line = untrimmed.replace("\u{a0}", " ").trim().text()
    if line.is_empty() { continue }
    if is_html {
      for item in listing_lines.from_html(line) { items.push((index + 1, item)) }
    } else if line.strip_suffix(":") is some(name) {
      // This is how `ls -R` begins each folder.
      folder = "{name.trim_suffix("/")}/".trim_prefix("./")
      items.push((index + 1, :skipped(line, :folder)))
    } else {
      for item in listing_lines.from_text(line) { items.push((index + 1, item.inside(folder))) }
    }
  }

  items
}

// `find` lists a folder just as it does a file, so one is known only by what's in it.
fn folders_of(items: [(Int, Item)]) -> Set<Text> {
  var folders = Set<Text>()
  for (_, item) in items {
    :file(path, _) = item else continue
    var folder = names.folder(path)
    while folder != "" and folders.add(folder) { folder = names.folder(folder.trim_suffix("/")) }
  }

  folders
}
