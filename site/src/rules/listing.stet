// Reads a pasted directory listing. A line that isn't understood is taken for a file's name, so
// that it's reported as unplaced and never vanishes.
import ./links
import ./listing_lines { Item, Skip }
import ./names
import ./pasted_html
import ./quoting
import ./trees

// An entry `has_unknown_folder` if its path starts from the top of a disk, and no line says how
// much of that is the listed folder. Any link to it would be a guess.
pub data Entry { path: Text, bytes: Int? = none, has_unknown_folder: Bool = false }

pub data Skipped { line_number: Int, text: Text, reason: Skip }

// `folder` is the listed folder as the paths spell it, such as "/srv/app/". It's empty for ".",
// and if the listing doesn't name one.
pub data Listing { folder: Text = "", entries: List<Entry> = [], skipped: List<Skipped> = [] }

// Index pages shorten long names on screen, and a link to one of those would lead nowhere.
pub fn Entry.is_cut_short(self) -> Bool { @path.ends_with("..>") or @path.ends_with("…") }

// A name that wasn't UTF-8 is left with a backslash or a replacement character in it.
pub fn Entry.has_odd_address(self) -> Bool {
  @path.has('\\') or @path.contains("\u{fffd}") or links.is_off_the_web(@path)
}

pub fn Entry.is_branch(self) -> Bool { trees.is_branch(@path) }

pub fn Entry.can_be_linked(self) -> Bool {
  not @has_unknown_folder and not @is_cut_short() and not @has_odd_address() and not @is_branch()
}

// Whether the listing has this path, and a link to it wouldn't be a guess.
pub spec fn is_linkable(entries: [Entry], path: Str) -> Bool {
  any entry in entries {
    entry.path == path
      and not entry.has_unknown_folder
      and not entry.is_cut_short()
      and not entry.has_odd_address()
      and not entry.is_branch()
  }
}

pub fn parse(text: Str) -> Listing {
  claim knows_its_folder(result, text)
  claim every later in 0..result.entries.size {
    every earlier in 0..later { result.entries[earlier].path != result.entries[later].path }
  }

  lines = listing_lines.numbered(text)
  is_html = pasted_html.is_html(text)
  is_rsync = lines.any(((_, line)) => listing_lines.is_rsync_row(line))
  folder = if is_html or is_rsync { "" } else { opening_folder(lines) else "" }
  items = if is_html {
    pasted_html.items(text)
  } else if is_rsync {
    rsync_items(lines)
  } else {
    text_items(lines, folder)
  }

  folders = folders_of(items)
  all_folders = listed_folders(items, folders, folder)
  root_line: Int? = if lines is [first, next, ..] and trees.is_root(first.1, next.1) {
    first.0
  } else {
    none
  }

  var listing = Listing { folder }, seen = Set<Text>()
  for (line_number, item) in items {
    invariant listing.folder == folder
    invariant every entry in listing.entries {
      seen.has(entry.path)
        and entry.path.starts_with(folder)
        and entry.has_unknown_folder
          == (not is_html and folder == "" and entry.path.starts_with("/"))
    }

    match item {
      :file(path, _, _) if folders.has("{path}/") or line_number == root_line =>
        listing.skip(line_number, path, :folder)
      :file(path, _, some(target)) if all_folders.has(end_of_link(path, target)) =>
        listing.skip(line_number, path, :folder)
      :file(path, _, _) if seen.has(path) => listing.skip(line_number, path, :repeat)
      :file(path, bytes, _) => {
        _ = seen.add(path)
        has_unknown_folder = not is_html and folder == "" and path.starts_with("/")
        listing.entries.push(Entry { path, bytes, has_unknown_folder })
      }
      :folder(_, printed) => listing.skip(line_number, printed, :folder)
      :skipped(words, reason) => listing.skip(line_number, words, reason)
    }
  }

  listing
}

// The listed folder holds every entry. If there's none, just the full paths are marked as unknown.
pub spec fn knows_its_folder(listing: Listing, text: Str) -> Bool {
  every entry in listing.entries {
    entry.path.starts_with(listing.folder)
      and entry.has_unknown_folder == (is_folderless(text, listing) and entry.path.starts_with("/"))
  }
}

// Whether it's a text listing that doesn't open with its folder.
pub spec fn is_folderless(text: Str, listing: Listing) -> Bool {
  listing.folder == "" and not pasted_html.is_html(text)
}

fn Listing.skip(edit self, line_number: Int, text: Str, reason: Skip) {
  @skipped.push(Skipped { line_number, text, reason })
}

// The folder that the first line names, as `find` and `ls -R` do, if it holds all the other
// entries.
fn opening_folder(lines: [(Int, Text)]) -> Text? {
  claim if result is some(folder) { folder != "" and holds_all(folder, lines) }

  (_, first) = try lines.first()
  folder = heading_folder(first) else names.as_folder(first)
  is_folder = first.ends_with(":") or lines[1..].any(((_, line)) => line.contains(folder))
  if not is_folder or folder == "" or first.contains("://") { return none }

  // BSD's plain `ls -R` has no first heading, so it may open with the name of its only subfolder.
  subfolder_heading = "./{first}:"
  if lines.any(((_, line)) => line == subfolder_heading) { return none }

  var is_under_heading = false
  for at, (_, line) in lines {
    invariant is_under_heading == has_heading(lines[..at])
    invariant every earlier in 0..at { holds_line(folder, lines, earlier) }

    if heading_folder(line) is some(named) {
      if not named.starts_with(folder) { return none }
      is_under_heading = true
    } else if not is_under_heading and not starts_in(line, folder) {
      if listing_lines.from_text(line).any(item => item.is_outside(folder)) { return none }
    }
  }

  folder
}

spec fn holds_all(folder: Str, lines: [(Int, Text)]) -> Bool {
  every at in 0..lines.size { holds_line(folder, lines, at) }
}

spec fn holds_line(folder: Str, lines: [(Int, Text)], at: Int) -> Bool {
  require 0 <= at < lines.size

  line = lines[at].1
  if heading_folder(line) is some(named) { return named.starts_with(folder) }
  has_heading(lines[..at])
    or starts_in(line, folder)
    or every item in listing_lines.from_text(line) { is_file_in(item, folder) }
}

spec fn has_heading(lines: [(Int, Text)]) -> Bool {
  any line in lines { heading_folder(line.1) is not none }
}

// An item that isn't a file passes.
spec fn is_file_in(item: Item, folder: Str) -> Bool {
  if item is :file(path, _, _) { path.starts_with(folder) } else { true }
}

// This is how `ls -R` begins each folder.
fn heading_folder(line: Str) -> Text? {
  name = try line.strip_suffix(":")
  if trees.is_branch(name) { none } else { names.as_folder(quoting.name_in(name)) }
}

// Each row has its whole path, so a line that ends in a colon is only the server's greeting.
fn rsync_items(lines: [(Int, Text)]) -> List<(Int, Item)> {
  lines.flat_map(((number, line)) => listing_lines.from_text(line).map(item => (number, item)))
}

fn text_items(lines: [(Int, Text)], folder: Str) -> List<(Int, Item)> {
  proved require folder == "" or holds_all(folder, lines)
  claim every row in result { is_file_in(row.1, folder) }

  var items = List<(Int, Item)>(), heading = ""
  for at, (number, line) in lines {
    invariant if has_heading(lines[..at]) { heading.starts_with(folder) } else { heading == "" }

    if heading_folder(line) is some(named) {
      heading = named
      items.push((number, :folder(named, line)))
    } else if heading == "" and starts_in(line, folder) {
      for item in listing_lines.from_find(line, folder) { items.push((number, item)) }
    } else {
      for item in listing_lines.from_text(line) { items.push((number, item.inside(heading))) }
    }
  }

  items
}

fn starts_in(line: Str, folder: Str) -> Bool {
  folder != "" and names.as_folder(line).starts_with(folder)
}

// `find` lists a folder just as it does a file, so one is known only by what's in it.
fn folders_of(items: [(Int, Item)]) -> Set<Text> {
  var folders = Set<Text>()
  for (_, item) in items {
    :file(path, _, _) = item else continue
    var folder = names.folder(path)
    while folder != "" and folders.add(folder) { folder = names.folder(folder.trim_suffix("/")) }
  }

  folders
}

// The listed folder, and each one in it that's named or has a file, as `names.resolved` spells
// them.
fn listed_folders(items: [(Int, Item)], with_files: Set<Text>, top: Str) -> Set<Text> {
  named = items.filter_map(((_, item)) => if item is :folder(path, _) { path } else { none })
  inside = (named + with_files.keys()).filter(path => path.starts_with(top))
  Set.of((inside + [top.text()]).map(path => names.resolved(path)))
}

fn end_of_link(path: Str, target: Str) -> Text {
  names.resolved(if target.starts_with("/") { target.text() } else { names.folder(path) + target })
}
