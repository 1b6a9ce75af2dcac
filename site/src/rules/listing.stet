// Reads a pasted directory listing. A line that isn't understood is taken for a file's name, so
// that it's reported as unplaced and never vanishes.
import ./folders
import ./links
import ./listing_lines { Row, Skip, is_file_in }
import ./pasted_html
import ./problem { Problem }
import ./text_listing
import ./trees

// An entry `has_unknown_folder` if its path starts from the top of a disk, and no line says how
// much of that is the listed folder. Any link to it would be a guess.
pub data Entry { path: Text, bytes: Int? = none, has_unknown_folder: Bool = false }

pub data Skipped { line_number: Int, text: Text, reason: Skip }

// `folder` is the listed folder as the paths spell it, such as "/srv/app/". It's empty for ".",
// and if the listing doesn't name one.
pub data Listing { folder: Text = "", entries: List<Entry> = [], skipped: List<Skipped> = [] }

// Index pages shorten long names on screen, and a link to one of those would lead nowhere.
pub fn Entry.is_cut_short(self) -> Bool { @path.ends_with("..>") or @path.ends_with("…") }

// A name that wasn't UTF-8 is left with a backslash or a replacement character in it.
pub fn Entry.has_odd_address(self) -> Bool {
  @path.has('\\') or @path.contains("\u{fffd}") or links.is_off_the_web(@path)
}

pub fn Entry.is_branch(self) -> Bool { trees.is_branch(@path) }

// Each reason why no link can be made to it, with the one to mend first at the front. Listing again
// with `find .` is the remedy for the first two, and also mends a name that was cut short.
pub fn Entry.obstacles(self) -> List<Problem> {
  var found = List<Problem>()
  if @is_branch() { found.push(:tree_branch) }
  if @has_unknown_folder { found.push(:unknown_folder) }
  if @is_cut_short() { found.push(:cut_short) }
  if @has_odd_address() { found.push(:odd_address) }
  found
}

pub fn Entry.can_be_linked(self) -> Bool { @obstacles().is_empty() }

// Whether the listing has this path, and a link to it wouldn't be a guess.
pub spec fn is_linkable(entries: [Entry], path: Str) -> Bool {
  any entry in entries {
    entry.path == path
      and not entry.has_unknown_folder
      and not entry.is_cut_short()
      and not entry.has_odd_address()
      and not entry.is_branch()
  }
}

pub fn parse(text: Str) -> Listing {
  claim knows_its_folder(result, text)
  claim every later in 0..result.entries.size {
    every earlier in 0..later { result.entries[earlier].path != result.entries[later].path }
  }

  lines = listing_lines.numbered(text)
  format = format_of(text, lines)
  folder = if format == :other_text { text_listing.opening_folder(lines) else "" } else { "" }
  var rows = match format {
    :html => pasted_html.rows(text)
    :rsync => text_listing.rsync_rows(lines)
    :other_text => text_listing.rows(lines, folder)
  }

  folders.skip_disguised(edit rows, lines, folder)
  gather(rows, folder, lacks_folder: format != :html and folder == "")
}

// Only other text, such as that of `find` or `ls`, can open with the listed folder.
type Format = html | rsync | other_text

fn format_of(text: Str, lines: [(Int, Text)]) -> Format {
  if pasted_html.is_html(text) { return :html }
  if lines.any(((_, line)) => listing_lines.is_rsync_row(line)) { :rsync } else { :other_text }
}

// Makes an entry of each file, the first time that it's listed.
fn gather(rows: [Row], folder: Str, lacks_folder: Bool) -> Listing {
  proved require every row in rows { is_file_in(row.1, folder) }

  var listing = Listing { folder }, seen = Set<Text>()
  for (line_number, item) in rows {
    invariant listing.folder == folder
    invariant every entry in listing.entries {
      seen.has(entry.path)
        and entry.path.starts_with(folder)
        and entry.has_unknown_folder == (lacks_folder and entry.path.starts_with("/"))
    }

    match item {
      :file(path, _) | :symbolic_link(path, _) => if seen.add(path) {
        bytes: Int? = if item is :file(_, size) { size } else { none }
        has_unknown_folder = lacks_folder and path.starts_with("/")
        listing.entries.push(Entry { path, bytes, has_unknown_folder })
      } else {
        listing.skip(line_number, path, :repeat)
      }
      :folder(_, printed) => listing.skip(line_number, printed, :folder)
      :skipped(words, reason) => listing.skip(line_number, words, reason)
    }
  }

  listing
}

// The listed folder holds every entry. If there's none, just the full paths are marked as unknown.
pub spec fn knows_its_folder(listing: Listing, text: Str) -> Bool {
  every entry in listing.entries {
    entry.path.starts_with(listing.folder)
      and entry.has_unknown_folder == (is_folderless(text, listing) and entry.path.starts_with("/"))
  }
}

// Whether it's a text listing that doesn't open with its folder.
pub spec fn is_folderless(text: Str, listing: Listing) -> Bool {
  listing.folder == "" and not pasted_html.is_html(text)
}

fn Listing.skip(edit self, line_number: Int, text: Str, reason: Skip) {
  @skipped.push(Skipped { line_number, text, reason })
}
