// Everything that follows from a listing and its marks, whatever the page's blocks are.
import ./catalog { Catalog }
import ./checksums
import ./download
import ./glossary { Glossary }
import ./listing { Entry, Listing }
import ./pattern { Pattern }
import ./reading { Reading }

// `folder` is the listing's, and `readings` has one for each entry that isn't a checksum or a
// signature.
pub data Survey { folder: Text, entries: List<Entry>, readings: List<Reading>, catalog: Catalog }

pub fn Survey.new(listed: Listing, patterns: [Pattern], words: Glossary, held_at: Str) -> Survey {
  entries = listed.entries
  readings =
    reading.read_all(entries.filter(entry => not checksums.is_check(entry.path)), patterns, words)
  index = checksums.Index(entries.map(entry => entry.path), listed_folder: listed.folder)
  Survey {
    folder: listed.folder,
    entries,
    catalog: Catalog(download.downloads_from(readings, index), held_at: held_at),
    readings,
  }
}

// The names that no pattern matches.
pub fn Survey.unread(self) -> List<Text> {
  @readings.filter(file => file.problem() is some(:no_pattern)).map(file => file.entry.path)
}

// Those of them that can be linked, each with any checksum or signature of its own.
pub fn Survey.unread_with_checks(self) -> List<Entry> {
  unread = Set.of(@unread())
  @entries.filter(
    entry => not entry.has_unknown_folder and unread.has(checksums.subject_of(entry.path))
  )
}
