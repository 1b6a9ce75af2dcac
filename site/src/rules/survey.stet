// Everything that follows from a listing and its marks, whatever the page's blocks are.
import ./catalog { Catalog, DefaultRule, has_file, is_chosen_by, is_stable_called }
import ./checksums
import ./download { Download, is_from, is_in_its_release }
import ./glossary { Glossary }
import ./listing { Entry, Listing, is_linkable }
import ./meaning { is_meant_by, is_safe_reading }
import ./names { Name }
import ./pattern { Pattern }
import ./reading { Reading }
import ./release { Release }
import ./series { Series, is_in_series, is_series }

// `folder` is the listing's, and `readings` has one for each entry that isn't a checksum or a
// signature. `default_rule` is the project's, with a hold spelled as the catalog spells it.
pub type Survey {
  pub readonly folder: Text,
  pub readonly entries: List<Entry>,
  pub readonly readings: List<Reading>,
  pub readonly catalog: Catalog,
  pub readonly default_rule: DefaultRule,
}
  claim is_chosen_by(@catalog, @default_rule)
  claim every file: Download {
    if has_file(@catalog.groups, file) {
      is_safe_reading(Name(file.path), file.marked, file.target)
        and file.release.is_test() == file.marked.is_test()
    }
  }
  // No checksum or signature is a download, so none is on a button.
  claim every file: Download {
    if has_file(@catalog.groups, file) { not checksums.is_check(file.path) }
  }
  // No download, and none of its checks, has a path that would make a dead link.
  claim every file: Download {
    if has_file(@catalog.groups, file) {
      is_linkable(@entries, file.path)
        and every check in file.checks { is_linkable(@entries, check.path) }
    }
  }

pub fn Survey.new(
  listed: Listing,
  patterns: [Pattern],
  words: Glossary,
  rule: DefaultRule,
) -> Survey {
  claim result.folder == listed.folder and result.entries == listed.entries
  claim every file: Download {
    if has_file(result.catalog.groups, file) {
      is_meant_by(file.path, file.marked, file.target, patterns, words)
    }
  }

  claim every file: Download {
    if rule is :hold(held_at)
        and has_file(result.catalog.groups, file)
        and is_stable_called(file, held_at) {
      result.catalog.default_at is some(at) and result.catalog.groups[at].is_called(held_at)
    }
  }

  // No listing changes which series is followed, or turns a hold into one.
  claim if rule is :hold(_) { result.default_rule is :hold(_) } else { result.default_rule == rule }

  claim every reading in result.readings {
    if reading.outcome is :understood(_, _) {
      any file: Download {
        has_file(result.catalog.groups, file) and is_from(file, reading)
      }
    }
  }

  claim every file: Download {
    if has_file(result.catalog.groups, file) {
      any reading in result.readings {
        is_from(file, reading) and is_in_its_release(file, reading, result.readings)
      }
    }
  }

  entries = listed.entries
  readings =
    reading.read_all(entries.filter(entry => not checksums.is_check(entry.path)), patterns, words)
  linkable = entries.filter(entry => entry.can_be_linked()).map(entry => entry.path)
  index = checksums.Index(linkable, listed_folder: listed.folder)
  downloads = download.downloads_from(readings, index)
  prove every path in linkable { is_linkable(entries, path) }
  prove every file in downloads {
    every check in file.checks { linkable.has(check.path) }
  }

  prove every file in downloads { is_linkable(entries, file.path) }

  default_rule: DefaultRule = if rule is :hold(held_at) {
    :hold(download.held_label(downloads, held_at))
  } else {
    rule
  }

  catalog = Catalog(downloads, default_rule)
  Survey { folder: listed.folder, entries, readings, catalog, default_rule }
}

// What comes of following a series.
pub type Standing = gives(Release) | no_stable_release | not_numbers

// This is none unless a series is followed.
pub fn Survey.series_standing(self) -> Standing? {
  claim (result is none) == (@default_rule is not :series(_))

  // The author is only told that all is well if the default is a release of the series.
  claim if @default_rule is :series(text) and result is some(:gives(release)) {
    @catalog.default_at is some(at)
      and @catalog.groups[at].release == release
      and is_in_series(release, text)
  }

  // They're only warned if the series has no stable release, and the reason is the true one.
  claim if @default_rule is :series(text) and result is not some(:gives(_)) {
    (result is some(:not_numbers)) == not is_series(text) and every file: Download {
      if has_file(@catalog.groups, file) and file.release.stage == :stable {
        not is_in_series(file.release, text)
      }
    }
  }

  :series(text) = @default_rule else return none
  series = Series.parse(text) else return :not_numbers
  default = @catalog.default() else return :no_stable_release
  if series.has(default.release) { :gives(default.release) } else { :no_stable_release }
}

// The names that no pattern matches.
pub fn Survey.unread(self) -> List<Text> {
  @readings.filter(file => file.problem() is some(:no_pattern)).map(file => file.entry.path)
}

// Those of them that can be linked, each with any checksum or signature of its own.
pub fn Survey.unread_with_checks(self) -> List<Entry> {
  claim every entry in result { is_linkable(@entries, entry.path) }

  unread = Set.of(@unread())
  @entries.filter(entry => entry.can_be_linked() and unread.has(checksums.subject_of(entry.path)))
}
