// A file whose name has been understood, with all that the page says about it.
import ./checksums { Check }
import ./endings
import ./formats { Format }
import ./machine { Target }
import ./paths
import ./reading { Found, Reading }
import ./release { Rank, Release, Revision, RevisionNumber }

// `marked` is the release as it was read, and `release` is that without a package's `revision`. The
// words are the name's own, and describe a system or a processor that we have no name for.
pub data Download {
  path: Text,
  marked: Release,
  release: Release,
  revision: RevisionNumber?,
  target: Target,
  format: Format,
  bytes: Int? = none,
  edition: Text = "",
  system_word: Text? = none,
  processor_word: Text? = none,
  checks: List<Check> = [],
}

pub fn Download.name(self) -> Str { paths.file_name(@path) }

pub fn downloads_from(readings: [Reading], index: checksums.Index) -> List<Download> {
  // There's a download for each name that was understood and no other, and it says what was read.
  claim every file in result {
    any reading in readings {
      is_from(file, reading) and is_in_its_release(file, reading, readings)
    }
  }

  claim every reading in readings {
    if reading.outcome is :understood(_, _) {
      any file in result { is_from(file, reading) }
    }
  }

  claim every file in result {
    every check in file.checks { index.has(check.path) }
  }

  shared = releases_beyond_packages(readings)
  readings.filter_map(reading => {
    :understood(found, target) = reading.outcome else return none
    path = reading.entry.path
    format = formats.format_of(endings.of(path))
    stands_alone = format.is_package() and not shared.has(whole_release(found))
    revision: Revision? = if stands_alone { found.revision } else { none }
    release = revision?.of else found.release
    Download {
      path,
      marked: found.release,
      release,
      revision: revision?.number,
      target,
      format,
      bytes: reading.entry.bytes,
      edition: found.edition,
      system_word: found.system_word,
      processor_word: found.processor_word,
      checks: index.checks_for(path, release, revision: revision?.number),
    }
  })
}

// A release, revision and all. The rank alone would take 7-1 for 7.1.
type WholeRelease = (Rank, List<Int>)

fn whole_release(found: Found) -> WholeRelease {
  (found.release.rank(), found.revision?.of.numbers else found.release.numbers)
}

fn releases_beyond_packages(readings: [Reading]) -> Set<WholeRelease> {
  claim every whole: WholeRelease { result.has(whole) == is_beyond_packages(whole, readings) }

  var releases = Set<WholeRelease>()
  for reading in readings {
    :understood(found, _) = reading.outcome else continue
    format = formats.format_of(endings.of(reading.entry.path))
    if not format.is_package() { _ = releases.add(whole_release(found)) }
  }

  releases
}

// The label that a hold stands for. One at 3.5-1 is at 3.5, if that has taken in a package.
pub fn held_label(downloads: [Download], held_at: Str) -> Text {
  claim if result != held_at {
    held_at.starts_with("{result}-")
      and any file in downloads { file.revision is not none and file.release.label == result }
  }

  if downloads.any(file => file.release.label == held_at) { return held_at }
  plain = (Revision.parse(held_at) else return held_at).of.label
  has_package = downloads.any(file => file.revision is not none and file.release.label == plain)
  if has_package { plain } else { held_at }
}

pub spec fn is_from(file: Download, reading: Reading) -> Bool {
  reading.outcome is :understood(found, target)
    and (file.path, file.marked, file.target) == (reading.entry.path, found.release, target)
    and file.format == formats.format_of(endings.of(file.path))
}

// A .deb or .rpm is in the release without its revision, unless some other download has that too.
pub spec fn is_in_its_release(file: Download, reading: Reading, readings: [Reading]) -> Bool {
  :understood(found, _) = reading.outcome else return false
  if endings.of(reading.entry.path) is "deb" | "rpm"
      and found.revision is some(revision)
      and not is_beyond_packages(whole_release(found), readings) {
    file.release == revision.of and file.revision == revision.number
  } else {
    file.release == found.release and file.revision is none
  }
}

spec fn is_beyond_packages(whole: WholeRelease, readings: [Reading]) -> Bool {
  any reading in readings {
    endings.of(reading.entry.path) is not ("deb" | "rpm")
      and reading.outcome is :understood(found, _)
      and whole_release(found) == whole
  }
}
