// A file whose name has been understood, with all that the page says about it.
import ./checksums { Check }
import ./formats { Format }
import ./machine { Target }
import ./names
import ./reading { Reading }
import ./release { Release }

// The words are the name's own, and describe a system or a processor that we have no name for.
pub data Download {
  path: Text,
  release: Release,
  target: Target,
  format: Format,
  bytes: Int? = none,
  edition: Text = "",
  system_word: Text? = none,
  processor_word: Text? = none,
  checks: List<Check> = [],
}

pub fn Download.name(self) -> Str { names.file_name(@path) }

pub fn downloads_from(readings: [Reading], index: checksums.Index) -> List<Download> {
  // There's a download for each name that was understood and no other, and it says what was read.
  claim every file in result {
    any reading in readings { is_from(file, reading) }
  }

  claim every reading in readings {
    if reading.outcome is :understood(_, _) {
      any file in result { is_from(file, reading) }
    }
  }

  claim every file in result {
    every check in file.checks { index.has(check.path) }
  }

  readings.filter_map(reading => {
    :understood(found, target) = reading.outcome else return none
    path = reading.entry.path
    Download {
      path,
      release: found.release,
      target,
      format: formats.format_of(names.ending(path)),
      bytes: reading.entry.bytes,
      edition: found.edition,
      system_word: found.system_word,
      processor_word: found.processor_word,
      checks: index.checks_for(path, found.release),
    }
  })
}

pub spec fn is_from(file: Download, reading: Reading) -> Bool {
  reading.outcome is :understood(found, target)
    and (file.path, file.release, file.target) == (reading.entry.path, found.release, target)
    and file.format == formats.format_of(names.ending(file.path))
}
