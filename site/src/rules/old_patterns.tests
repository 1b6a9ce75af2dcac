import json
import ./glossary { Glossary }
import ./helpers { verdict }
import ./machine { Processor }
import ./pattern { Piece }
import ./project { Project }

test "cutting a pattern afresh changes nothing, if it was cut by today's rules" (
  clicks: List<(u8, Role)>,
) {
  path = each("1.0/App-1.0--rc2-win64.TAR.bz2", "app.x86_64.1.0.zip.001", "app-linux-x64-1.0")
  var pattern = Pattern { ..Pattern.unmarked(7, path), system: :linux, processor: :x86 }
  for (at, role) in clicks { pattern.toggle(at % 13, role) }
  expect cut_afresh(pattern) == pattern
}

// Opens a project whose pattern was saved in these pieces, such as "app|-|1.0=release".
fn reopened(pieces: Str, ending: Str = "", processor: Processor? = none) -> List<Pattern> {
  saved = pieces.split('|').list().map(piece => {
    (text, role) = piece.cut('=')
    Piece { text, role: Role.from_name(role else "") }
  })

  patterns: List<Pattern> = [Pattern { id: 1, pieces: saved, ending, system: :linux, processor }]
  (Project.read(json.encode(Project { patterns })) else panic("it was saved")).patterns
}

test "a pattern that was saved with its ending in pieces still reads its files" {
  (pieces, ending) = each(
    (".|tar|.|bz|2", "tar.bz2"),
    (".|tar=edition|.=edition|bz=edition|2=edition", "tar.bz2"),
    (".|qcow|2", "qcow2"),
    (".|qcow=edition|2=edition", "qcow2"),
    (".|zip|.|001", "zip.001"),
  )
  patterns = reopened("app|-|1.0=release|-|server|{pieces}", processor: :arm64)
  expect verdict(patterns, "app-{each("1.0", "1.1")}-server.{ending}").ends_with("linux, arm64")
}

test "so does one that was saved with its processor cut in two, whose mark now covers it all" {
  unmarked = reopened("app|.|arm|64.1.95=release", ending: "zip", processor: :arm64)
  expect verdict(unmarked, "app.arm64.1.96.zip") == "1.96, stable, linux, arm64"
  marked_half = reopened("app|-|1.0=release|-|x86=processor|_|64.2", ending: "zip")
  expect verdict(marked_half, "app-1.0-x86_64.2.zip") == "1.0, stable, linux, x64"
}

test "so does one that was saved with a mark on what's now a strange ending" {
  revised = reopened("app|-|2.0=release|.=release|r=release|17=release", processor: :x64)
  expect verdict(revised, "app-2.0.r17") == "2.0.r17, development, linux, x64"
  expect verdict(revised, "app-2.1.r3") == "2.1.r3, development, linux, x64"

  var words = Glossary {}
  words.processors["ia64"] = :other
  ported = reopened("app|-|2.0=release|.|ia=processor|64=processor")
  expect verdict(ported, "app-2.1.ia64", words: words) == "2.1, stable, linux, other"
  expect verdict(ported, "app-2.1.amd64") == "2.1, stable, linux, x64"
}
