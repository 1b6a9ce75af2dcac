import ./guess { guess_pattern }
import ./helpers { sketch }
import ./pattern { Role }
import ./pieces
import ./release { Release }

// The release, the system and the processor that the example's pattern finds in the path.
fn found(example: Str, path: Str) -> Text {
  captures =
    Template(guess_pattern(1, example)).captures(Name(path), Glossary {}) else return "no match"
  Role.all.filter_map(role => captures.get(role)?.text()).join(" ")
}

test "a mark stretches and shrinks to fit" {
  example = "1.0/app-1.0-linux-x64.zip"
  expect found(example, "old/2.0/App-v2.0-rc.1-macOS-x86_64.dmg") == "v2.0-rc.1 macOS x86_64"
  expect found(example, "app-2.0-kylin-sw_64.deb") == "2.0 kylin sw_64"
  expect found("app_1.0_linux_x64.zip", "app_1.1_linux_x86_64.zip") == "1.1 linux x86_64"
  expect found("app-1.0-win64.exe", "app-1.1b32-linux32.sh") == "1.1b32 linux 32"
}

test "of two ways to fit, the one with known words wins" {
  expect found("app_1.0_linux_x64.zip", "app_1.1_open_kylin_x64.zip") == "1.1 open_kylin x64"
}

test "the unmarked text has to be the same" {
  path = each("other-1.0-linux-x64.zip", "app-1.0-linux-x64-debug.zip", "app-latest-linux-x64.zip")
  expect found("app-1.0-linux-x64.zip", path) == "no match"
}

test "a release doesn't swallow a machine" {
  path = each(
    "app-1.0-arm64.exe",
    "app-1.0-32.exe",
    "app-1.0x86.exe",
    "app-1.0arm.exe",
    "app-1.0-beta-32.exe",
  )
  expect found("app-1.0.exe", path) == "no match"
}

test "a pattern that lacks a mark keeps to its own ending and system" {
  expect found("app-1.0-mac.zip", "app-1.1-mac.zip") == "1.1 mac"
  expect found("app-1.0-mac.zip", "app-1.1-windows.zip") == "no match"
  expect found("app-1.0-x64.exe", "app-1.1-x64.zip") == "no match"
}

test "a product's name or a milestone that looks like a machine doesn't narrow a pattern" {
  expect found("winrar700.zip", "old/winrar701.zip") == "701"
  expect found("tomcat-10.1.exe", "11.0-M1/tomcat-11.0-M1.exe") == "11.0-M1"
  expect found("gcc-arm-9.3-win32.exe", "gcc-arm-10.3-win32.exe") == "10.3 win"
}

test "marks can be on folders" {
  expect found("128.0/win64/setup.exe", "pub/129.0/win32/setup.msi") == "129.0 win 32"
  expect found("128.0/win64/setup.exe", "setup.exe") == "no match"
}

table Part  | text: Str {
  word      | "pro"
  strange   | "kylin"
  system    | "linux"
  processor | "x86_64"
  width     | "64"
  number    | "12"
  dotted    | "2.0"
  long      | "1-2-3-4-5-6-7-8-9"
  stage     | "rc1"
  capital   | "V3"
}

table Joint  | text: Str {
  hyphen     | "-"
  underscore | "_"
  dot        | "."
  folder     | "/"
  nothing    | ""
}

test "a pattern reads its own name just as it's marked" (
  parts: [(Part, Joint); 6],
  clicks: [(u8, Role); 8],
  release_at: u8,
) {
  path = "{parts.map(((part, joint)) => "{part.text}{joint.text}").join("")}.zip"
  var pattern = Pattern.unmarked(1, path)
  for (at, role) in clicks { pattern.toggle(Int(at) % pattern.pieces.size, role) }

  // Each number is tried as the release, with each length that the pen could give it.
  for first, piece in copy pattern.pieces {
    if not pieces.starts_with_digit(piece.text) { continue }
    var marked = copy pattern
    for at in first..min(first + 1 + Int(release_at) % 20, marked.pieces.size) {
      text = marked.pieces[at].text
      if text == "/" { break }
      if not pieces.is_separator(text) and marked.pieces[at].role != Role.release {
        marked.toggle(at, :release)
      }
    }

    is_release = Release.parse(marked.marked_text(:release), _ => :beta) is not none
    captures = Template(marked).captures(Name(path), Glossary {})
    expect (sketch(marked), captures is not none) == (sketch(marked), is_release)
    for role in Role.all {
      read = (captures else break).get(role)?.lower_ascii() else ""
      expect (sketch(marked), role, read) == (sketch(marked), role, marked.marked_text(role))
    }
  }
}

// The edition and the release, as read by a pattern with these marks and this between them.
fn edition_and_release(edition: Str, joint: Str, path: Str) -> (Text, Text)? {
  var pattern = guess_pattern(1, "app-{edition}{joint}2.0-linux-x64.zip")
  pattern.mark(2, 1 + pieces.cut(edition).size, :edition)
  captures = try Template(pattern).captures(Name("app-{path}-linux-x64.zip"), Glossary {})
  (try captures.get(:edition), try captures.get(:release))
}

const releases = "3 1.9 1.9-3 2024-12 1_9 v1.9-3 8.0.40-2 2.0-rc1 2.0-rc.1-2 8u402-1 2024c-1 64-1"

test "an edition that was marked without a number leaves all of the release to its own mark" {
  joint = each("-", "_", ".", " ", "")
  for edition in "pro pro-max 专业版".words() {
    for release in releases.words() {
      if joint == "" and release.starts_with("v") { continue }
      expect edition_and_release("lite", joint, "{edition}{joint}{release}") == (edition, release)
    }
  }
}

test "nor does it take one from a name that has no edition, or an odd release" {
  path =
    each("1.9-3", "2024-12", "v1.9-3", "8u402-1", "pro-1.9-hotfix-3", "pro-1.9-32", "pro_1.9-3")
  expect edition_and_release("lite", "-", path) is none
}

test "it still takes a number that can't start the release" {
  (joint, edition) = each(
    ("-", "gtk3"),
    ("-", "pro-py3.12"),
    ("-", "3d"),
    ("-", "pro-64bit"),
    ("-setup-", "qt-5"),
    ("/", "qt-5"),
  )
  expect edition_and_release("lite", joint, "{edition}{joint}1.9") == (edition, "1.9")
}
