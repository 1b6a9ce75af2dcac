// Listings that are easy to misread, from pasting to the page.
import test_tabs { BrowserTab, css, open_tab }
import ./helpers { export_warnings, follow, go_to, offered, open_project, start_with }

with test_tabs

// The files on this visitor's card, with the button's first.
fn card_of(tab: BrowserTab, visitor: Str) -> List<Text> {
  go_to(tab, "Every visitor")
  tab.click(visitor)
  offered(tab)
}

const windows = "Windows · Intel / AMD 64-bit"
const linux = "Linux · Intel / AMD 64-bit"

const python = """
  3.13.0/python-3.13.0-amd64.exe
  3.14.0/python-3.14.0a1-amd64.exe
  3.14.0/amd64a1/core.msi
  3.14.0/win32b2/core.msi
  """

test "a folder such as amd64a1 holds a test, until that letter is switched off" {
  tab = start_with(python)
  expect tab.is_visible("All files for 3.13.0")
  go_to(tab, "Every visitor")
  expect tab.texts(css("td code")).filter(name => name != "") == ["python-3.13.0-amd64.exe"]
  expect card_of(tab, windows) == ["python-3.13.0-amd64.exe"]

  go_to(tab, "Words")
  tab.click("b means a test release")
  expect card_of(tab, "Windows · Intel / AMD 32-bit") == ["core.msi"]
}

test "a series that has only such folders gives no default" {
  tab = start_with(python)
  follow(tab, "3.14")
  expect tab.is_visible("All files for 3.13.0")
  expect export_warnings(tab).count(warning => warning.contains("3.14")) == 1
}

test "the letters of a processor's name or of a commit's don't make a test" {
  tab = start_with("app-1.0-android-arm64-v8a.apk\napp-1.0-linux-x64-3f64a1c.tar.gz")
  expect card_of(tab, "Android · ARM 64-bit") == ["app-1.0-android-arm64-v8a.apk"]
  expect card_of(tab, linux) == ["app-1.0-linux-x64-3f64a1c.tar.gz"]
}

// Clicks these pieces of the first pattern.
fn mark(tab: BrowserTab, pen: Str, pieces: [Str]) {
  go_to(tab, "Names")
  tab.click("{pen} pen")
  for piece in pieces { tab.click(css("#pattern-1 button", text: piece)) }
}

fn paste(tab: BrowserTab, listing: Str) {
  go_to(tab, "Listing")
  tab.type("Directory listing", listing)
}

test "marking an edition leaves the release as it's marked" {
  tab = start_with(
    "eclipse-java-2024-12-R-win32-x86_64.zip\neclipse-java-2025-03-R-win32-x86_64.zip"
  )
  mark(tab, "Edition", ["java"])
  expect tab.texts(css(".dl-action, .dl-facts")) == ["Download 2025-03", "java · Archive to unpack"]
  expect tab.texts(css(".dl-label")) == ["2024-12"]
}

test "a package's revision doesn't become its release, once an edition is marked" {
  tab = start_with("mysql-server-8.4.3-1.x86_64.rpm\nmysql-server-8.0.40-2.x86_64.rpm")
  mark(tab, "Edition", ["server"])
  expect card_of(tab, linux) == ["mysql-server-8.4.3-1.x86_64.rpm"]
  expect tab.texts(css(".dl-action, .dl-label")) == ["Download 8.4.3", "8.0.40"]
}

test "an edition doesn't take the start of a release in a later listing" {
  tab = start_with("app-desktop-2.0-windows-x64.exe")
  mark(tab, "Edition", ["desktop"])
  paste(tab, "app-desktop-2.0-windows-x64.exe\napp-desktop-1.9-3-windows-x64.exe")
  expect tab.texts(css(".dl-action, .dl-label")) == ["Download 2.0", "1.9-3"]
}

test "an edition that was marked with a number takes one in other names" {
  tab = start_with("app-cuda-11.8-2.0-linux-x64.tar.gz\napp-cuda-12.1-1.9-linux-x64.tar.gz")
  mark(tab, "Edition", ["cuda", "11.8"])
  expect card_of(tab, linux) == ["app-cuda-11.8-2.0-linux-x64.tar.gz"]
  expect tab.texts(css(".dl-action, .dl-label")) == ["Download 2.0", "1.9"]
}

const firefox: List<Text> = ["firefox-131.0-linux-x86_64.tar.bz2", "firefox-131.0-linux-x86_64.deb"]

test "a .tar.bz2 is an archive, or source code if it names no machine" {
  tab = start_with("{firefox.join("\n")}\nfirefox-131.0.tar.bz2")
  expect card_of(tab, linux) == firefox
  expect tab.texts(css(".dl-facts")) == ["Archive to unpack"]
  expect tab.texts(css(".dl-row .dl-system")) == ["Linux", "Linux", "Source code"]
}

// This was saved while "bz" and "2" were pieces of the name.
const saved_firefox = `{"title":"","tagline":"","mirror":"","address":"","language":"english","accent":"cinnabar","listing":"firefox-131.0-linux-x86_64.tar.bz2\nfirefox-131.0-linux-x86_64.deb","patterns":[{"id":1,"pieces":[{"text":"firefox"},{"text":"-"},{"text":"131.0","role":"release"},{"text":"-"},{"text":"linux","role":"system"},{"text":"-"},{"text":"x86_64","role":"processor"},{"text":"."},{"text":"tar"},{"text":"."},{"text":"bz"},{"text":"2"}],"ending":""},{"id":2,"pieces":[{"text":"firefox"},{"text":"-"},{"text":"131.0","role":"release"},{"text":"-"},{"text":"linux","role":"system"},{"text":"-"},{"text":"x86_64","role":"processor"}],"ending":"deb","system":"linux"}],"glossary":{"systems":{},"processors":{},"stable_words":[]},"held_at":"","blocks":[{"id":1,"content":"button","heading":""},{"id":2,"content":{"file_table":"default"},"heading":""},{"id":3,"content":{"file_table":"newer"},"heading":""},{"id":4,"content":{"archive":true},"heading":""}],"choices":[]}`

test "a project that was saved earlier gives the same card, from a file or from the browser" {
  tab = open_tab("/")
  if each(false, true) {
    open_project(tab, saved_firefox)
  } else {
    tab.store(:local, "project", saved_firefox)
    tab.reload()
  }

  expect card_of(tab, linux) == firefox
  expect tab.texts(css(".dl-facts")) == ["Archive to unpack"]
  go_to(tab, "Names")
  expect tab.texts(css("#pattern-1 .status")) == ["Reads 2 files"]
}

test "a .sha384 is a checksum, and other endings with digits stay in the tables" {
  tab = start_with("""
    app-1.0-windows-x64.zip
    app-1.0-windows-x64.zip.sha384
    app-1.0-windows-x64.zip.001
    app-1.0-linux-x64.qcow2
    app-linux-arm64-1.0
    """)
  expect card_of(tab, windows) == ["app-1.0-windows-x64.zip"]
  expect tab.texts(css(".dl-card .dl-check")) == ["SHA-384"]
  expect card_of(tab, linux) == []
  expect card_of(tab, "Linux · ARM 64-bit") == ["app-linux-arm64-1.0"]
  expect tab.texts(css(".dl-action, .dl-facts")) == ["Download 1.0", "Program"]
  expect tab.texts(css(".dl-row .dl-name")) == [
    "app-1.0-windows-x64.zip", "app-1.0-windows-x64.zip.001", "app-1.0-linux-x64.qcow2",
    "app-linux-arm64-1.0",
  ]
}

// How many files are listed, on the page and unplaced.
fn counts(tab: BrowserTab) -> List<Text> {
  go_to(tab, "Files")
  tab.texts(css(".stats dd"))
}

test "three names on a line are three files, though the last is a checksum" {
  line = "app-1.0-windows-x64.exe app-1.0-linux-x64.AppImage app-1.0-windows-x64.exe.sha256"
  expect counts(start_with(line)) == ["3", "3", "0"]
}

test "Android's build for 32-bit ARM isn't on Linux's card" {
  tab = start_with("""
    app-1.0-armv7-linux-androideabi.tar.gz
    app-1.0-armv7-unknown-linux-gnueabihf.tar.gz
    """)
  expect card_of(tab, "Linux · ARM 32-bit") == ["app-1.0-armv7-unknown-linux-gnueabihf.tar.gz"]
  expect counts(tab) == ["2", "1", "1"]
}

test "a link in a comment is no file, and one is found however its href is written" {
  tab = start_with("""
    <a href="app-1.0-windows-x64.exe">1.0</a> <a Href = "app-2.0-windows-x64.exe">2.0</a>
    <!-- withdrawn
    <a href="app-3.0-windows-x64.exe">3.0</a>
    --> <a href="app-2.0-linux-x64.tar.gz">2.0</a>
    """)
  for (visitor, file) in [(windows, "windows-x64.exe"), (linux, "linux-x64.tar.gz")] {
    expect card_of(tab, visitor) == ["app-2.0-{file}"] and tab.count(css(".dl-note")) == 0
  }

  expect tab.texts(css(".dl-heading, .dl-label")) == ["All files for 2.0", "Older releases", "1.0"]
  expect counts(tab) == ["3", "3", "0"]
  expect skipped_lines(tab) == [
    "Line 2 is a comment: <!-- withdrawn",
    `Line 3 is a comment: <a href="app-3.0-windows-x64.exe">3.0</a>`,
  ]
}

fn skipped_lines(tab: BrowserTab) -> List<Text> {
  go_to(tab, "Listing")
  tab.click(css(".steps summary"))
  tab.texts(css(".skipped li"))
}

test "a processor stays whole before a dot and a digit" {
  (arm, intel) = ("VSCodium.arm64.1.95.3.24321.dmg", "VSCodium.x64.1.95.3.24321.dmg")
  tab = start_with("{arm}\n{intel}")
  go_to(tab, "Names")
  expect tab.texts(css("#pattern-1 .marked button")) == ["arm64", "1.95.3.24321"]
  expect tab.is_visible("All files for 1.95.3.24321")
  expect card_of(tab, "macOS · Apple silicon") == [arm] and card_of(tab, "macOS · Intel") == [intel]
}

test "a release that starts with 64 isn't a processor" {
  tab = start_with("firefox-64.0-linux-x86_64.tar.gz")
  expect card_of(tab, linux) == ["firefox-64.0-linux-x86_64.tar.gz"]
  expect tab.texts(css(".dl-action")) == ["Download 64.0"]
}

test "a link to a listed folder is skipped, and any other link is a file" {
  tab = start_with("""
    .:
    total 8
    drwxr-xr-x 2 m m 4096 Jan  8  2024 1.0
    lrwxrwxrwx 1 m m    3 Jan  8  2024 latest -> 1.0
    lrwxrwxrwx 1 m m   27 Jan  8  2024 setup.exe -> 1.0/app-1.0-windows-x64.exe

    ./1.0:
    total 8
    -rw-r--r-- 1 m m 12345678 Jan  8  2024 app-1.0-windows-x64.exe
    """)
  expect counts(tab) == ["2", "1", "1"]
  expect tab.texts(css(".two-lines code")) == ["setup.exe", "1.0/app-1.0-windows-x64.exe"]
  expect skipped_lines(tab).has("Line 4 is a folder: latest")
}
