import test_tabs { css, open_tab }
import ./views/helpers { card_of, counts, export_warnings, go_to, linux, windows }

with test_tabs

test "README.md's example gives what README.md says" {
  set_time_limit(2m)
  tab = open_tab("/")
  tab.click("Start my own")
  tab.type(
    "Directory listing",
    """
      1.9/app-1.9-windows-x64.exe
      1.9/app-1.9-windows-x86.exe
      1.10/app-1.10-windows-x64.exe
      1.10/app-1.10-windows-x64.exe.sha256
      1.10/app-1.10-macos-arm64.dmg
      1.10/app-1.10-linux-x64.tar.gz
      2.0-rc1/app-2.0-rc1-windows-x64.exe
      """,
  )
  tab.click("Suggest patterns")
  expect tab.texts(css(".marked button")) == ["1.9", "windows", "x64"]
  go_to(tab, "Details")
  tab.type("Address of the listed folder", "https://mirror.example/app/")
  go_to(tab, "Every visitor")
  expect tab.texts(css("td code")).count(name => name != "") == 4
  expect tab.texts(css("td .status")).count(verdict => verdict == "A question") == 4
  expect counts(tab) == ["7", "7", "0"]
  expect export_warnings(tab) == []

  link = "https://mirror.example/app/1.10/app-1.10-windows-x64.exe"
  expect tab.downloads()[0].text().contains("class='dl-button' href='{link}'")
  for (visitor, release, build) in [
    (windows, "1.10", "windows-x64.exe"),
    ("Windows · Intel / AMD 32-bit", "1.9", "windows-x86.exe"),
    ("macOS · Apple silicon", "1.10", "macos-arm64.dmg"),
    (linux, "1.10", "linux-x64.tar.gz"),
  ] {
    expect card_of(tab, visitor) == ["app-{release}-{build}"]
    expect tab.texts(css(".dl-action")) == ["Download {release}"]
    expect tab.has_text(css(".dl-card"), "1.10 has no build for this machine.")
      == (release == "1.9")
    expect tab.has_text(css(".dl-card"), "SHA-256") == (visitor == windows)
  }

  expect card_of(tab, "macOS · Intel") == []
  expect tab.is_visible("There's no recommended download for this machine.")
  expect tab.texts(css(".dl-heading, .dl-label"))
    == ["All files for 1.10", "Test releases", "2.0-rc1", "Older releases", "1.9"]
}

const two_files = "inkstone-9.0-windows-x64.exe\ninkstone-10.0-windows-x64.exe\nold/"

test "a pasted listing fills the page, and is still there after a reload" {
  tab = open_tab("/")
  tab.type("Directory listing", two_files)
  tab.reload()
  expect tab.is_visible("2 files found") and tab.is_visible("Download Inkstone 10.0")
  tab.click("Skipped 1 entry that isn't a file")
  expect tab.texts(css(".skipped li")) == ["Line 3 is a folder: old/"]
}

test "a listing can be dropped as a file, unless it isn't text" {
  tab = open_tab("/")
  tab.add_file("photo.jpg", "image/jpeg", [0xff, 0xd8])
  tab.drop_files("Directory listing", ["photo.jpg"])
  expect tab.is_visible("That file isn't UTF-8 text.") and tab.is_visible("42 files found")
  tab.add_file("files.txt", "text/plain", two_files.bytes)
  tab.drop_files("Directory listing", ["files.txt"])
  expect tab.is_visible("2 files found")
}

test "a burst of typing is one step of Undo" {
  tab = open_tab("/")
  tab.type("Directory listing", "a.zip")
  tab.type("Directory listing", two_files)
  tab.click("Undo")
  expect tab.is_visible("42 files found") and tab.is_disabled("Undo")
  tab.press_in("Redo", "ctrl+shift+z")
  expect tab.value("Directory listing") == two_files
  tab.type("Directory listing", "")
  tab.click("Undo")
  expect tab.value("Directory listing") == two_files
}

test "Undo can't erase another tab's work" {
  (first, second) = (open_tab("/"), open_tab("/"))
  first.type("Directory listing", "a.zip")
  second.type("Directory listing", two_files)
  expect first.is_visible("2 files found") and first.is_disabled("Undo")
}

test "every step and outcome fits a phone" {
  tab = open_tab("/")
  tab.resize(390, 800)
  for label in Step.all.map(step => step.label) + Outcome.all.map(outcome => outcome.label) {
    go_to(tab, label)
    expect not tab.overflows_horizontally(css("html"))
  }
}

test "clicking and typing at random breaks nothing" {
  set_time_limit(3m)
  open_tab("/").run_random_steps(120)
}

test "work goes on when the browser can't save it" {
  tab = open_tab("/")
  tab.set_storage_full(true)
  tab.type("Directory listing", two_files)
  expect tab.is_visible("Download Inkstone 10.0")
}
