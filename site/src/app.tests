import test_tabs { css, open_tab }
import ./views/helpers { go_to }

with test_tabs

const two_files = "inkstone-9.0-windows-x64.exe\ninkstone-10.0-windows-x64.exe\nold/"

test "a pasted listing fills the page, and is still there after a reload" {
  tab = open_tab("/")
  tab.type("Directory listing", two_files)
  tab.reload()
  expect tab.is_visible("2 files found") and tab.is_visible("Download Inkstone 10.0")
  tab.click("Skipped 1 entry that isn't a file")
  expect tab.texts(css(".skipped li")) == ["Line 3 is a folder: old/"]
}

test "a listing can be dropped as a file, unless it isn't text" {
  tab = open_tab("/")
  tab.add_file("photo.jpg", "image/jpeg", [0xff, 0xd8])
  tab.drop_files("Directory listing", ["photo.jpg"])
  expect tab.is_visible("That file isn't UTF-8 text.") and tab.is_visible("42 files found")
  tab.add_file("files.txt", "text/plain", two_files.bytes)
  tab.drop_files("Directory listing", ["files.txt"])
  expect tab.is_visible("2 files found")
}

test "a burst of typing is one step of Undo" {
  tab = open_tab("/")
  tab.type("Directory listing", "a.zip")
  tab.type("Directory listing", two_files)
  tab.click("Undo")
  expect tab.is_visible("42 files found") and tab.is_disabled("Undo")
  tab.press_in("Redo", "ctrl+shift+z")
  expect tab.value("Directory listing") == two_files
  tab.type("Directory listing", "")
  tab.click("Undo")
  expect tab.value("Directory listing") == two_files
}

test "Undo can't erase another tab's work" {
  (first, second) = (open_tab("/"), open_tab("/"))
  first.type("Directory listing", "a.zip")
  second.type("Directory listing", two_files)
  expect first.is_visible("2 files found") and first.is_disabled("Undo")
}

test "every step and outcome fits a phone" {
  tab = open_tab("/")
  tab.resize(390, 800)
  for label in Step.all.map(step => step.label) + Outcome.all.map(outcome => outcome.label) {
    go_to(tab, label)
    expect not tab.overflows_horizontally(css("html"))
  }
}

test "clicking and typing at random breaks nothing" {
  set_time_limit(3m)
  open_tab("/").run_random_steps(120)
}

test "work goes on when the browser can't save it" {
  tab = open_tab("/")
  tab.set_storage_full(true)
  tab.type("Directory listing", two_files)
  expect tab.is_visible("Download Inkstone 10.0")
}
