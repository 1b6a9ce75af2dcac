// Projects that earlier versions saved have to open as they always did. Each file here is just as
// that version wrote it, so don't reformat one or save it afresh.
import test_tabs { css, open_tab }
import ../output/helpers as page_helpers { on_card, shown }
import ../rules/helpers as rule_helpers { listing_of }
import ../rules/project { Project }
import ../views/helpers { card_of, go_to, linux, offered, open_project, paste }

with test_tabs

// It has no "choices" field. It lists an .exe and a .zip of 2.0 for x64, and an .exe of 1.9 for
// x86.
const before_choices: Str = embed "before_choices.json"

test "a project that was saved before there were choices has none, and the same page" {
  project = Project.read(before_choices) else panic("it was saved by this builder")
  (exe, zip, older) =
    ("app-2.0-windows-x64.exe", "app-2.0-windows-x64.zip", "app-1.9-windows-x86.exe")
  expect project.choices == []
  expect on_card(project, :windows_x64) == [exe, zip] and on_card(project, :windows_x86) == [older]
  expect shown(project, "dl-name", :unknown) == [exe, zip, older]
  expect shown(project, "dl-note", :windows_x86) == [
    "2.0 has no build for this machine. 1.9 is the latest stable release before it that has one.",
  ]
}

// It has no "series" field. It lists 22.11.0 and 23.1.0, and is held at 22.11.0.
const before_series: Str = embed "before_series.json"

test "a hold that was saved before there were series still means one release" {
  tab = open_tab("/")
  open_project(tab, before_series)
  expect offered(tab) == ["app-22.11.0-windows-x64.exe"]
  paste(tab, listing_of("22.11.0 22.12.0 23.1.0"))
  expect offered(tab) == ["app-22.11.0-windows-x64.exe"]
  go_to(tab, "Details")
  expect tab.value("Default release") == "22.11.0" and not tab.is_visible("Series")
}

// It lists a .tar.bz2 and a .deb of Firefox. An ending couldn't have a digit then, so its first
// pattern has "tar", "bz" and "2" as pieces of the name.
const ending_in_pieces: Str = embed "ending_in_pieces.json"

test "a project that was saved earlier gives the same card, from a file or from the browser" {
  tab = open_tab("/")
  if each(false, true) {
    open_project(tab, ending_in_pieces)
  } else {
    tab.store(:local, "project", ending_in_pieces)
    tab.reload()
  }

  expect card_of(tab, linux)
    == ["firefox-131.0-linux-x86_64.tar.bz2", "firefox-131.0-linux-x86_64.deb"]
  expect tab.texts(css(".dl-facts")) == ["Archive to unpack"]
  go_to(tab, "Names")
  expect tab.texts(css("#pattern-1 .status")) == ["Reads 2 files"]
}
