import test_tabs { css, open_tab }
import ./helpers { open_with }

with test_tabs

test "the tables hold the default release, then the tests, then the rest in order" {
  tab = open_tab("/")
  expect tab.texts(css(".dl-label")) == ["3.0.0-beta.2", "2.10.0-rc.1", "2.9.0", "2.8.0"]
  expect tab.texts(css(".dl-count")) == ["2 files", "5 files", "4 files"]
  expect tab.is_visible("All files for 2.10.0") and tab.count(css(".dl-badge")) == 2
  expect tab.count(css(".dl-row")) == 11 + 3
}

test "a row has its file's machine, size and checksum" {
  tab = open_tab("/")
  tab.click(css(".dl-label", text: "2.8.0"))
  expect tab.texts(css("details .dl-system")) == ["Windows", "Windows", "macOS", "Linux"]
  expect tab.texts(css("details .dl-processor"))[1..3] == ["Intel / AMD 32-bit", "Intel"]
  expect tab.texts(css("details .dl-name"))[2] == "inkstone-2.8.0-macos-x64.dmg"
  expect tab.texts(css("details td.dl-size")) == ["113 MB", "110 MB", "65 MB", "76 MB"]
  expect tab.texts(css("details .dl-check")) == List.filled(4, "SHA-256 list")
}

test "test releases come with a warning, and all but the newest are folded" {
  tab = open_with("inkstone-2.0-beta9-win-x64.exe inkstone-2.0-beta10-win-x64.exe")
  expect tab.texts(css(".dl-label")) == ["2.0-beta10", "2.0-beta9"]
  expect tab.texts(css(".dl-name")) == ["inkstone-2.0-beta10-win-x64.exe"]
  expect tab.is_visible("Test releases are unfinished. Don't rely on one for work that matters.")
}
