import test_tabs { css, open_tab }
import ./helpers { go_to, offered, open_with, switch_to }

with test_tabs

test "the sample's patterns say how much they read" {
  tab = open_tab("/")
  go_to(tab, "Names")
  expect tab.texts(css("article .status"))
    == ["Reads 22 files", "Reads 2 files", "Stuck on 1", "Reads 1 file"]
}

test "suggested patterns place a new listing, and ask what they can't tell" {
  tab = open_with("py-3.9.1-amd64.exe py-3.10.0-amd64.exe py-3.11.0b1-amd64.exe py-3.10.0.exe")
  expect tab.is_visible("4 names have no pattern yet.")
  tab.click("Suggest patterns")
  tab.click("Remove the 3 patterns that read nothing")
  expect tab.texts(css("article .status")) == ["Reads 3 files", "Reads 0 files", "Stuck on 1"]
  expect offered(tab) == ["py-3.10.0-amd64.exe"]

  switch_to(tab, "Intel / AMD 32-bit")
  expect offered(tab) == []
  tab.type("No processor is marked. These are for", "Intel / AMD 32-bit")
  expect offered(tab) == ["py-3.10.0.exe"]
}

test "a name that can't be guessed is marked with a pen" {
  tab = open_with("sdk-2.0-android-windows-x64.zip")
  go_to(tab, "Names")
  tab.click("Mark sdk-2.0-android-windows-x64.zip")
  expect tab.is_focused(css("#pattern-4")) and offered(tab) == []
  expect tab.texts(css("#pattern-4 .marked button")) == ["2.0", "x64"]
  tab.click("System pen")
  tab.click(css("#pattern-4 button", text: "windows"))
  expect tab.texts(css("#pattern-4 .marked button")) == ["2.0", "windows", "x64"]
  expect offered(tab) == ["sdk-2.0-android-windows-x64.zip"]

  tab.click("Remove the pattern sdk-2.0-android-windows-x64.zip")
  expect offered(tab) == []
}

test "a name with no release gets no suggestion, and one pattern however often it's marked" {
  tab = open_tab("/")
  go_to(tab, "Names")
  tab.click("Suggest patterns")
  expect tab.is_visible("No release number could be found in these names.")
  for _ in 0..2 { tab.click("Mark README.txt") }
  expect tab.count(css("article")) == 4 and tab.is_visible("Mark the release number")
}
