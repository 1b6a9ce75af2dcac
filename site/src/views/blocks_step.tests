import test_tabs { BrowserTab, css, open_tab }
import ./helpers { go_to, open_with, switch_to }

with test_tabs

fn open_blocks() -> BrowserTab {
  tab = open_tab("/")
  go_to(tab, "Blocks")
  tab
}

fn headings(tab: BrowserTab) -> List<Text> { tab.texts(css(".dl-heading")) }

test "moving a block moves it on the page, and Escape calls the move off" {
  tab = open_blocks()
  for last_key in ["escape", "space"] {
    expect headings(tab)[2..] == ["Test releases", "Older releases"]
    tab.press_in(css(".blocks > li:last-child > button:first-child"), "space")
    tab.press("up")
    tab.press(last_key)
  }

  expect headings(tab)[2..] == ["Older releases", "Test releases"]
}

test "a new setup block opens, and shows its steps to its audience alone" {
  tab = open_blocks()
  tab.click("Add Setup")
  tab.type("Heading", "From a terminal")
  tab.type("One step on each line", "Run it\n$ ./\{file}")
  tab.type("Shown to", "Linux")
  expect not headings(tab).has("From a terminal")
  switch_to(tab, "Linux")
  expect headings(tab).last() == "From a terminal"
  expect tab.texts(css(".dl-command")) == ["./inkstone-2.10.0-linux-x86_64.AppImage"]
}

test "a table and an archive follow their settings" {
  tab = open_blocks()
  tab.click("Edit Archive: Every older release")
  tab.click("Include old test releases")
  expect tab.texts(css(".dl-label")) == ["3.0.0-beta.2", "2.9.0", "2.8.0"]
  tab.click("Remove Table: The default release")
  tab.click("Edit Table: Releases after the default")
  tab.type("Shows", "The default release")
  expect headings(tab) == ["Getting started on Windows", "All files for 2.10.0", "Older releases"]
}

test "a block with nothing to show says so, and is left off the page" {
  tab = open_with("inkstone-1.0-linux-x64.zip")
  go_to(tab, "Blocks")
  expect tab.count(css(".blocks .badge")) == 4 and headings(tab) == ["All files for 1.0"]
}
