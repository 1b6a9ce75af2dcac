import test_tabs { css, open_tab }
import ./helpers { go_to, open_with }

with test_tabs

test "the counts add up, and follow the blocks" {
  tab = open_tab("/")
  go_to(tab, "Files")
  expect tab.texts(css(".stats dd")) == ["42", "40", "2"] and tab.is_visible("2 unplaced")
  expect tab.texts(css(".two-lines small"))[..4] == [
    "Say which processor “sw_64” means.",
    "No pattern reads this name.",
    "2.10.0 · Windows · Intel / AMD 64-bit",
    "SHA-256 of inkstone-2.10.0-windows-x64.exe",
  ]

  // The archive has 11 files and 3 lists, but the button still offers one of each.
  go_to(tab, "Blocks")
  tab.click("Remove Archive: Every older release")
  expect tab.texts(css(".stats dd")) == ["42", "28", "14"]
}

test "Mend leads to the step that can place the file" {
  tab = open_tab("/")
  go_to(tab, "Files")
  tab.click("Mend 2.10.0/inkstone_2.10.0_sw_64.deb")
  expect tab.is_focused("Processor for sw_64")
  tab.click("Mend README.txt")
  expect tab.is_focused(css("#pattern-4"))
}

test "an empty listing has nothing to report" {
  tab = open_with("")
  go_to(tab, "Files")
  expect tab.texts(css(".stats dd")) == ["0", "0", "0"] and tab.is_visible("Nothing is listed yet.")
}
