import test_tabs { css, open_tab }
import ./helpers { add_choice, counts, go_to, open_with, start_with }

with test_tabs

test "the counts add up, and follow the blocks" {
  tab = open_tab("/")
  go_to(tab, "Files")
  expect tab.texts(css(".stats dd")) == ["42", "40", "2"] and tab.is_visible("2 unplaced")
  expect tab.texts(css(".two-lines small"))[..4] == [
    "Say which processor “sw_64” means.",
    "No pattern reads this name.",
    "2.10.0 · Windows · Intel / AMD 64-bit",
    "SHA-256 of inkstone-2.10.0-windows-x64.exe",
  ]

  // The archive has 11 files and 3 lists, but the button still offers one of each.
  go_to(tab, "Blocks")
  tab.click("Remove Archive: Every older release")
  expect tab.texts(css(".stats dd")) == ["42", "28", "14"]
}

test "Mend leads to the step that can place the file" {
  tab = open_with("inkstone_2.10.0_sw_64.deb setup-1.0.exe")
  go_to(tab, "Files")
  tab.click("Mend inkstone_2.10.0_sw_64.deb")
  expect tab.is_focused("Processor for sw_64")

  // At first it has no pattern, and then its pattern has no processor.
  for _ in 0..2 {
    tab.click("Mend setup-1.0.exe")
    expect tab.is_focused(css("#pattern-4"))
  }
}

test "a file with no release can be listed in a table of its own" {
  tab = open_with("KEYS\nKEYS.asc\ngone.zip.md5\ninkstone-1.0-win-x64.exe")
  go_to(tab, "Files")
  tab.click("List KEYS")
  expect tab.is_visible("1 unplaced")
  go_to(tab, "Preview")
  expect tab.texts(css(".dl-sheet > :last-child a")) == ["KEYS", "KEYS.asc"]
}

test "full paths are unplaced if no line names their folder, whatever the blocks" {
  listing = """
    /srv/mirror/app/1.9/app-1.9-windows-x64.exe
    /srv/mirror/app/1.10/app-1.10-windows-x64.exe
    """
  tab = start_with(listing)
  go_to(tab, "Blocks")
  tab.click("Add Table")
  tab.type("Shows", "Files that no pattern reads")
  advice = "A path that starts with / doesn't say which folder was listed. List again from inside the folder, as by “find .”"
  expect tab.count(css(".dl-sheet a")) == 0 and tab.texts(css(".missing")) == [advice]

  go_to(tab, "Files")
  expect tab.texts(css(".two-lines small")) == [advice, advice]
  tab.click("Mend /srv/mirror/app/1.9/app-1.9-windows-x64.exe")
  expect tab.is_visible("Directory listing")
  tab.click("Export")
  expect tab.is_visible("The page links to 0 of 2 listed files, with 2 unplaced.")
  expect tab.count(css(".sample-link")) == 0
}

test "an empty listing has nothing to report" {
  tab = open_with("")
  go_to(tab, "Files")
  expect tab.texts(css(".stats dd")) == ["0", "0", "0"] and tab.is_visible("Nothing is listed yet.")
}

test "the output of tree links nothing, and its files are reported with advice" {
  drawn = """
    .
    └── 1.1
        ├── app-1.1-linux-x64.tar.gz
        └── app-1.1-windows-x64.exe

    2 directories, 2 files
    """
  (fork, last) = each(("├──", "└──"), ("|--", "`--"))
  tab = open_tab("/")
  tab.click("Start my own")
  tab.type("Directory listing", drawn.replace("├──", fork).replace("└──", last))
  advice = "A line with the branches of “tree” doesn't give its file's path. List again from inside the folder, as by “find .”"
  expect not tab.is_visible("Suggest patterns") and tab.texts(css(".listed-folder")) == [advice]
  expect tab.count(css(".dl-sheet a")) == 0

  go_to(tab, "Files")
  expect tab.texts(css(".two-lines code"))
    == ["{last} 1.1", "{fork} app-1.1-linux-x64.tar.gz", "{last} app-1.1-windows-x64.exe"]
  expect tab.texts(css(".two-lines small")) == [advice, advice, advice]
  expect tab.texts(css(".stats dd")) == ["3", "0", "3"]
  go_to(tab, "Names")
  tab.click("Mend {last} app-1.1-windows-x64.exe")
  expect tab.is_visible("Directory listing")
}

test "a file that's kept to the tables says by which choices, placed or not" {
  tab = start_with("app-1.0-windows-x64.exe app-1.0-windows-x64.zip app-1.0-linux-x64.zip")
  add_choice(tab, "Prefer", "exe")
  add_choice(tab, "Tables only", "zip", audience: "Windows")
  add_choice(tab, "Tables only", "windows-x64.zip")
  go_to(tab, "Files")
  (windows, linux) = ("1.0 · Windows · Intel / AMD 64-bit", "1.0 · Linux · Intel / AMD 64-bit")
  kept = "Kept to the tables by Tables only “zip” for Windows and Tables only “windows-x64.zip”."
  expect tab.texts(css(".two-lines small")) == [windows, windows, kept, linux]

  tab.click("Remove Table: The default release")
  expect tab.texts(css(".two-lines code"))[0] == "app-1.0-windows-x64.zip"
  expect tab.texts(css(".two-lines small")) == ["No block shows it.", kept, windows, linux]
}

test "a path with several faults is reported for the one to mend first" {
  listing: List<Text> = [
    "app-1.0-windows-x64.exe",
    "/srv/app/app-1.0-linux-x64.ta..>",
    `/srv/app/1.0\app-1.0-macos-x64.dmg`,
    "/srv/app/README",
    `1.0\app-1.0-linux-arm64.ta..>`,
  ]
  tab = start_with(listing.join("\n"))
  expect counts(tab) == ["5", "1", "4"]
  expect tab.texts(css(".two-lines code")) == listing[1..] + listing[..1]
  rooted = Problem.unknown_folder.explain()
  expect tab.texts(css(".two-lines small"))[..4]
    == [rooted, rooted, rooted, Problem.cut_short.explain()]
}
