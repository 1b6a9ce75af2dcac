import test_tabs { BrowserTab, css, open_tab }
import ./helpers { add_choice, go_to, offered, start_with }

with test_tabs

const editions = """
  app-2.0-windows-x64.exe app-2.0-windows-x64.zip
  app-2.0-windows-x64-lite.exe app-2.0-windows-x64-lite.zip
  """

fn endings(tab: BrowserTab) -> List<Text> {
  offered(tab).map(name => name.trim_prefix("app-2.0-windows-x64").text())
}

test "the preview follows each edit of a choice" {
  tab = start_with(editions)
  add_choice(tab, "Prefer", "lite")
  expect endings(tab) == ["-lite.exe", "-lite.zip", ".exe", ".zip"]
  tab.type("Text of choice 1", "exe")
  expect endings(tab) == [".exe", "-lite.exe", ".zip", "-lite.zip"]
  tab.type("Kind of choice 1", "Tables only")
  expect endings(tab) == [".zip", "-lite.zip"]
  tab.type("Visitors of choice 1", "Linux")
  expect endings(tab) == [".exe", "-lite.exe", ".zip", "-lite.zip"]
  tab.type("Visitors of choice 1", "Everyone")
  expect endings(tab) == [".zip", "-lite.zip"]
}

test "choices are added, reordered and removed by keyboard" {
  tab = start_with(editions)
  add_choice(tab, "Prefer", "lite")
  tab.press_in("Add Prefer", "enter")
  expect tab.is_focused("Text of choice 2")
  tab.type("Text of choice 2", "zip")
  expect endings(tab) == ["-lite.zip", "-lite.exe", ".zip", ".exe"]

  tab.press_in(css(".choices > li:last-child > button:first-child"), "space")
  tab.press("up")
  tab.press("space")
  expect endings(tab) == ["-lite.zip", ".zip", "-lite.exe", ".exe"]

  tab.press_in("Remove choice 1", "enter")
  expect tab.value("Text of choice 1") == "lite" and tab.is_focused(css("#button-choices"))
  expect endings(tab) == ["-lite.exe", "-lite.zip", ".exe", ".zip"]
}

test "a choice counts the understood files that it matches in every release, and lists them" {
  listing = """
    /srv/debug/app
    /srv/debug/app/debug/app-1.0-windows-x64.exe
    /srv/debug/app/debug/app-1.0-windows-x64.exe.sha256
    /srv/debug/app/debug/README
    /srv/debug/app/app-1.0-windows-x64.zip
    /srv/debug/app/app-1.1-rc1-linux-x64.zip
    """
  tab = start_with(listing)
  add_choice(tab, "Tables only", "debug")
  tab.click("Matches 1 file")
  expect tab.texts(css(".matches li")) == ["/srv/debug/app/debug/app-1.0-windows-x64.exe"]
  tab.type("Text of choice 1", "zip")
  expect tab.is_visible("Matches 2 files")
  for text in ["deb", " "] {
    tab.type("Text of choice 1", text)
    expect tab.is_visible("Matches 0 files")
  }
}

test "a choice lasts over a reload, counts as work, and is brought back by Undo" {
  tab = open_tab("/")
  tab.click("Start my own")
  add_choice(tab, "Prefer", "msi")
  tab.reload()
  tab.click("New")
  tab.click("Blank page")
  expect tab.is_visible("Replace this project?")
  tab.click("Cancel")

  go_to(tab, "Blocks")
  tab.click("Remove choice 1")
  expect tab.count(css(".choices > li")) == 0
  tab.click("Undo")
  expect tab.value("Text of choice 1") == "msi"
}

test "typing in one choice is one step of Undo, apart from typing in another" {
  tab = open_tab("/")
  add_choice(tab, "Prefer", "zip")
  add_choice(tab, "Prefer", "exe")
  for text in ["m", "msi"] { tab.type("Text of choice 1", text) }
  tab.click("Undo")
  expect (tab.value("Text of choice 1"), tab.value("Text of choice 2")) == ("zip", "exe")
}

test "a new listing and Suggest leave the choices alone" {
  tab = open_tab("/")
  tab.click("Start my own")
  add_choice(tab, "Tables only", "exe", audience: "Windows")
  go_to(tab, "Listing")
  tab.type("Directory listing", editions)
  tab.click("Suggest patterns")
  expect endings(tab) == [".zip", "-lite.zip"]
}

test "the choices stay clear of the blocks in a short window, and fit a phone" {
  tab = open_tab("/")
  tab.resize(1280, 500)
  add_choice(tab, "Tables only", "inkstone")
  tab.click("Matches 25 files")
  last_block = tab.bounding_box(css(".blocks > li:last-child"))
  expect last_block.y + last_block.height <= tab.bounding_box(css("#button-choices")).y
  tab.resize(390, 800)
  expect not tab.overflows_horizontally(css("html"))
}
