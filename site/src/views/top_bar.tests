import test_tabs { BrowserTab, css, open_tab }
import ./helpers { go_to, offered, switch_to }

with test_tabs

fn open_project(tab: BrowserTab, contents: Str) {
  tab.add_file("project.json", "application/json", contents.bytes)
  tab.type(css("header input[type=file]"), "project.json")
}

test "a page is built from blank, and Undo leads back to the sample" {
  tab = open_tab("/")
  tab.click("Start my own")
  expect tab.is_focused("Directory listing")
    and tab.is_visible("Paste a listing, and the page takes shape here.")
  tab.type("Directory listing", "vlc-3.0.9-win64.exe\nvlc-3.0.21-win64.exe\nvlc-3.0.21-win32.exe")
  tab.click("Suggest patterns")
  expect offered(tab) == ["vlc-3.0.21-win64.exe"] and tab.is_visible("Download 3.0.21")
  for _ in 0..3 { tab.click("Undo") }
  expect tab.is_visible("Download Inkstone 2.10.0")
}

test "a saved project opens in someone else's browser, with its answers" {
  tab = open_tab("/")
  go_to(tab, "Words")
  tab.type("Processor for sw_64", "Another processor")
  tab.click("Save")

  other = open_tab("/", browser: "laptop")
  open_project(other, tab.downloads()[0].text())
  expect other.is_visible("1 unplaced")
}

test "a file that isn't a project changes nothing" {
  tab = open_tab("/")
  twins = `{"listing":"","blocks":[{"id":1,"content":"button"},{"id":1,"content":"button"}]}`
  open_project(tab, each("hello", `{"name":"a package"}`, twins))
  expect tab.is_visible("That isn't a project that this builder saved.") and tab.is_disabled("Undo")
}

test "the disk images are offered to any computer, but not to a phone" {
  tab = open_tab("/")
  tab.click("New")
  tab.click("Sample: disk images, in Chinese")
  switch_to(tab, "macOS")
  expect offered(tab) == ["qinghe-26.03-desktop-aarch64.iso", "qinghe-26.03-server-aarch64.iso"]
  switch_to(tab, "Android")
  expect offered(tab) == []
}

const question = "Replace this project?"

fn choose_new(tab: BrowserTab, choice: Str) {
  tab.click("New")
  tab.click(choice)
}

test "New asks before it replaces the author's work, which can be kept, saved or replaced" {
  listing = "app-1.0-windows-x64.exe"
  tab = open_tab("/")
  tab.click("Start my own")
  expect not tab.is_visible(question)
  tab.type("Directory listing", listing)
  choose_new(tab, "Blank page")
  expect tab.is_visible(question)
  tab.click("Cancel")
  tab.reload()
  expect tab.value("Directory listing") == listing

  choose_new(tab, "Blank page")
  tab.click("Save first")
  expect tab.value("Directory listing") == "" and tab.downloads().size == 1
  open_project(tab, tab.downloads()[0].text())
  expect tab.value("Directory listing") == listing and not tab.is_visible(question)

  choose_new(tab, "Blank page")
  tab.click("Replace")
  expect tab.value("Directory listing") == "" and tab.is_focused("Directory listing")
  expect tab.downloads().size == 1
  tab.click("Undo")
  expect tab.value("Directory listing") == listing
}
