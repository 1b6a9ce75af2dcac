import json
import test_tabs { BrowserTab, css, open_tab }
import ../rules/choices { Choice }
import ../rules/glossary { Glossary }
import ../rules/project { Project }
import ./helpers { go_to, offered, open_project, open_with, switch_to }

with test_tabs

test "a page is built from blank, and Undo leads back to the sample" {
  tab = open_tab("/")
  tab.click("Start my own")
  expect tab.is_focused("Directory listing")
    and tab.is_visible("Paste a listing, and the page takes shape here.")
  tab.type("Directory listing", "vlc-3.0.9-win64.exe\nvlc-3.0.21-win64.exe\nvlc-3.0.21-win32.exe")
  tab.click("Suggest patterns")
  expect offered(tab) == ["vlc-3.0.21-win64.exe"] and tab.is_visible("Download 3.0.21")
  for _ in 0..3 { tab.click("Undo") }
  expect tab.is_visible("Download Inkstone 2.10.0")
}

test "a saved project opens in someone else's browser, with its answers" {
  tab = open_tab("/")
  go_to(tab, "Words")
  tab.type("Processor for sw_64", "Another processor")
  tab.click("Save")

  other = open_tab("/", browser: "laptop")
  open_project(other, tab.downloads()[0].text())
  expect other.is_visible("1 unplaced")
}

test "a file that isn't a project changes nothing" {
  tab = open_tab("/")
  twins = `{"listing":"","blocks":[{"id":1,"content":"button"},{"id":1,"content":"button"}]}`
  two_rules = `{"listing":"","held_at":"22.11.0","series":"22"}`
  open_project(tab, each("hello", `{"name":"a package"}`, twins, two_rules))
  expect tab.is_visible("That isn't a project that this builder saved.") and tab.is_disabled("Undo")
}

test "the disk images are offered to any computer, but not to a phone" {
  tab = open_tab("/")
  tab.click("New")
  tab.click("Sample: disk images, in Chinese")
  switch_to(tab, "macOS")
  expect offered(tab) == ["qinghe-26.03-desktop-aarch64.iso", "qinghe-26.03-server-aarch64.iso"]
  switch_to(tab, "Android")
  expect offered(tab) == []
}

const question = "Replace this project?"

fn choose_new(tab: BrowserTab, choice: Str) {
  tab.click("New")
  tab.click(choice)
}

test "New asks before it replaces the author's work, which can be kept, saved or replaced" {
  listing = "app-1.0-windows-x64.exe"
  tab = open_tab("/")
  tab.click("Start my own")
  expect not tab.is_visible(question)
  tab.type("Directory listing", listing)
  choose_new(tab, "Blank page")
  expect tab.is_visible(question)
  tab.click("Cancel")
  tab.reload()
  expect tab.value("Directory listing") == listing

  choose_new(tab, "Blank page")
  tab.click("Save first")
  expect tab.value("Directory listing") == "" and tab.downloads().size == 1
  open_project(tab, tab.downloads()[0].text())
  expect tab.value("Directory listing") == listing and not tab.is_visible(question)

  choose_new(tab, "Blank page")
  tab.click("Replace")
  expect tab.value("Directory listing") == "" and tab.is_focused("Directory listing")
  expect tab.downloads().size == 1
  tab.click("Undo")
  expect tab.value("Directory listing") == listing
}

type Way = blank_page | sample | open | start_my_own

const other_project = Project { listing: "other-1.0.zip" }

// Returns the project that's asked for.
fn Way.ask(self, tab: BrowserTab) -> Project {
  match self {
    :blank_page => choose_new(tab, "Blank page")
    :sample => choose_new(tab, "Sample: disk images, in Chinese")
    :open => open_project(tab, json.encode(other_project))
    :start_my_own => tab.click("Start my own")
  }

  match self {
    :blank_page | :start_my_own => Project {}
    :sample => samples.disk_images()
    :open => other_project
  }
}

fn load(tab: BrowserTab, project: Project) {
  tab.store(:local, "project", json.encode(project))
  tab.reload()
}

fn kept(tab: BrowserTab) -> Project? { Project.read(try tab.stored(:local, "project")) }

test "no way of replacing a project loses work without the author's say" {
  set_time_limit(2m)
  tab = open_tab("/")
  work = Project { ..samples.desktop_app(), title: "Mine" }
  for way in Way.all {
    load(tab, work)
    _ = way.ask(tab)
    expect tab.is_visible(question) and kept(tab) == work
    tab.press("escape")
    expect not tab.is_visible(question) and kept(tab) == work and tab.is_disabled("Undo")

    next = way.ask(tab)
    tab.click("Save first")
    expect kept(tab) == next and Project.read(tab.downloads()[Int(way)].text()) == work
  }
}

test "a change to any part of a project is asked about, and a blank or a sample isn't" {
  set_time_limit(2m)
  (blank, sample) = (Project {}, samples.desktop_app())
  untouched = [blank, sample, samples.disk_images()]
  changed = [
    Project { ..blank, address: "/pub" },
    Project { ..blank, listing: sample.listing },
    Project { ..sample, patterns: [] },
    Project { ..sample, glossary: Glossary { stable_words: ["dev"] } },
    Project { ..sample, held_at: "2.9.0" },
    Project { ..sample, series: "2.9" },
    Project { ..blank, series: "" },
    Project { ..sample, blocks: sample.blocks.reversed() },
    Project { ..sample, accent: :plum },
    Project { ..sample, choices: [Choice { id: 1, effect: :prefer }] },
  ]

  tab = open_tab("/")
  for project in untouched[..] + changed {
    load(tab, project)
    next = Way.open.ask(tab)
    expect tab.is_visible(question) == changed.has(project)
    expect kept(tab) == if changed.has(project) { project } else { next }
  }
}

test "a file that can't be opened asks nothing, even of a project with work in it" {
  tab = open_with("a.zip")
  open_project(tab, "hello")
  expect tab.is_visible("That isn't a project that this builder saved.")
  expect not tab.is_visible(question) and kept(tab)?.listing == "a.zip"
}

test "what's saved first is what's replaced, though another tab changed it meanwhile" {
  (first, second) = (open_with("a.zip"), open_tab("/"))
  choose_new(first, "Blank page")
  second.type("Directory listing", "b.zip")
  first.click("Save first")
  expect Project.read(first.downloads()[0].text())?.listing == "b.zip"
  expect second.value("Directory listing") == ""
}

test "Undo's keys don't change the project behind the question" {
  tab = open_with("a.zip")
  choose_new(tab, "Blank page")
  tab.press("ctrl+z")
  tab.click("Cancel")
  expect tab.value("Directory listing") == "a.zip"
}
