// Following a series, from the author's side.
import test_tabs { BrowserTab, css, open_tab }
import ../rules/helpers as rule_helpers { listing_of }
import ./helpers { export_warnings, follow, go_to, offered, open_project, paste, start_with }

with test_tabs

const node_releases = "20.18.0 22.9.0 22.11.0 23.1.0"

fn note(tab: BrowserTab) -> Text {
  go_to(tab, "Details")
  tab.texts(css("#series-note")).join("")
}

test "the default is the latest release of the series, in this listing and the next" {
  tab = start_with(listing_of(node_releases))
  follow(tab, "22")
  expect note(tab) == "The default follows series “22”, which gives 22.11.0."
  expect offered(tab) == ["app-22.11.0-windows-x64.exe"] and tab.count(css(".dl-note")) == 0
  expect tab.texts(css(".dl-heading, .dl-label"))
    == ["All files for 22.11.0", "Newer releases", "23.1.0", "Older releases", "22.9.0", "20.18.0"]

  paste(tab, listing_of("{node_releases} 22.12.0 23.2.0"))
  expect note(tab) == "The default follows series “22”, which gives 22.12.0."
  expect offered(tab) == ["app-22.12.0-windows-x64.exe"]
}

test "Details says why a series gives no default, and keeps its text for the next listing" {
  tab = start_with(listing_of(node_releases))
  for (series, trouble) in [
    ("lts", "Series “lts” isn't numbers with dots between them"),
    ("22.", "Series “22.” isn't numbers with dots between them"),
    ("", "The series is blank"),
    ("21", "Series “21” has no stable release"),
  ] {
    follow(tab, series)
    expect note(tab) == "{trouble}, so the default is the newest stable release, 23.1.0."
    expect offered(tab) == ["app-23.1.0-windows-x64.exe"]
  }

  paste(tab, "")
  expect note(tab) == "Series “21” has no stable release, and there's no default."
  paste(tab, listing_of("{node_releases} 21.7.3"))
  go_to(tab, "Details")
  expect tab.value("Series") == "21" and offered(tab) == ["app-21.7.3-windows-x64.exe"]
}

test "the export names the series and its release, and a setup step follows it" {
  tab = start_with(listing_of(node_releases))
  follow(tab, "22")
  go_to(tab, "Blocks")
  tab.click("Add Setup")
  tab.type("One step on each line", "Install \{release}")
  tab.click("Export")
  expect tab.texts(css("dialog .success + span"))[..2]
    == ["The default release is 22.11.0.", "The default follows series “22”, which gives 22.11.0."]
  tab.click("Cancel")

  paste(tab, listing_of("{node_releases} 22.12.0 23.2.0"))
  expect tab.texts(css(".dl-steps li")) == ["Install 22.12.0"]
  expect export_warnings(tab) == [] and tab.downloads()[0].text().contains("Install 22.12.0")
}

test "the export warns while the series gives no default, and still works" {
  set_time_limit(2m)
  tab = start_with(listing_of(node_releases))
  for at, series in ["lts", "22.", "", "21"] {
    follow(tab, series)
    expect export_warnings(tab) == [note(tab)]
    expect tab.downloads()[at].text().contains("Download 23.1.0")
  }

  paste(tab, listing_of("{node_releases} 21.7.3"))
  expect export_warnings(tab) == [] and tab.downloads()[4].text().contains("Download 21.7.3")
}

test "the export's warning leads to the series" {
  tab = start_with("app_3.5-1_amd64.deb app_3.5-2_amd64.deb app_3.6-1_amd64.deb")
  follow(tab, "3.5.1")
  go_to(tab, "Listing")
  tab.click("Export")
  expect tab.texts(css("dialog .warning + span"))
    == ["Series “3.5.1” has no stable release, so the default is the newest stable release, 3.6."]
  tab.click("Edit the series")
  expect tab.is_focused("Series")
}

test "a long text is wrapped on a phone" {
  tab = open_tab("/")
  tab.resize(390, 800)
  follow(tab, "9".repeat(80))
  expect not tab.overflows_horizontally(css("[role=tabpanel]:has(#series)"))
}

test "a hold and a series each drop the other, and Undo brings it back" {
  tab = start_with(listing_of("3 3.1 4"))
  follow(tab, "3")
  expect offered(tab) == ["app-3.1-windows-x64.exe"]
  tab.type("Series", "3.0")
  expect offered(tab) == ["app-3-windows-x64.exe"]
  tab.type("Default release", "Hold at 3")
  expect offered(tab) == ["app-3-windows-x64.exe"] and not tab.is_visible("Series")
  tab.click("Undo")
  expect tab.value("Default release") == "series" and tab.value("Series") == "3.0"

  tab.click("Redo")
  tab.type("Default release", "Follow a series")
  expect tab.value("Series") == "" and offered(tab) == ["app-4-windows-x64.exe"]
  tab.type("Series", "3")
  tab.type("Default release", "The newest stable one")
  expect offered(tab) == ["app-4-windows-x64.exe"] and not tab.is_visible("Series")
}

test "a series is kept over a reload, is saved, and counts as work" {
  tab = open_tab("/")
  tab.click("Start my own")
  follow(tab, "22")
  tab.reload()
  go_to(tab, "Details")
  expect tab.value("Series") == "22"
  tab.click("Save")
  tab.click("New")
  tab.click("Blank page")
  expect tab.is_visible("Replace this project?")

  other = open_tab("/", browser: "laptop")
  open_project(other, tab.downloads()[0].text())
  other.type("Directory listing", listing_of(node_releases))
  other.click("Suggest patterns")
  go_to(other, "Details")
  expect other.value("Series") == "22" and offered(other) == ["app-22.11.0-windows-x64.exe"]
}
