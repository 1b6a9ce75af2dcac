import json
import test_tabs { css, open_tab }
import ../rules/helpers as rule_helpers { suggested_for }
import ../rules/project { Project }
import ./helpers { go_to, offered, start_with, switch_to }

with test_tabs

test "a package is shown with the rest of its release" {
  listing = """
    3.5/pandoc-3.5-1-amd64.deb
    3.5/pandoc-3.5-windows-x86_64.msi
    3.5/pandoc-3.5-arm64-macOS.pkg
    3.4/pandoc-3.4-1-amd64.deb
    3.4/pandoc-3.4-windows-x86_64.msi
    """
  tab = start_with(listing)
  expect tab.texts(css(".dl-heading")) == ["All files for 3.5", "Older releases"]
  expect tab.count(css(".dl-block > .dl-table .dl-row")) == 3
  expect tab.texts(css(".dl-label, .dl-count")) == ["3.4", "2 files"]
  for (system, file) in [
    ("Windows", "pandoc-3.5-windows-x86_64.msi"),
    ("macOS", "pandoc-3.5-arm64-macOS.pkg"),
    ("Linux", "pandoc-3.5-1-amd64.deb"),
  ] {
    switch_to(tab, system)
    if system == "Linux" { switch_to(tab, "Intel / AMD 64-bit") }
    expect offered(tab) == [file] and tab.texts(css(".dl-action")) == ["Download 3.5"]
    expect tab.count(css(".dl-note")) == 0
  }
}

test "a project that was saved with a hold at a revision opens held at its release" {
  listing = "app_2.0-9_amd64.deb app_2.0-10_amd64.deb app_1.9-11_amd64.deb app-2.0-windows-x64.exe"
  tab = open_tab("/")
  tab.store(:local, "project", json.encode(Project { ..suggested_for(listing), held_at: "1.9-11" }))
  tab.reload()
  expect tab.is_visible("All files for 1.9")
  go_to(tab, "Details")
  expect tab.value("Default release") == "1.9"
  expect tab.texts(css("[aria-label='Default release'] option"))
    == ["The newest stable one", "Follow a series", "Hold at 2.0", "Hold at 1.9"]
}
