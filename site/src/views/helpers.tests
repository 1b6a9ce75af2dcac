import test_tabs { BrowserTab, css, open_tab }

// Two of the visitors, as Every visitor names them.
pub const windows = "Windows · Intel / AMD 64-bit"
pub const linux = "Linux · Intel / AMD 64-bit"

pub fn open_with(listing: Str) -> BrowserTab {
  tab = open_tab("/")
  tab.type("Directory listing", listing)
  tab
}

// Starts blank, and takes the suggested patterns.
pub fn start_with(listing: Str, address: Str = "https://mirror.example/app/") -> BrowserTab {
  tab = open_tab("/")
  tab.click("Start my own")
  tab.type("Directory listing", listing)
  tab.click("Suggest patterns")
  go_to(tab, "Details")
  tab.type("Address of the listed folder", address)
  tab
}

pub fn open_project(tab: BrowserTab, contents: Str) {
  tab.add_file("project.json", "application/json", contents.bytes)
  tab.type(css("header input[type=file]"), "project.json")
}

pub fn go_to(tab: BrowserTab, label: Str) { tab.click(css("[role=tab] span", text: label)) }

pub fn switch_to(tab: BrowserTab, label: Str) { tab.click(css(".switch button", text: label)) }

// The files on the visitor's card, with the button's first.
pub fn offered(tab: BrowserTab) -> List<Text> { tab.texts(css(".dl-card .dl-name")) }

// Adds it below the others, from the Blocks step.
pub fn add_choice(tab: BrowserTab, effect: Str, text: Str, audience: Str? = none) {
  go_to(tab, "Blocks")
  tab.click("Add {effect}")
  number = tab.count(css(".choices > li"))
  tab.type("Text of choice {number}", text)
  if audience is some(system) { tab.type("Visitors of choice {number}", system) }
}

pub fn follow(tab: BrowserTab, series: Str) {
  go_to(tab, "Details")
  tab.type("Default release", "Follow a series")
  tab.type("Series", series)
}

// Exports the page, and returns the warnings that came before.
pub fn export_warnings(tab: BrowserTab) -> List<Text> {
  tab.click("Export")
  warnings = tab.texts(css("dialog .warning + span"))
  tab.click("Download index.html")
  warnings
}

// The files on this visitor's card, with the button's first.
pub fn card_of(tab: BrowserTab, visitor: Str) -> List<Text> {
  go_to(tab, "Every visitor")
  tab.click(visitor)
  offered(tab)
}

// How many files are listed, on the page and unplaced.
pub fn counts(tab: BrowserTab) -> List<Text> {
  go_to(tab, "Files")
  tab.texts(css(".stats dd"))
}

pub fn paste(tab: BrowserTab, listing: Str) {
  go_to(tab, "Listing")
  tab.type("Directory listing", listing)
}
