import test_tabs { BrowserTab, css, open_tab }

pub fn open_with(listing: Str) -> BrowserTab {
  tab = open_tab("/")
  tab.type("Directory listing", listing)
  tab
}

pub fn go_to(tab: BrowserTab, label: Str) { tab.click(css("[role=tab] span", text: label)) }

pub fn switch_to(tab: BrowserTab, label: Str) { tab.click(css(".switch button", text: label)) }

// The files on the visitor's card, with the button's first.
pub fn offered(tab: BrowserTab) -> List<Text> { tab.texts(css(".dl-card .dl-name")) }
