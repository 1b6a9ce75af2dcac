import test_tabs { BrowserTab, css, open_tab }
import ./helpers {
  add_choice, export_warnings, go_to, offered, open_project, open_with, start_with,
}

with test_tabs

test "the export says what's unplaced, and downloads the page" {
  tab = open_tab("/")
  tab.click("Export")
  expect tab.texts(css("dialog li span")) == [
    "The default release is 2.10.0.",
    "The page links to 40 of 42 listed files, with 2 unplaced.",
    "Links start from https://mirrors.qinghe.example/inkstone/, on the samples' made-up mirror.",
  ]
  tab.click("Download index.html")
  expect tab.downloads().map(file => file.name) == ["index.html"]
  expect tab.downloads()[0].text().contains("<title>Inkstone</title>")
}

test "a mistyped address stops the export" {
  tab = open_tab("/")
  go_to(tab, "Details")
  tab.type("Address of the listed folder", "mirrors.example/app")
  go_to(tab, "Listing")
  tab.click("Export")
  expect tab.is_disabled("Download index.html")
  expect tab.count(css(".sample-link")) == 0
  tab.click("Mend it")
  expect tab.is_focused("Address of the listed folder")
  tab.type("Address of the listed folder", "https://mirrors.example/app")
  tab.click("Export")
  expect tab.is_visible("Links start from https://mirrors.example/app/")
}

test "the export shows a download's whole link" {
  address = each("https://mirror.example/app/", "")
  tab = start_with("/srv/app\n/srv/app/SHA256SUMS\n/srv/app/app-1.0-win-x64.exe", address: address)
  tab.click("Export")
  expect tab.texts(css(".sample-link code")) == ["{address}app-1.0-win-x64.exe"]
}

test "the export warns when every release is a test" {
  tab = open_with("inkstone-1.0-beta-win-x64.exe")
  tab.click("Export")
  expect tab.is_visible("There's no stable release, so no button offers a file.")
}

test "the export leads to the unplaced files" {
  tab = open_tab("/")
  tab.click("Export")
  tab.click("See which")
  expect tab.texts(css(".two-lines code"))[..2]
    == ["2.10.0/inkstone_2.10.0_sw_64.deb", "README.txt"]
}

const rooted_html = `<a href="/pub/app/app-1.10-windows-x64.exe">app-1.10-windows-x64.exe</a>`

test "the export doesn't say that links start from the address when pasted HTML leads elsewhere" {
  tab = start_with(rooted_html)
  link = "https://mirror.example/pub/app/app-1.10-windows-x64.exe"
  expect tab.attribute(css(".dl-button"), "href") == link
  tab.click("Export")
  expect not tab.screen().contains("Links start from")
  expect tab.texts(css(".sample-link code")) == [link]
}

test "what the export says of the links is true of the page, for every mix of their kinds" {
  set_time_limit(5m)
  address = each("https://mirror.example/app/", "{samples.mirror_address}/app/")
  tab = start_with(rooted_html, address: address)
  go_to(tab, "Listing")
  starts: List<Text> = ["", "/app/", "/pub/", "https://other.example/"]
  for first in starts {
    for second in starts {
      listing = """
        <a href="/help">Help</a>
        <a href="{first}app-1.0-windows-x64.exe">Windows</a>
        <a href="{second}app-1.0-macos-x64.dmg">Mac</a>
        """
      tab.type("Directory listing", listing)
      links =
        ["exe", "dmg"].filter_map(ending => tab.attribute(css("td a[href$={ending}]"), "href"))
      strays = links.filter(link => not link.starts_with(address))

      tab.click("Export")
      expect tab.screen().contains("Links start from {address}") == strays.is_empty()
      expect tab.screen().contains("made-up mirror") == address.starts_with(samples.mirror_address)
      expect tab.texts(css(".sample-link code")) == (strays + links)[..1]
      tab.click("Cancel")
    }
  }
}

fn miniconda(python: Str, release: Str) -> Text {
  "Miniconda3-{python}_{release}-Windows-x86_64.exe"
}

test "a Prefer holds for later listings, and the export warns whenever it's idle" {
  set_time_limit(2m)
  var listing = [miniconda("py39", "24.9.2-0"), miniconda("py312", "24.9.2-0")].join("\n")
  tab = start_with(listing)
  add_choice(tab, "Prefer", "py31")
  expect tab.is_visible("Matches 0 files") and offered(tab)[0] == miniconda("py39", "24.9.2-0")
  expect export_warnings(tab) == ["Prefer “py31” matches no file on any card that it's for."]
  expect tab.downloads().map(file => file.name) == ["index.html"]

  tab.type("Text of choice 1", "py312")
  expect tab.is_visible("Matches 1 file") and offered(tab)[0] == miniconda("py312", "24.9.2-0")
  go_to(tab, "Every visitor")
  expect tab.texts(css("td small")) == ["Prefer “py312”"] and export_warnings(tab) == []

  tab.click("Save")
  later = open_tab("/", browser: "laptop")
  open_project(later, tab.downloads()[2].text())
  listing.add("\n{miniconda("py39", "25.1.1-0")}\n{miniconda("py312", "25.1.1-0")}")
  later.type("Directory listing", listing)
  expect offered(later)[0] == miniconda("py312", "25.1.1-0")
  later.type("Directory listing", "{listing}\n{miniconda("py39", "25.3.1-0")}")
  expect offered(later) == [miniconda("py39", "25.3.1-0")]
  expect export_warnings(later) == ["Prefer “py312” matches no file on any card that it's for."]
}

test "the export's warning leads to its choice" {
  tab = open_tab("/")
  add_choice(tab, "Prefer", "msi")
  go_to(tab, "Listing")
  tab.click("Export")
  tab.click("Edit Prefer “msi”")
  expect tab.is_focused("Text of choice 1")
}
