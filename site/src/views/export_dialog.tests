import test_tabs { css, open_tab }
import ./helpers { go_to, open_with, start_with }

with test_tabs

test "the export says what's unplaced, and downloads the page" {
  tab = open_tab("/")
  tab.click("Export")
  expect tab.texts(css("dialog li span")) == [
    "The default release is 2.10.0.",
    "The page links to 40 of 42 listed files, with 2 unplaced.",
    "Links start from https://mirrors.qinghe.example/inkstone/, on the samples' made-up mirror.",
  ]
  tab.click("Download index.html")
  expect tab.downloads().map(file => file.name) == ["index.html"]
  expect tab.downloads()[0].text().contains("<title>Inkstone</title>")
}

test "a mistyped address stops the export" {
  tab = open_tab("/")
  go_to(tab, "Details")
  tab.type("Address of the listed folder", "mirrors.example/app")
  go_to(tab, "Listing")
  tab.click("Export")
  expect tab.is_disabled("Download index.html")
  expect tab.count(css(".sample-link")) == 0
  tab.click("Mend it")
  expect tab.is_focused("Address of the listed folder")
  tab.type("Address of the listed folder", "https://mirrors.example/app")
  tab.click("Export")
  expect tab.is_visible("Links start from https://mirrors.example/app/")
}

test "the export shows a download's whole link" {
  address = each("https://mirror.example/app/", "")
  tab = start_with("/srv/app\n/srv/app/SHA256SUMS\n/srv/app/app-1.0-win-x64.exe", address: address)
  tab.click("Export")
  expect tab.texts(css(".sample-link code")) == ["{address}app-1.0-win-x64.exe"]
}

test "the export warns when every release is a test" {
  tab = open_with("inkstone-1.0-beta-win-x64.exe")
  tab.click("Export")
  expect tab.is_visible("There's no stable release, so no button offers a file.")
}

test "the export leads to the unplaced files" {
  tab = open_tab("/")
  tab.click("Export")
  tab.click("See which")
  expect tab.texts(css(".two-lines code"))[..2]
    == ["2.10.0/inkstone_2.10.0_sw_64.deb", "README.txt"]
}

const rooted_html = `<a href="/pub/app/app-1.10-windows-x64.exe">app-1.10-windows-x64.exe</a>`

test "the export doesn't say that links start from the address when pasted HTML leads elsewhere" {
  tab = start_with(rooted_html)
  link = "https://mirror.example/pub/app/app-1.10-windows-x64.exe"
  expect tab.attribute(css(".dl-button"), "href") == link
  tab.click("Export")
  expect not tab.screen().contains("Links start from")
  expect tab.texts(css(".sample-link code")) == [link]
}

test "what the export says of the links is true of the page, for every mix of their kinds" {
  set_time_limit(5m)
  address = each("https://mirror.example/app/", "{samples.mirror_address}/app/")
  tab = start_with(rooted_html, address: address)
  go_to(tab, "Listing")
  starts: List<Text> = ["", "/app/", "/pub/", "https://other.example/"]
  for first in starts {
    for second in starts {
      listing = """
        <a href="/help">Help</a>
        <a href="{first}app-1.0-windows-x64.exe">Windows</a>
        <a href="{second}app-1.0-macos-x64.dmg">Mac</a>
        """
      tab.type("Directory listing", listing)
      links =
        ["exe", "dmg"].filter_map(ending => tab.attribute(css("td a[href$={ending}]"), "href"))
      strays = links.filter(link => not link.starts_with(address))

      tab.click("Export")
      expect tab.screen().contains("Links start from {address}") == strays.is_empty()
      expect tab.screen().contains("made-up mirror") == address.starts_with(samples.mirror_address)
      expect tab.texts(css(".sample-link code")) == (strays + links)[..1]
      tab.click("Cancel")
    }
  }
}
