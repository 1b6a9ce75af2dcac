// What a name's ending makes of its file, from pasting to the page.
import test_tabs { css }
import ./helpers { card_of, linux, start_with, windows }

with test_tabs

const firefox: List<Text> = ["firefox-131.0-linux-x86_64.tar.bz2", "firefox-131.0-linux-x86_64.deb"]

test "a .tar.bz2 is an archive, or source code if it names no machine" {
  tab = start_with("{firefox.join("\n")}\nfirefox-131.0.tar.bz2")
  expect card_of(tab, linux) == firefox
  expect tab.texts(css(".dl-facts")) == ["Archive to unpack"]
  expect tab.texts(css(".dl-row .dl-system")) == ["Linux", "Linux", "Source code"]
}

test "a .sha384 is a checksum, and other endings with digits stay in the tables" {
  tab = start_with("""
    app-1.0-windows-x64.zip
    app-1.0-windows-x64.zip.sha384
    app-1.0-windows-x64.zip.001
    app-1.0-linux-x64.qcow2
    app-linux-arm64-1.0
    """)
  expect card_of(tab, windows) == ["app-1.0-windows-x64.zip"]
  expect tab.texts(css(".dl-card .dl-check")) == ["SHA-384"]
  expect card_of(tab, linux) == []
  expect card_of(tab, "Linux · ARM 64-bit") == ["app-linux-arm64-1.0"]
  expect tab.texts(css(".dl-action, .dl-facts")) == ["Download 1.0", "Program"]
  expect tab.texts(css(".dl-row .dl-name")) == [
    "app-1.0-windows-x64.zip", "app-1.0-windows-x64.zip.001", "app-1.0-linux-x64.qcow2",
    "app-linux-arm64-1.0",
  ]
}
