// What an Edition mark takes from other names, and what it leaves to the release.
import test_tabs { BrowserTab, css }
import ./helpers { card_of, go_to, linux, paste, start_with }

with test_tabs

// Clicks these pieces of the first pattern.
fn mark(tab: BrowserTab, pen: Str, pieces: [Str]) {
  go_to(tab, "Names")
  tab.click("{pen} pen")
  for piece in pieces { tab.click(css("#pattern-1 button", text: piece)) }
}

test "marking an edition leaves the release as it's marked" {
  tab = start_with(
    "eclipse-java-2024-12-R-win32-x86_64.zip\neclipse-java-2025-03-R-win32-x86_64.zip"
  )
  mark(tab, "Edition", ["java"])
  expect tab.texts(css(".dl-action, .dl-facts")) == ["Download 2025-03", "java · Archive to unpack"]
  expect tab.texts(css(".dl-label")) == ["2024-12"]
}

test "a package's revision doesn't become its release, once an edition is marked" {
  tab = start_with("mysql-server-8.4.3-1.x86_64.rpm\nmysql-server-8.0.40-2.x86_64.rpm")
  mark(tab, "Edition", ["server"])
  expect card_of(tab, linux) == ["mysql-server-8.4.3-1.x86_64.rpm"]
  expect tab.texts(css(".dl-action, .dl-label")) == ["Download 8.4.3", "8.0.40"]
}

test "an edition doesn't take the start of a release in a later listing" {
  tab = start_with("app-desktop-2.0-windows-x64.exe")
  mark(tab, "Edition", ["desktop"])
  paste(tab, "app-desktop-2.0-windows-x64.exe\napp-desktop-1.9-3-windows-x64.exe")
  expect tab.texts(css(".dl-action, .dl-label")) == ["Download 2.0", "1.9-3"]
}

test "an edition that was marked with a number takes one in other names" {
  tab = start_with("app-cuda-11.8-2.0-linux-x64.tar.gz\napp-cuda-12.1-1.9-linux-x64.tar.gz")
  mark(tab, "Edition", ["cuda", "11.8"])
  expect card_of(tab, linux) == ["app-cuda-11.8-2.0-linux-x64.tar.gz"]
  expect tab.texts(css(".dl-action, .dl-label")) == ["Download 2.0", "1.9"]
}
