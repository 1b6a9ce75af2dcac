// How the words for systems and processors are found in a name, from pasting to the page.
import test_tabs { css }
import ./helpers { card_of, counts, go_to, linux, start_with }

with test_tabs

test "Android's build for 32-bit ARM isn't on Linux's card" {
  tab = start_with("""
    app-1.0-armv7-linux-androideabi.tar.gz
    app-1.0-armv7-unknown-linux-gnueabihf.tar.gz
    """)
  expect card_of(tab, "Linux · ARM 32-bit") == ["app-1.0-armv7-unknown-linux-gnueabihf.tar.gz"]
  expect counts(tab) == ["2", "1", "1"]
}

test "a processor stays whole before a dot and a digit" {
  (arm, intel) = ("VSCodium.arm64.1.95.3.24321.dmg", "VSCodium.x64.1.95.3.24321.dmg")
  tab = start_with("{arm}\n{intel}")
  go_to(tab, "Names")
  expect tab.texts(css("#pattern-1 .marked button")) == ["arm64", "1.95.3.24321"]
  expect tab.is_visible("All files for 1.95.3.24321")
  expect card_of(tab, "macOS · Apple silicon") == [arm] and card_of(tab, "macOS · Intel") == [intel]
}

test "a release that starts with 64 isn't a processor" {
  tab = start_with("firefox-64.0-linux-x86_64.tar.gz")
  expect card_of(tab, linux) == ["firefox-64.0-linux-x86_64.tar.gz"]
  expect tab.texts(css(".dl-action")) == ["Download 64.0"]
}
