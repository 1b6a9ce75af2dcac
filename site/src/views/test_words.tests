// Which words make a release a test, from pasting to the page.
import test_tabs { css }
import ./helpers { card_of, export_warnings, follow, go_to, linux, start_with, windows }

with test_tabs

const python = """
  3.13.0/python-3.13.0-amd64.exe
  3.14.0/python-3.14.0a1-amd64.exe
  3.14.0/amd64a1/core.msi
  3.14.0/win32b2/core.msi
  """

test "a folder such as amd64a1 holds a test, until that letter is switched off" {
  tab = start_with(python)
  expect tab.is_visible("All files for 3.13.0")
  go_to(tab, "Every visitor")
  expect tab.texts(css("td code")).filter(name => name != "") == ["python-3.13.0-amd64.exe"]
  expect card_of(tab, windows) == ["python-3.13.0-amd64.exe"]

  go_to(tab, "Words")
  tab.click("b means a test release")
  expect card_of(tab, "Windows · Intel / AMD 32-bit") == ["core.msi"]
}

test "a series that has only such folders gives no default" {
  tab = start_with(python)
  follow(tab, "3.14")
  expect tab.is_visible("All files for 3.13.0")
  expect export_warnings(tab).count(warning => warning.contains("3.14")) == 1
}

test "the letters of a processor's name or of a commit's don't make a test" {
  tab = start_with("app-1.0-android-arm64-v8a.apk\napp-1.0-linux-x64-3f64a1c.tar.gz")
  expect card_of(tab, "Android · ARM 64-bit") == ["app-1.0-android-arm64-v8a.apk"]
  expect card_of(tab, linux) == ["app-1.0-linux-x64-3f64a1c.tar.gz"]
}

test "64a1 is a test as a whole word, but linux64b1 isn't" {
  tab = start_with("""
    2.0/app-2.0-windows-x64.exe
    2.1/linux64b1/app-2.1-linux-x64.tar.gz
    2.2/64a1/app-2.2-windows-x64.exe
    """)
  expect tab.is_visible("All files for 2.1") and tab.texts(css(".dl-label")) == ["2.2 a", "2.0"]
  expect tab.count(css(".dl-badge")) == 1
  expect card_of(tab, linux) == ["app-2.1-linux-x64.tar.gz"]
  expect card_of(tab, windows) == ["app-2.0-windows-x64.exe"]
  expect tab.has_text(css(".dl-note"), "2.1 has no build for this machine.")
}
