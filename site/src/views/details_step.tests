import test_tabs { css, open_tab }
import ./helpers { go_to, offered }

with test_tabs

test "the page takes its name, address and language" {
  tab = open_tab("/")
  go_to(tab, "Details")
  tab.type("Program's name", "砚台")
  tab.type("Address of the listed folder", "/pub")
  tab.type("Page's language", "简体中文 (Chinese)")
  expect tab.texts(css(".dl-button span")) == ["下载 砚台 2.10.0", "安装程序 · 77 MB"]
  expect tab.attribute(css(".dl-button"), "href") == "/pub/2.10.0/inkstone-2.10.0-windows-x64.exe"
}

test "the default can be held back, until that release leaves the listing" {
  tab = open_tab("/")
  go_to(tab, "Details")
  expect tab.count(css("option[value='2.8.0']")) == 1 and tab.count(css("option[value*=beta]")) == 0
  tab.type("Default release", "Hold at 2.9.0")
  expect offered(tab) == ["inkstone-2.9.0-windows-x64.exe"] and tab.is_visible("Newer releases")

  go_to(tab, "Listing")
  tab.type("Directory listing", "inkstone-3.0-win-x64.exe")
  expect offered(tab) == ["inkstone-3.0-win-x64.exe"]
}

test "a hold outlasts a new file that spells its release another way" {
  tab = open_tab("/")
  go_to(tab, "Details")
  tab.type("Default release", "Hold at 2.9.0")
  go_to(tab, "Listing")
  tab.type(
    "Directory listing",
    "inkstone-2.9-mac-x64.dmg inkstone-2.9.0-win-x64.exe inkstone-3.0-win-x64.exe",
  )
  expect offered(tab) == ["inkstone-2.9.0-win-x64.exe"]
  go_to(tab, "Details")
  expect tab.texts(css("[aria-label='Default release'] option"))
    == ["The newest stable one", "Follow a series", "Hold at 3.0", "Hold at 2.9.0"]
}

test "each line of the masthead has its own field, and the page takes its color" {
  tab = open_tab("/")
  go_to(tab, "Details")
  tab.type("One line about it", "For notes")
  tab.type("Mirror's name", "Our mirror")
  tab.click("plum")
  expect tab.texts(css(".dl-plum .dl-masthead > *")) == ["Our mirror", "Inkstone", "For notes"]
}
