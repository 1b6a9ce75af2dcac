import test_tabs { BrowserTab, css, open_tab }
import ./helpers { go_to, offered, open_with, start_with, switch_to }

with test_tabs

test "each word is listed with its count of files" {
  tab = open_with(
    "inkstone-1.0-WIN-x64.exe inkstone-1.1-win-x64.exe 2rc1/inkstone-2rc1-mac-x64.dmg"
  )
  go_to(tab, "Words")
  expect tab.texts(css(".steps li code")) == ["win", "mac", "x64", "rc"]
  expect tab.texts(css(".steps li small")) == ["2 files", "1 file", "3 files", "1 file"]
  expect tab.is_visible("Always a test release")
}

test "answering for a strange word places its file" {
  tab = open_tab("/")
  expect tab.texts(css(".steps .badge")) == ["1"]
  go_to(tab, "Words")
  tab.type("Processor for sw_64", "Another processor")
  expect tab.count(css(".steps .badge")) == 0 and tab.texts(css(".dl-processor")).has("sw_64")
  tab.type("Processor for sw_64", "Choose…")
  expect not tab.texts(css(".dl-processor")).has("sw_64")
}

test "a strange system is offered once it's been named" {
  tab = open_with("inkstone-1.0-kylin-x64.deb")
  switch_to(tab, "Linux")
  expect offered(tab) == []
  go_to(tab, "Words")
  tab.type("System for kylin", "Linux")
  expect offered(tab) == ["inkstone-1.0-kylin-x64.deb"]
}

test "a strange letter after the release is a test until it's switched off" {
  tab = open_with("inkstone-1.1-win-x64.exe inkstone-1.1w-win-x64.exe")
  expect offered(tab) == ["inkstone-1.1-win-x64.exe"]
  go_to(tab, "Words")
  tab.click("w means a test release")
  expect offered(tab) == ["inkstone-1.1w-win-x64.exe"]
}

fn switch_off(word: Str, listing: Str) -> BrowserTab {
  tab = start_with(listing)
  go_to(tab, "Words")
  tab.click("{word} means a test release")
  expect not tab.is_checked("{word} means a test release")
  tab
}

test "switching off a word in the product's name leaves its test build a test" {
  tab = switch_off("dev", "Dev-Cpp-6.3-windows-x64.exe\nDev-Cpp-7.0-dev-windows-x64.exe")
  expect tab.texts(css(".reach")) == [
    "Inside the Release mark, “dev” always means a test. This switch covers only the rest of the path.",
  ]
  for _ in 0..2 {
    expect offered(tab) == ["Dev-Cpp-6.3-windows-x64.exe"] and tab.is_visible("All files for 6.3")
    expect tab.texts(css(".dl-label")) == ["7.0-dev"] and tab.count(css(".dl-badge")) == 1
    tab.reload()
  }
}

test "a word that counts only beside a number can be switched off inside the mark" {
  tab = switch_off("a", "app-1.1.1-windows-x64.exe\napp-1.1.1a-windows-x64.exe")
  expect tab.is_visible("All files for 1.1.1a") and tab.count(css(".reach")) == 0
}

test "a weekly build is a test until that's switched off" {
  tab = start_with("stable/app-1.9-windows-x64.exe\nweekly/app-2.0-windows-x64.exe")
  expect tab.is_visible("All files for 1.9")
  go_to(tab, "Words")
  tab.click("weekly means a test release")
  expect tab.is_visible("All files for 2.0")
}
