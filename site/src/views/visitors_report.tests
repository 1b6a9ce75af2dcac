import test_tabs { css, open_tab }
import ./helpers { add_choice, go_to, offered, start_with }

with test_tabs

test "every visitor's file is listed, and is the one that their preview offers" {
  tab = open_tab("/")
  go_to(tab, "Every visitor")
  files = tab.texts(css("td code")).filter(name => name != "")
  expect files.map(name => name.trim_prefix("inkstone").text()) == [
    "-2.10.0-windows-x64.exe", "-2.10.0-windows-arm64.exe", "-2.9.0-windows-x86.exe",
    "-2.10.0-macos-arm64.dmg", "-2.10.0-macos-x64.dmg", "-2.10.0-linux-x86_64.AppImage",
    "-2.10.0-linux-aarch64.AppImage", "_2.10.0_loong64.deb", "-2.10.0-android-universal.apk",
    "-2.10.0-android-universal.apk", "-2.10.0-android-universal.apk",
  ]
  expect tab.texts(css("td .status"))[1..4] == ["Default release", "Older release", "A question"]
  for (color, verdict) in [
    ("success", "Default release"), ("warning", "Older release"), ("primary", "A question"),
    ("muted", "No button"),
  ] {
    expect Set.of(tab.texts(css("td .status.{color}"))).keys() == [verdict]
  }

  tab.click("Linux · ARM 64-bit")
  expect offered(tab) == [files[6]]
}

test "each button's file is shown with the first of its visitor's Prefers that it matches" {
  tab = start_with("app-1.0-windows-x64.zip app-1.0-macos-x64.dmg app-1.0-linux-x64.zip")
  add_choice(tab, "Tables only", "dmg", audience: "Linux")
  add_choice(tab, "Prefer", "msi")
  add_choice(tab, "Prefer", "x64", audience: "Linux")
  add_choice(tab, "Prefer", " zip ")
  go_to(tab, "Every visitor")
  expect tab.texts(css("td code, td small")).filter(text => text != "") == [
    "app-1.0-windows-x64.zip", "Prefer “zip”",
    "app-1.0-macos-x64.dmg",
    "app-1.0-linux-x64.zip", "Prefer “x64” for Linux",
  ]
}
