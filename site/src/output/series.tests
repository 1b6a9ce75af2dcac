// What following a series does to the finished page.
import ../rules/helpers as rule_helpers { suggested_for }
import ./helpers { on_card, shown }

test "a machine that a series has no file for gets an older release, and never a newer one" {
  project = suggested_for(
    "app-23.1.0-windows-arm64.exe app-22.11.0-windows-x64.exe app-20.18.0-windows-x86.exe",
    series: "22",
  )
  expect on_card(project, :windows_x64) == ["app-22.11.0-windows-x64.exe"]
  expect on_card(project, :windows_x86) == ["app-20.18.0-windows-x86.exe"]
  expect shown(project, "dl-note", :windows_x86) == [
    "22.11.0 has no build for this machine. 20.18.0 is the latest stable release before it that has one.",
  ]
  expect on_card(project, :windows_arm64) == []
}

test "a package's revision is no part of its series, and the button takes the higher one" {
  listing = "app_3.5-1_amd64.deb app_3.5-2_amd64.deb app_3.6-1_amd64.deb"
  expect shown(suggested_for(listing, series: "3.5"), "dl-action", :linux_x64) == ["Download 3.5"]
  expect on_card(suggested_for(listing, series: "3.5"), :linux_x64)[0] == "app_3.5-2_amd64.deb"
  expect on_card(suggested_for(listing, series: "3.5.1"), :linux_x64) == ["app_3.6-1_amd64.deb"]
}
