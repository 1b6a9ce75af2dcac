import ./guess { guess_pattern }

// The release, the system and the processor that the example's pattern finds in the path.
fn found(example: Str, path: Str) -> Text {
  captures =
    Template(guess_pattern(1, example)).captures(Name(path), Glossary {}) else return "no match"
  Role.all.filter_map(role => captures.get(role)?.text()).join(" ")
}

test "a mark stretches and shrinks to fit" {
  example = "1.0/app-1.0-linux-x64.zip"
  expect found(example, "old/2.0/App-v2.0-rc.1-macOS-x86_64.dmg") == "v2.0-rc.1 macOS x86_64"
  expect found(example, "app-2.0-kylin-sw_64.deb") == "2.0 kylin sw_64"
  expect found("app_1.0_linux_x64.zip", "app_1.1_linux_x86_64.zip") == "1.1 linux x86_64"
  expect found("app-1.0-win64.exe", "app-1.1b32-linux32.sh") == "1.1b32 linux 32"
}

test "of two ways to fit, the one with known words wins" {
  expect found("app_1.0_linux_x64.zip", "app_1.1_open_kylin_x64.zip") == "1.1 open_kylin x64"
}

test "the unmarked text has to be the same" {
  path = each("other-1.0-linux-x64.zip", "app-1.0-linux-x64-debug.zip", "app-latest-linux-x64.zip")
  expect found("app-1.0-linux-x64.zip", path) == "no match"
}

test "a release doesn't swallow a machine" {
  path = each(
    "app-1.0-arm64.exe",
    "app-1.0-32.exe",
    "app-1.0x86.exe",
    "app-1.0arm.exe",
    "app-1.0-beta-32.exe",
  )
  expect found("app-1.0.exe", path) == "no match"
}

test "a pattern that lacks a mark keeps to its own ending and system" {
  expect found("app-1.0-mac.zip", "app-1.1-mac.zip") == "1.1 mac"
  expect found("app-1.0-mac.zip", "app-1.1-windows.zip") == "no match"
  expect found("app-1.0-x64.exe", "app-1.1-x64.zip") == "no match"
}

test "a product's name or a milestone that looks like a machine doesn't narrow a pattern" {
  expect found("winrar700.zip", "old/winrar701.zip") == "701"
  expect found("tomcat-10.1.exe", "11.0-M1/tomcat-11.0-M1.exe") == "11.0-M1"
  expect found("gcc-arm-9.3-win32.exe", "gcc-arm-10.3-win32.exe") == "10.3 win"
}

test "marks can be on folders" {
  expect found("128.0/win64/setup.exe", "pub/129.0/win32/setup.msi") == "129.0 win 32"
  expect found("128.0/win64/setup.exe", "setup.exe") == "no match"
}
