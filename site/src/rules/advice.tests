import ./catalog { DefaultRule }
import ./helpers { catalog_of, prefer, tables_only }

const files = """
  app-3.0-beta-win-x64.exe app-3.0-beta-linux-riscv64.zip
  app-2.10-win-x64.zip app-2.10-win-x64.pdb app-2.10-win-x64.exe
  app-2.10-mac-arm64.dmg app-2.10-android-all.apk app-2.10-android-arm64.apk
  app-2.10-rc1-win-x86.exe
  app-2.9-win-x64.exe app-2.9-win-x86.exe app-2.9-mac-universal.dmg
  app-2.8-win-x86.exe
  """

fn offered(visitor: Machine, rule: DefaultRule = :newest) -> Text {
  :offer(offer) = advise(catalog_of(files, rule: rule), Choices {}, visitor) else return "nothing"
  paths = ([offer.best] + offer.others).map(file => file.path).join(" ")
  if offer.is_older { "older {paths}" } else { paths }
}

test "the easiest file comes first, and one that isn't a program is left out" {
  expect offered(:windows_x64) == "app-2.10-win-x64.exe app-2.10-win-x64.zip"
  expect offered(:android_arm64) == "app-2.10-android-arm64.apk app-2.10-android-all.apk"
}

test "a machine that was dropped gets its last stable release" {
  expect offered(:windows_x86) == "older app-2.9-win-x86.exe"
  expect offered(:macos_x64) == "older app-2.9-mac-universal.dmg"
}

test "a machine with only a test build, or none, is told so" {
  expect advise(
    catalog_of(files),
    Choices {},
    each(Machine.linux_riscv64, Machine.windows_arm64, Machine.ios, Machine.linux),
  ) == :no_build
}

test "a visitor whose machine is hidden is asked, unless a file suits them all" {
  expect advise(catalog_of(files), Choices {}, :macos) == :ask_processor(:macos)
  expect advise(catalog_of(files), Choices {}, :unknown) == :ask_system
  expect offered(:android) == "app-2.10-android-all.apk"
}

expect offered(:windows_x64, rule: :hold("2.9")) == "app-2.9-win-x64.exe"
expect advise(catalog_of("app-1.0-rc1-win-x64.exe"), Choices {}, :windows_x64) == :no_stable_release

test "a Prefer is idle unless a card that it's for has one of its files, on the button or below" {
  busy = [prefer("exe"), prefer("zip", audience: :windows), prefer("2.9-mac")]
  idle = [
    prefer(""),
    prefer("beta"),
    prefer("pdb"),
    prefer("2.8"),
    prefer("dmg", audience: :windows),
    prefer("all.apk"),
  ]
  list = busy[..] + idle + [tables_only("all.apk"), tables_only("nothing")]
  expect idle_prefers(catalog_of(files), Choices { list }) == idle
}
