import ./helpers { catalog_of }

const files = """
  app-1.9-win-x64.exe app-2.0-rc1-win-x64.exe app-1.10-win-x64.exe app-1.10-beta-win-x64.exe
  app-1.2-win-x64.exe app-v1.10.0-mac-x64.dmg nightly/app-3.0-win-x64.exe
  """

fn labels(groups: [Group]) -> List<Text> { groups.map(group => group.release.label) }

test "the newest stable release is the default" {
  catalog = catalog_of(files)
  expect labels(catalog.newer()) == ["3.0 nightly", "2.0-rc1"]
  expect catalog.default()?.release.label == "1.10" and catalog.default()?.downloads.size == 2
  expect labels(catalog.older()) == ["1.10-beta", "1.9", "1.2"]
}

test "the default can be held at a stable release, and at no other" {
  expect catalog_of(files, held_at: "1.9").default()?.release.label == "1.9"
  expect catalog_of(files, held_at: each("2.0-rc1", "0.1")).default()?.release.label == "1.10"
}

test "a hold finds its release by any file's spelling" {
  expect catalog_of("app-2.0-win-x64.exe {files}", held_at: each("1.10", "1.10.0"))
      .default()?.release.label
    == "1.10"
}

test "with only test releases there's no default" {
  catalog = catalog_of("app-1.0a1-win-x64.exe app-1.0b1-win-x64.exe")
  expect catalog.default() is none and labels(catalog.newer()) == ["1.0b1", "1.0a1"]
  expect catalog.older().is_empty() and catalog_of("").groups.is_empty()
}
