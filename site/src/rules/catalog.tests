import ./helpers { catalog_of, listing_of }

const files = """
  app-1.9-win-x64.exe app-2.0-rc1-win-x64.exe app-1.10-win-x64.exe app-1.10-beta-win-x64.exe
  app-1.2-win-x64.exe app-v1.10.0-mac-x64.dmg nightly/app-3.0-win-x64.exe
  """

fn labels(groups: [Group]) -> List<Text> { groups.map(group => group.release.label) }

test "the newest stable release is the default" {
  catalog = catalog_of(files)
  expect labels(catalog.newer()) == ["3.0 nightly", "2.0-rc1"]
  expect catalog.default()?.release.label == "1.10" and catalog.default()?.downloads.size == 2
  expect labels(catalog.older()) == ["1.10-beta", "1.9", "1.2"]
}

test "the default can be held at a stable release, and at no other" {
  expect catalog_of(files, rule: :hold("1.9")).default()?.release.label == "1.9"
  expect catalog_of(files, rule: :hold(each("2.0-rc1", "0.1"))).default()?.release.label == "1.10"
}

test "a hold finds its release by any file's spelling" {
  expect catalog_of("app-2.0-win-x64.exe {files}", rule: :hold(each("1.10", "1.10.0")))
      .default()?.release.label
    == "1.10"
}

test "with only test releases there's no default" {
  catalog = catalog_of("app-1.0a1-win-x64.exe app-1.0b1-win-x64.exe")
  expect catalog.default() is none and labels(catalog.newer()) == ["1.0b1", "1.0a1"]
  expect catalog.older().is_empty() and catalog_of("").groups.is_empty()
}

fn default_following(series: Str, releases: Str) -> Text? {
  catalog_of(listing_of(releases), rule: :series(series)).default()?.release.label
}

test "a series gives its latest release, by the value of the numbers" {
  (series, releases, latest) = each(
    ("3.1", "3.1.4 3.12 3.12.7 3.120.0 4.0.0", "3.1.4"),
    (" v3.12 ", "3.1.4 3.12 3.12.7 3.120.0 4.0.0", "3.12.7"),
    ("3", "3.1.4 3.12 3.12.7 3.120.0 4.0.0", "3.120.0"),
    ("22.04", "22.04.5 22.10 24.04.1", "22.04.5"),
    ("22.4", "22.04.5 22.10 24.04.1", "22.04.5"),
    ("22", "22.04.5 22.10 24.04.1", "22.10"),
    ("3", "3 3.1 4", "3.1"),
    ("3.0", "3 3.1 4", "3"),
  )
  expect default_following(series, releases) == latest
}

test "a series never gives a test release" {
  releases = "22.11.0 22.12.0-rc1 23.1.0 24.0.0-rc1"
  expect default_following("22", releases) == "22.11.0"
  expect default_following(each("22.12", "24"), releases) == "23.1.0"
  expect default_following("24", "24.0.0-rc1") is none and default_following("24", "") is none
}

test "a series that gives no default leaves the newest stable release" {
  expect default_following(each("21", "lts", "22.", ""), "20.18.0 22.9.0 22.11.0 23.1.0")
    == "23.1.0"
}
