// The revision in a package's name, such as the 1 of app_2.0-1_amd64.deb.
import ./advice { advise }
import ./catalog { Catalog }
import ./choices { Choices }
import ./helpers { catalog_of, suggested_for, survey_of }
import ./machine { Machine }
import ./project { Project }

// Each release, with its count of files.
fn releases(catalog: Catalog) -> List<(Text, Int)> {
  catalog.groups.map(group => (group.release.label, group.downloads.size))
}

fn on_button(catalog: Catalog, visitor: Machine) -> Text? {
  if advise(catalog, Choices {}, visitor) is :offer(offer) { offer.best.path } else { none }
}

const rebuilt: List<Text> = [
  "app_2.0-9_amd64.deb", "app_2.0-10_amd64.deb", "app_1.9-11_amd64.deb", "app-2.0-windows-x64.exe",
]

test "the button takes the higher of two revisions, however they're listed" (places: [u8; 4]) {
  catalog = catalog_of([0, 1, 2, 3].sorted_by(at => places[at]).map(at => rebuilt[at]).join("\n"))
  expect releases(catalog) == [("2.0", 3), ("1.9", 1)]
  expect catalog.default()?.release.label == "2.0"
  expect on_button(catalog, :linux_x64) == "app_2.0-10_amd64.deb"
}

test "a number that another download has too makes a release of its own" {
  catalog = catalog_of("""
    app-2024.09.1-394-windows-x64.exe app-2024.09.1-394-amd64.deb
    app-2024.09.1-380-windows-x64.exe app-2024.09.1-380-amd64.deb
    """)
  expect releases(catalog) == [("2024.09.1-394", 2), ("2024.09.1-380", 2)]
  expect catalog.default()?.release.label == "2024.09.1-394"
}

test "a hyphen and one number make a revision, and nothing else does" {
  (marked, shown) = each(
    ("v3.5-1", "3.5"),
    ("3.5-0", "3.5"),
    ("20240115-2", "20240115"),
    ("2024-01-15-2", "2024-01-15"),
    ("2024-01-15", "2024-01-15"),
    ("3.5+1", "3.5+1"),
    ("3.5-1.2", "3.5-1.2"),
    ("3.5-1-2", "3.5-1-2"),
    ("3.5-rc-1", "3.5-rc-1"),
    ("3.5-rc1-1", "3.5-rc1-1"),
  )
  expect releases(catalog_of("app_{marked}_amd64.deb")) == [(shown, 1)]
}

test "another download's release may be spelled differently, but 7.1 isn't 7-1" {
  other = each("3.5.0-1", "3.5+1")
  expect releases(catalog_of("app_3.5-1_amd64.deb app-{other}-win-x64.exe")) == [("3.5-1", 2)]
  expect releases(catalog_of("app_7-1_amd64.deb app-7.1-win-x64.exe")) == [("7.1", 1), ("7", 1)]
}

test "a hold at a revision outlasts that package, unless it's at a release of its own" {
  (older, default) = each(
    ("app_1.9-12_amd64.deb", "1.9"),
    ("app_1.9-12_amd64.deb app-1.9-11-win-x64.exe", "1.9-11"),
    ("app-1.9-win-x64.exe", "2.0"),
  )
  catalog = catalog_of("{older} app-2.0-win-x64.exe", rule: :hold("1.9-11"))
  expect catalog.default()?.release.label == default
}

test "a package has its release's list of checksums and its revision's, but no other's" {
  lists: List<Text> = ["app-2.0.sha256", "app-2.0-9.sha256", "app-2.0-10.sha256"]
  paths = each(
    lists + ["app_2.0-10_amd64.deb"],
    ["2.0-10", "2.0-10/app_amd64.deb"] + lists.map(name => "2.0-10/{name}"),
  )
  checks = catalog_of(paths.join("\n")).groups[0].downloads[0].checks
  expect checks.map(check => check.path.trim_prefix("2.0-10/").text()) == [lists[0], lists[2]]
}

// From the oldest to the newest.
table Number | text: Str {
  one_nine   | "1.9"
  one_ten    | "1.10"
  seven      | "7"
}

table Revision | text: Str {
  absent       | ""
  nine         | "-9"
  ten          | "-10"
}

// The last isn't understood, since its system is strange.
table Kind | before: Str | after: Str          | is_package: Bool {
  deb      | "app_"      | "_amd64.deb"        | true
  debug    | "app-dbg_"  | "_amd64.deb"        | true
  rpm      | "app-"      | ".aarch64.RPM"      | true
  exe      | "app-"      | "-windows-x64.exe"  | false
  source   | "app-"      | ".tar.gz"           | false
  strange  | "app-"      | "-kylin-x64.tar.xz" | false
}

data Build { number: Number, revision: Revision, kind: Kind }

fn Build.path(self, folder: Str) -> Text {
  "{folder}{@kind.before}{@number.text}{@revision.text}{@kind.after}"
}

// A revision counts only if a download that's no package has it.
fn Build.release(self, builds: [Build]) -> (Number, Revision) {
  counts = builds.any(other => {
    not other.kind.is_package and (other.number, other.revision) == (@number, @revision)
  })

  (@number, if counts { @revision } else { :absent })
}

// The patterns are those of the plainest names, whichever builds are listed.
fn catalog_of_builds(builds: [Build], folder: Str) -> Catalog {
  shapes = Kind.all
    .filter(kind => kind != :strange)
    .map(kind => Build { number: :one_nine, revision: :absent, kind }.path(""))
  listing = builds.map(build => build.path(folder)).join("\n")
  survey_of(Project { ..suggested_for(shapes.join("\n")), listing }).catalog
}

test "a revision makes a newer release only if a download that's no package has it" (
  drawn: [Build; 7],
  is_nightly: Bool,
) {
  (folder, flag) = if is_nightly { ("nightly/", " nightly") } else { ("", "") }
  builds = drawn.filter(build => build.kind != :strange)
  newest_first = builds.sorted_by(build => {
    (number, revision) = build.release(builds)
    (-Int(number), -Int(revision))
  })

  wanted = newest_first.chunks_by(build => build.release(builds)).map(same => {
    (number, revision) = same[0].release(builds)
    ("{number.text}{revision.text}{flag}", Set.of(same.map(build => build.path(folder))))
  })

  groups = catalog_of_builds(drawn, folder).groups
  shown = groups.map(it => (it.release.label, Set.of(it.downloads.map(file => file.path))))

  // No rule orders two nightlies of one number.
  if is_nightly {
    expect shown.sorted_by(it => it.0[..]) == wanted.sorted_by(it => it.0[..])
  } else {
    expect shown == wanted
  }

  for group in groups { expect group.release.is_test() == is_nightly }
}

test "a button has the plain package of its release, at its highest revision" (
  drawn: [(Revision, Bool); 4],
) {
  builds = drawn.map(((revision, is_debug)) => Build {
    number: :one_ten,
    revision,
    kind: if is_debug { :debug } else { :deb },
  })

  best = builds.max_by(build => (build.kind == :deb, Int(build.revision)))
  expect on_button(catalog_of_builds(builds, ""), :linux_x64) == best?.path("")
}
