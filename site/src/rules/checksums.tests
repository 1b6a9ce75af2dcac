fn paired(path: Str, release: Str, others: Str) -> List<Text> {
  index = Index("{path} {others}".words().list().map(word => word.text()))
  parsed = Release.parse(release, _ => :beta) else panic("not a release")
  index.checks_for(path, parsed).map(check => "{check.method.name} {check.path}")
}

test "a file gets its own checks, and then its folder's lists" {
  others = "1/SHA256SUMS.gpg 1/SHA256SUMS 1/a-1.zip.asc 1/a-1.zip.MD5 1/a-1.zip.sha512.txt 2/SHA256SUMS MD5SUMS"
  expect paired("1/a-1.zip", "1", others) == [
    "sha512 1/a-1.zip.sha512.txt",
    "md5 1/a-1.zip.MD5",
    "signature 1/a-1.zip.asc",
    "sha256 1/SHA256SUMS",
    "signature 1/SHA256SUMS.gpg",
  ]
}

test "a list that names a release covers that release alone" {
  lists = "a-2.1.sha256 a-2.10.sha256 a_2.1.1_checksums.txt a-2.1-rc1.md5"
  expect paired("a-2.1-x64.zip", "2.1", lists) == ["sha256 a-2.1.sha256"]
  expect paired("a-2.1.1-x64.zip", "2.1.1", lists) == ["checksum a_2.1.1_checksums.txt"]
  expect paired("a-2.1-rc1-x64.zip", "2.1-rc1", lists) == ["md5 a-2.1-rc1.md5"]
}

test "the checksum of a missing file isn't given to one with a similar name" {
  expect paired("a-1.0-x64.exe", "1.0", "a-1.0.exe.sha256 a-1.0-x64.zip.sha256") == []
}

test "a check that's named for one file isn't given to those with longer names" {
  others = "a-1.0-x64.exe a-1.0-x64.sha256 a-1.0-x64-lite.sha256 a-1.0.tar.gz a-1.0.sig a.asc"
  expect paired("a-1.0-x64-lite.zip", "1.0", others) == ["sha256 a-1.0-x64-lite.sha256"]
}

// Each name has all the words of the one before.
table Nested | stem: Str              | ending: Str {
  short      | "a-1.0-linux"          | "sh"
  middle     | "a-1.0-linux-x64"      | "tar.gz"
  long       | "a-1.0-linux-x64-musl" | "zip"
}

// How a file's own check is named.
table Naming  | keeps_ending: Bool | ending: Str | method: Str {
  added       | true               | "sha256"    | "sha256"
  swapped     | false              | "md5"       | "md5"
  signed      | true               | "asc"       | "signature"
  signed_stem | false              | "sig"       | "signature"
}

fn check_of(file: Nested, naming: Naming) -> Text {
  "{file.stem}{if naming.keeps_ending { ".{file.ending}" } else { "" }}.{naming.ending}"
}

test "each file gets the checks that were made for it, and no other's" (
  made: Set<(Nested, Naming)>,
) {
  checks = made.keys()
  listed = Nested.all.map(file => "{file.stem}.{file.ending}")
    + checks.map(((file, naming)) => check_of(file, naming))
  for file in Nested.all {
    own = checks
      .filter(check => check.0 == file)
      .map(((_, naming)) => "{naming.method} {check_of(file, naming)}")
    expect Set.of(paired("{file.stem}.{file.ending}", "1.0", listed.join(" "))) == Set.of(own)
  }
}

expect is_check("SHASUMS256.txt") and not is_check("checksum-tool-1.0.zip")
