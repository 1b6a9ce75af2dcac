// What a name's ending makes of its file, from pasting to the page.
import test_tabs { css }
import ./helpers { card_of, go_to, linux, start_with, windows }

with test_tabs

const firefox: List<Text> = ["firefox-131.0-linux-x86_64.tar.bz2", "firefox-131.0-linux-x86_64.deb"]

test "a .tar.bz2 is an archive, or source code if it names no machine" {
  tab = start_with("{firefox.join("\n")}\nfirefox-131.0.tar.bz2")
  expect card_of(tab, linux) == firefox
  expect tab.texts(css(".dl-facts")) == ["Archive to unpack"]
  expect tab.texts(css(".dl-row .dl-system")) == ["Linux", "Linux", "Source code"]
}

test "a .sha384 is a checksum, and other endings with digits stay in the tables" {
  tab = start_with("""
    app-1.0-windows-x64.zip
    app-1.0-windows-x64.zip.sha384
    app-1.0-windows-x64.zip.001
    app-1.0-linux-x64.qcow2
    app-linux-arm64-1.0
    """)
  expect card_of(tab, windows) == ["app-1.0-windows-x64.zip"]
  expect tab.texts(css(".dl-card .dl-check")) == ["SHA-384"]
  expect card_of(tab, linux) == []
  expect card_of(tab, "Linux · ARM 64-bit") == ["app-linux-arm64-1.0"]
  expect tab.texts(css(".dl-action, .dl-facts")) == ["Download 1.0", "Program"]
  expect tab.texts(css(".dl-row .dl-name")) == [
    "app-1.0-windows-x64.zip", "app-1.0-windows-x64.zip.001", "app-1.0-linux-x64.qcow2",
    "app-linux-arm64-1.0",
  ]
}

test "each system gets its own command for a .sha384 or a list of them" {
  (exe, dmg, tarball) =
    ("app-1.0-windows-x64.exe", "app-1.0-macos-arm64.dmg", "app-1.0-linux-x64.tar.bz2")
  tab = start_with("{exe}\n{exe}.sha384\n{dmg}\n{tarball}\nSHA384SUMS")
  go_to(tab, "Blocks")
  tab.click("Add Setup")
  tab.type("One step on each line", "$ \{verify}")
  for (visitor, file, command, checks) in [
    (windows, exe, "certutil -hashfile {exe} SHA384", "SHA-384, SHA-384 list"),
    ("macOS · Apple silicon", dmg, "shasum -a 384 {dmg}", "SHA-384 list"),
    (linux, tarball, "sha384sum {tarball}", "SHA-384 list"),
  ] {
    expect card_of(tab, visitor) == [file] and tab.texts(css(".dl-command")) == [command]
    expect tab.texts(css(".dl-card .dl-check")).join(", ") == checks
  }
}

test "a file that ends like a release is a program, and other strange endings stay in the table" {
  files =
    [".tar.gz", ".so.1", ".so.1.2", ".tbz2", ".build5"].map(ending => "app-1.0-linux-x64{ending}")
  tab = start_with(files.join("\n"))
  expect card_of(tab, linux) == ["app-1.0-linux-x64.tar.gz", "app-1.0-linux-x64.so.1.2"]
  expect tab.texts(css(".dl-heading")) == ["All files for 1.0"]
  expect tab.texts(css(".dl-row .dl-name")).sorted() == files.sorted()
}
