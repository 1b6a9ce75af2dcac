import test_tabs { BrowserTab, css }
import ./helpers { card_of, counts, go_to, linux, open_with, start_with, windows }

with test_tabs

const installer = "https://mirror.example/app/1.10/app-1.10-windows-x64.exe"
const checksums = "https://mirror.example/app/1.10/SHA256SUMS"

const found_by_full_path = """
  /srv/mirror/app/1.10
  /srv/mirror/app/1.10/app-1.10-windows-x64.exe
  /srv/mirror/app/1.10/SHA256SUMS
  """

fn link_of(tab: BrowserTab, selector: Str) -> Text? { tab.attribute(css(selector), "href") }

test "every link leaves out the folder that the listing opens with" {
  tab = start_with("{each("/srv/mirror/app", "/srv/mirror/app/")}\n{found_by_full_path}")
  go_to(tab, "Blocks")
  tab.click("Add Setup")
  tab.type("One step on each line", "$ curl -O \{url}")
  expect link_of(tab, ".dl-button") == installer
  expect link_of(tab, ".dl-card .dl-check") == checksums
  expect tab.texts(css(".dl-command")) == ["curl -O {installer}"]

  tab.click("Export")
  tab.click("Download index.html")
  html = tab.downloads()[0].text()
  expect html.contains("class='dl-button' href='{installer}'")
  expect html.contains("href='{checksums}'") and html.contains("curl -O {installer}")
  expect not html.contains("/srv/mirror")
}

test "with no address, a link is the path below the listed folder" {
  tab = start_with("/srv/mirror/app\n{found_by_full_path}", address: "")
  expect link_of(tab, ".dl-button") == "1.10/app-1.10-windows-x64.exe"
}

test "find may open with just the folder's name" {
  tab = start_with("app\napp/1.10\napp/1.10/app-1.10-windows-x64.exe")
  expect link_of(tab, ".dl-button") == installer
}

test "ls -lR names the listed folder in its first heading" {
  folder = each("app", "/srv/mirror/app")
  listing = """
    {folder}:
    total 4
    drwxr-xr-x 2 ftp ftp 4096 Jan  8 07:45 1.10

    {folder}/1.10:
    total 124
    -rw-r--r-- 1 ftp ftp 123456 Jan  8 07:45 app-1.10-windows-x64.exe
    """
  expect link_of(start_with(listing), ".dl-button") == installer
}

test "a folder that every file is in stays in the links, if no line names it" {
  tab = start_with("1.10/app-1.10-windows-x64.exe\n1.10/SHA256SUMS")
  expect link_of(tab, ".dl-button") == installer
  expect link_of(tab, ".dl-card .dl-check") == checksums
}

test "a test word in the listed folder's own path still counts" {
  tab = start_with(
    "/srv/mirror/app/nightly\n/srv/mirror/app/nightly/app-2.0-windows-x64.exe",
    address: "https://mirror.example/app/nightly/",
  )
  expect tab.count(css(".dl-button")) == 0 and tab.texts(css(".dl-heading")) == ["Test releases"]
  expect link_of(tab, ".dl-table a") == "https://mirror.example/app/nightly/app-2.0-windows-x64.exe"
  tab.click("Export")
  expect tab.is_visible("There's no stable release, so no button offers a file.")
}

test "the step says which folder it took, if any" {
  tab = open_with("/srv/mirror/app\n{found_by_full_path}")
  note = css(".listed-folder")
  expect tab.texts(note)
    == ["The listed folder is /srv/mirror/app/, so links use the paths below it."]
  tab.type("Directory listing", ".\n./1.10/SHA256SUMS")
  expect tab.texts(note) == ["Links use the paths as they're listed, with no folder left out."]
  tab.type("Directory listing", "KEYS\n/srv/mirror/app/1.10/SHA256SUMS")
  expect tab.texts(note) == [Problem.unknown_folder.explain()]
  tab.type("Directory listing", "")
  expect tab.count(note) == 0
}

test "three names on a line are three files, though the last is a checksum" {
  line = "app-1.0-windows-x64.exe app-1.0-linux-x64.AppImage app-1.0-windows-x64.exe.sha256"
  expect counts(start_with(line)) == ["3", "3", "0"]
}

fn skipped_lines(tab: BrowserTab) -> List<Text> {
  go_to(tab, "Listing")
  tab.click(css(".steps summary"))
  tab.texts(css(".skipped li"))
}

test "a link in a comment is no file, and one is found however its href is written" {
  tab = start_with("""
    <a href="app-1.0-windows-x64.exe">1.0</a> <a Href = "app-2.0-windows-x64.exe">2.0</a>
    <!-- withdrawn
    <a href="app-3.0-windows-x64.exe">3.0</a>
    --> <a href="app-2.0-linux-x64.tar.gz">2.0</a>
    """)
  for (visitor, file) in [(windows, "windows-x64.exe"), (linux, "linux-x64.tar.gz")] {
    expect card_of(tab, visitor) == ["app-2.0-{file}"] and tab.count(css(".dl-note")) == 0
  }

  expect tab.texts(css(".dl-heading, .dl-label")) == ["All files for 2.0", "Older releases", "1.0"]
  expect counts(tab) == ["3", "3", "0"]
  expect skipped_lines(tab) == [
    "Line 2 is a comment: <!-- withdrawn",
    `Line 3 is a comment: <a href="app-3.0-windows-x64.exe">3.0</a>`,
  ]
}

test "a link that a style hides is a file, and so is an href in a script, but not a stylesheet" {
  tab = start_with("""
    <a href="app-1.0-windows-x64.exe">1.0</a>
    <a style="display:none" href="app-1.0-linux-x64.tar.gz">x</a>
    <script>location.href='app-1.0-macos-arm64.dmg'; a.HREF=app-1.0-macos-x64.dmg </script>
    <link rel="stylesheet" href="look.css">
    """)
  for (visitor, build) in [
    (windows, "windows-x64.exe"),
    (linux, "linux-x64.tar.gz"),
    ("macOS · Apple silicon", "macos-arm64.dmg"),
    ("macOS · Intel", "macos-x64.dmg"),
  ] {
    expect card_of(tab, visitor) == ["app-1.0-{build}"]
  }

  expect counts(tab) == ["4", "4", "0"]
  expect skipped_lines(tab) == [`Line 4 is a heading: <link rel="stylesheet" href="look.css">`]
}

test "a link to a listed folder is skipped, and any other link is a file" {
  tab = start_with("""
    .:
    total 8
    drwxr-xr-x 2 m m 4096 Jan  8  2024 1.0
    lrwxrwxrwx 1 m m    3 Jan  8  2024 latest -> 1.0
    lrwxrwxrwx 1 m m   27 Jan  8  2024 setup.exe -> 1.0/app-1.0-windows-x64.exe

    ./1.0:
    total 8
    -rw-r--r-- 1 m m 12345678 Jan  8  2024 app-1.0-windows-x64.exe
    """)
  expect counts(tab) == ["2", "1", "1"]
  expect tab.texts(css(".two-lines code")) == ["setup.exe", "1.0/app-1.0-windows-x64.exe"]
  expect skipped_lines(tab).has("Line 4 is a folder: latest")
}

test "a link to an empty folder is skipped, and one to a file keeps its own name and has no size" {
  tab = start_with("""
    .:
    drwxr-xr-x 2 m m 4096 Jan  8  2024 1.0
    drwxr-xr-x 2 m m 4096 Jan  8  2024 2.0
    lrwxrwxrwx 1 m m 3 Jan  8  2024 next -> 2.0
    lrwxrwxrwx 1 m m 3 Jan  8  2024 latest -> next
    lrwxrwxrwx 1 m m 3 Jan  8  2024 app-1.0-linux-x64.tar.gz -> ../pool/a.tar.gz
    ./1.0:
    -rw-r--r-- 1 m m 1536 Jan  8  2024 app-1.0-windows-x64.exe
    ./2.0:
    """)
  expect tab.texts(css(".dl-facts")) == ["Installer · 1.5 KB"]
  expect card_of(tab, linux) == ["app-1.0-linux-x64.tar.gz"]
  expect link_of(tab, ".dl-button") == "https://mirror.example/app/app-1.0-linux-x64.tar.gz"
  expect tab.texts(css(".dl-facts")) == ["Archive to unpack"]
  expect counts(tab) == ["3", "2", "1"] and tab.texts(css(".two-lines code"))[0] == "latest"
  expect skipped_lines(tab).has("Line 4 is a folder: next")
}
