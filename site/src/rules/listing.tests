fn files(text: Str) -> List<Text> {
  parse(text).entries
    .map(entry => if entry.bytes is some(bytes) { "{entry.path}={bytes}" } else { entry.path })
}

test "plain names, in rows or columns" {
  expect files("a-1.zip\r\n\n  b-1.zip   c-1.zip\td.exe e.exe\nMy App 2.0.exe")
    == ["a-1.zip", "b-1.zip", "c-1.zip", "d.exe", "e.exe", "My App 2.0.exe"]
  expect files("2K\ta.zip\nb.zip  30") == ["a.zip=2048", "b.zip=30"]
}

test "ls -lR, in English and Chinese" {
  text = """
    .:
    total 8
    drwxr-xr-x 2 ftp ftp 4096 Jan  8 07:45 1.0
    lrwxrwxrwx 1 ftp ftp   11 Jan  8 07:45 latest.zip -> 1.0/a.zip

    ./1.0:
    总用量 12
    -rw-r--r-- 1 may jun 1200 Mar 14  2025 2025 notes.txt
    -rw-r--r--. 1 ftp ftp 1.5K 12月  3 10:00 a.zip
    -rw-r--r-- 1 ftp ftp 77 2026-01-08 07:45:00.000000000 +0800 b.zip
    """
  expect files(text) == ["latest.zip", "1.0/2025 notes.txt=1200", "1.0/a.zip=1536", "1.0/b.zip=77"]
}

test "ls -l with the dates of other languages, and find -ls" {
  text = """
    -rw-r--r-- 1 ftp ftp 1  1月 8日 12:37 a.zip
    -rw-r--r-- 1 ftp ftp 2 12月14日 10:20 b.zip
    -rw-r--r-- 1 ftp ftp 3 2025年 3月14日 c.zip
    -rw-r--r-- 1 ftp ftp 4 2025年12月 3日 d 1.zip
    -rw-r--r--  1 ftp  staff  5  8 Jan 07:45 e.zip
    -rw-r--r--  1 ftp  staff  6  1  8 07:45 f.zip
      9977895      4 -rw-r--r--   1 ftp     ftp            7 Jan  8 12:37 ./2.0/g.zip
    """
  expect files(text)
    == ["a.zip=1", "b.zip=2", "c.zip=3", "d 1.zip=4", "e.zip=5", "f.zip=6", "2.0/g.zip=7"]
}

test "ls in a terminal, which quotes some names and may mark their kinds" {
  text = [
    `.:`,
    ` 2.0/            'a=b.zip'   'it'\''s $x.exe'   l.AppImage@`,
    `'My App (new)'/  "it's.exe"  ''$'\347\240\232\345\217\260''.zip'`,
    `./2.0:`,
    `-rwxr-xr-x 1 ftp ftp 1 Jan  8 12:37 x.AppImage*`,
    `'./My App (new)':`,
    `-rw-r--r-- 1 ftp ftp 2 Jan  8 12:37 'a b.exe'`,
  ].join("\n")
  expect files(text) == [
    "a=b.zip",
    "it's $x.exe",
    "l.AppImage",
    "it's.exe",
    "砚台.zip",
    "2.0/x.AppImage=1",
    "My App (new)/a b.exe=2",
  ]
}

test "a line of find's is one file, whatever its name" {
  expect files(".\n./2.0\n./2.0/draw.io 2.0.exe\n./2.0/My  App.dmg")
    == ["2.0/draw.io 2.0.exe", "2.0/My  App.dmg"]
}

test "rsync's greeting isn't taken for a folder, and its escapes are undone" {
  text = "Welcome!\nPlease note:\n\n-rw-r--r-- 12 2026/11/02 09:15:00 \\#347\\#240\\#232/a.exe"
  expect files(text).last() == "砚/a.exe=12"
}

test "rsync" {
  expect files("-rw-r--r--     12,345,678 2026/11/02 09:15:00 2.0/a.exe") == ["2.0/a.exe=12345678"]
}

test "index pages copied as text" {
  text = """
    Index of /tools/
    File Name  ↓\tFile Size  ↓\tDate  ↓
    ../
    old/                 08-Jan-2026 07:45       -
    nginx 1.0.zip        08-Jan-2026 07:45    5000
    [   ]\tapache.zip\t2026-01-08 07:45 \t 2M\t 
    fancy.zip\t1.5 KiB\t2026-01-08 07:45
    """
  expect files(text) == ["nginx 1.0.zip=5000", "apache.zip=2097152", "fancy.zip=1536"]
  expect parse(text).skipped.map(line => (line.line_number, line.reason))
    == [(1, :heading), (2, :heading), (3, :folder), (4, :folder)]
}

test "an index page's HTML gives whole names" {
  text = """
    <h1>Index of /</h1><pre><a href="?C=N">Name</a><a href="../">../</a>
    <a href="a%20long%2Bname.zip">a long+n..&gt;</a> 08-Jan-2026 07:45  5000
    <tr><td><a title="b" href='b&amp;c.zip'>b</a></td><td>1.5 KiB</td><td>2026-01-08 07:45</td></tr>
    """
  expect files(text) == ["a long+name.zip=5000", "b&c.zip=1536"]
  expect files("<a href='100%-free.zip'>a</a>") == ["100%-free.zip"]
}

test "an href that's no tag's attribute is a file, however it's quoted" {
  address = each(`"a&amp;b.zip"`, "'a&amp;b.zip'", "a&amp;b.zip ", `"a&amp;b.zip  `)
  start = each("<script>link.href=", "<script>link.HREF=", "ass=file href=")
  expect files("{start}{address}") == ["a&b.zip"]
}

test "so is one inside a link's address, which is a known fault" {
  expect files("<a href='get?href=a.zip'>a</a>") == ["get", `a.zip"`]
}

test "find's folders and repeated names are skipped, and said to be" {
  listing = parse(".\n./a\n./a/b\n./a/b/c.zip\na/b/c.zip")
  expect listing.entries == [Entry { path: "a/b/c.zip" }]
  expect listing.skipped.map(line => line.reason) == [:folder, :folder, :folder, :repeat]
}

test "a file whose name starts like a heading is still a file" {
  expect files("Total Commander 11.exe") == ["Total Commander 11.exe"]
}

test "no file is lost beside a folder, or among HTML" {
  expect files("a.zip  2024-01-15  b.zip") == ["a.zip", "2024-01-15", "b.zip"]
  expect files("KEYS  a.zip  2024-01-15") == ["KEYS", "a.zip", "2024-01-15"]
  expect files("a.zip old/") == ["a.zip"]
  expect files("\u{feff}a.zip\n<a href='b.zip'>b</a>") == ["a.zip", "b.zip"]
  expect files("<link href='x.css'>\n<a\n  href='a.zip'>a</a>\nb.zip") == ["a.zip", "b.zip"]
}

test "the listed folder is the one that opens the listing and holds all the rest" {
  text = each(
    "app\napp/1/a.zip",
    "\n./app//\n\n./app//1/\n./app//1/a.zip",
    "app\napp/1/a.zip\napp\napp/1/a.zip",
    "app\n2K\tapp/1/a.zip",
    "app/:\n1\n\napp/1:\na.zip",
  )
  expect parse(text).folder == "app/"
  expect parse(text).entries.map(entry => entry.path) == ["app/1/a.zip"]
}

test "no other first line is taken for the listed folder" {
  text = each(
    "",
    "a.zip",
    "a.zip\n./a.zip\ntotal 4",
    ".\n./1\n./1/a.zip",
    ".:\n1\n\n./1:\na.zip",
    "1\n\n./1:\na.zip",
    "total 4\ndrwxr-xr-x 2 ftp ftp 4096 Jan  8 07:45 1\n\n./1:\na.zip",
    "drwxr-xr-x 4,096 2026/11/02 09:15:00 1\n-rw-r--r-- 12 2026/11/02 09:15:00 1/a.zip",
    "1.1\n1.1/a.zip\n1.10/a.zip",
    "1/\n1/a.zip\n2/",
    "1:\na.zip\n\n2:",
    "https://m.example/app\nhttps://m.example/app/a.zip",
    "/app/\n<a href='/app/a.zip'>a</a>",
  )
  expect parse(text).folder == ""
}

test "one name that's misread doesn't cost the others their folder" {
  expect parse("app\napp/a.zip\napp/release  notes.txt").folder == "app/"
}

test "every line gives a file or is listed as skipped" (lines: List<Text>) {
  text = lines.join("\n").replace("\u{a0}", " ")
  listing = parse(text)
  expect listing.entries.size + listing.skipped.size
    >= text.lines().count(line => not line.is_blank())
}

const scraps: List<Text> = [
  "<a",
  " href",
  "=",
  "'",
  ">",
  "<!--",
  "-->",
  "</>",
  "<script>",
  "\n",
  "\r",
  "\u{feff}",
  "砚.zip",
]

test "so does every line of HTML, however broken" (picks: List<u8>) {
  text = picks.map(pick => scraps[Int(pick) % scraps.size].text()).join("") + "\n<a href=a.zip>"
  listing = parse(text)
  expect listing.entries.size + listing.skipped.size
    >= text.lines().count(line => not line.is_blank())
}

test "no name makes reading a row panic, or leaves a file with no path" (name: Text) {
  start =
    each("", "*", "'", "$'\\", "-rw-r--r-- 1 ftp ftp 1 Jan  8 07:45 \\", "1 2 -rw-r--r-- 1 a b 3 ")
  for entry in parse(start + name).entries { expect entry.path != "" }
}

fn branches(text: Str) -> List<Text> {
  parse(text).entries.filter(entry => entry.is_branch()).map(entry => entry.path)
}

test "a branch is one entry, whatever else its line looks like" {
  line = each(
    "├── 1.1/",
    "├── notes:",
    "└── latest.exe -> 1.1/a.exe",
    "└── a.exe  08-Jan-2026 07:45  5000",
    "[4.0K]  ├── a.exe",
    "│  └─1.1",
    "│      a.exe",
    "|       a.exe",
    "+---1.1",
    `\---1.1`,
  )
  expect branches("{each("b.zip", "<a href='b.zip'>b</a>")}\n{line}\nc.zip") == [line]
  expect files("b.zip\n{line}\nc.zip") == ["b.zip", line, "c.zip"]
  expect branches("1.0:\n{line}") == ["1.0/{line}"]
}

test "dashes and bars in a name don't make it a branch" {
  text = "a--1.0.zip\n--a.zip\n砚台──1.0.zip\nc++--1.0.zip\na | b.zip\n|a.zip"
  expect branches(text) == [] and files(text).size == 6
}

test "the links in a tree's HTML have whole paths, and are followed" {
  expect files("<a href='.'>.</a><br>\n└── <a href='./1.1/a.exe'>a.exe</a><br>") == ["1.1/a.exe"]
}
