// Prints files as each tool does, and expects to read back just those files.
import ./listing { Entry }

table Name | text: Str           | quoted: Str {
  plain    | "app-1.0.zip"       | "app-1.0.zip"
  spaced   | "My App 1.0.exe"    | "'My App 1.0.exe'"
  dotted   | "draw.io 1.0.exe"   | "'draw.io 1.0.exe'"
  gapped   | "Read  me.txt"      | "'Read  me.txt'"
  owned    | "Li's.zip"          | `"Li's.zip"`
  priced   | "Li's $5.zip"       | `'Li'\''s $5.zip'`
  chinese  | "砚台.apk"          | `''$'\347\240\232\345\217\260''.apk'`
  numbered | "2025 12 notes.txt" | "'2025 12 notes.txt'"
  program  | "app-1.0-linux"     | "app-1.0-linux"
}

table Folder | text: Str        | quoted: Str {
  release    | "1.0"            | "./1.0"
  spaced     | "Paint.NET (v1)" | "'./Paint.NET (v1)'"
}

table Date   | text: Str {
  english    | "Jan  8 07:45"
  old        | "Mar 14  2025"
  day_first  | " 8 Jan 07:45"
  mac_china  | " 3 14  2025"
  old_china  | "12月  3 10:00"
  china      | " 1月 8日 07:45"
  wide_china | "12月14日 10:20"
  china_year | "2025年 3月14日"
  wide_year  | "2025年12月 3日"
  three_part | "2025年 3月 6日"
  iso        | "2026-01-08 07:45"
}

type Tool =
  | find
  | find_ls
  | rsync(has_greeting: Bool)
  | piped_ls(Date)
  | long_ls(Date, has_marks: Bool)
  | short_ls(has_marks: Bool)

// Writes each byte that's outside ASCII in octal.
fn escaped(text: Str, start: Str) -> Text {
  text.bytes
    .map(c => if c < 0x80 { "{Char(c)}" } else { "{start}{c / 64}{c / 8 % 8}{c % 8}" })
    .join("")
}

fn Tool.print(self, folder: Folder, files: [Name], size: u16) -> Text {
  paths = files.map(name => "{folder.text}/{name.text}")
  row = "-rwxr-xr-x 1 ftp ftp {size}"
  mark = if self is :long_ls(_, true) | :short_ls(true) { "*" } else { "" }
  lines: List<Text> = match self {
    :find => [".", "./{folder.text}"] + paths.map(path => "./{path}")
    :find_ls =>
      paths.map(path => " 9977  4 {row} Jan  8 07:45 ./{escaped(path.replace(" ", `\ `), `\`)}")
    :rsync(has_greeting) => [if has_greeting { "Please note:" } else { "" }]
      + paths.map(path => "-rw-r--r-- {size} 2026/11/02 09:15:00 {escaped(path, `\#`)}")
    :piped_ls(date) =>
      [".:", "./{folder.text}:"] + files.map(name => "{row} {date.text} {name.text}")
    :long_ls(date, _) =>
      [".:", "{folder.quoted}:"] + files.map(name => "{row} {date.text} {name.quoted}{mark}")
    :short_ls(_) => [".:", "{folder.quoted}:", files.map(name => "{name.quoted}{mark}").join("  ")]
  }

  lines.join("\n")
}

test "the files that are read are the files that were listed" (
  tool: Tool,
  folder: Folder,
  drawn: [Name; 3],
  size: u16,
) {
  files = Name.all.filter(name => drawn.has(name))
  entries = listing.parse(tool.print(folder, files, size)).entries
    .filter(entry => entry.path != "Please note:")
  expect entries.map(entry => entry.path) == files.map(name => "{folder.text}/{name.text}")
  for entry in entries {
    expect entry.bytes == if tool is :find | :short_ls(_) { none } else { Int(size) }
  }
}

// What's before and after a link's address.
table Anchor | start: Str                      | end: Str {
  usual      | `<a href="`                     | `">`
  capitals   | "<A HREF='"                     | "'>"
  mixed      | "<a Href="                      | ">"
  spaced     | `<a href = "`                   | `">`
  tabbed     | "<a\thReF\t=\t"                 | "\tclass=file>"
  wrapped    | "<a\r\nhref\n=\n\n'"            | "'\n>"
  crowded    | `<a class="file"href ="`        | `">`
  titled     | `<a title="<link> <!--" href="` | `">`
  padded     | "<a href=' \n"                  | " '>"
}

// What's around a link, and whether a browser shows it there.
table Setting         | before: Str                           | after: Str | is_shown: Bool {
  bare                | ""                                    | ""         | true
  own_line            | "\n"                                  | "\n"       | true
  after_comment       | "<!-- new\n-->"                       | ""         | true
  after_empty_comment | "<!-->"                               | ""         | true
  after_odd_comment   | "<!-- -- --!>"                        | ""         | true
  after_script        | "<script>link.href = '<!--'</script>" | ""         | true
  after_stylesheet    | "<LINK\nHref = 'look.css'>"           | ""         | true
  comment             | "<!--"                                | "-->"      | false
  long_comment        | "<!-- <b>\n\nold.exe\n"               | "\n-->"    | false
}

test "the files in HTML are the links that a browser shows, with their sizes" (
  links: [(Anchor, Setting); 4],
  count: u8,
  has_open_comment: Bool,
) {
  var page = "", shown = List<Entry>()
  for at, (anchor, setting) in links[..1 + count % 4] {
    path = "app-{at}.zip"
    old_size = if setting.is_shown { "<!-- <b>9K</b> -->" } else { "" }
    link = "{anchor.start}{path}{anchor.end}app</a> {old_size} {at + 1}K"
    page.add("{setting.before}{link} {setting.after}")
    if setting.is_shown { shown.push(Entry { path, bytes: (at + 1) * 1024 }) }
  }

  if has_open_comment { page.add("<!-- <a href='late.zip'>late</a>") }
  expect (page, listing.parse(page).entries) == (page, shown)
}

// A link may be at the top of this tree or in its folder 1.0, and these say where it's a folder.
//   1.0/app.zip   1.0/old/app.zip   1.0/empty/   My App/app.zip   stable -> 1.0
table Target | text: Str     | from_top: Bool | from_inside: Bool {
  release    | "1.0"         | true           | false
  slashed    | "./1.0/"      | true           | false
  nested     | "1.0//old"    | true           | false
  sibling    | "old"         | false          | true
  empty      | "empty"       | false          | true
  spaced     | "My App"      | true           | false
  around     | "../My App"   | false          | true
  here       | "."           | true           | true
  above      | ".."          | false          | true
  outside    | "../../1.0"   | false          | false
  rooted     | "/1.0"        | false          | false
  file       | "1.0/app.zip" | false          | false
  missing    | "2.0"         | false          | false
  link       | "stable"      | false          | false
}

// `ls -lR` may have been given the folder's name, and `find -ls` and rsync print whole paths.
type Lister = ls | named_ls | full_ls | find_ls | rsync

// Each row is a mode, a folder, a name and what follows the name.
fn Lister.print(self, rows: [(Str, Str, Str, Str)]) -> Text {
  top = match self {
    :named_ls => "app"
    :full_ls => "/srv/app"
    else => "."
  }

  var lines = List<Text>(), heading: Str? = none
  for (mode, folder, name, rest) in rows.sorted_by(row => row.1) {
    if self is :ls | :named_ls | :full_ls and folder != heading {
      lines.push("{"{top}/{folder}".trim_suffix("/")}:")
      heading = folder
    }

    lines.push(match self {
      :find_ls =>
        " 9977  4 {mode} 1 m m 3 Jan  8 07:45 ./{folder}{name}{rest}".replace("My ", `My\ `)
      :rsync => "{mode} 3 2026/11/02 09:15:00 {folder}{name}{rest}"
      else => "{mode} 1 m m 3 Jan  8  2024 {name}{rest}".replace("-> My App", "-> 'My App'")
    })
  }

  lines.join("\n")
}

test "a link is skipped as a folder just when it leads to a listed one" (
  lister: Lister,
  target: Target,
  is_inside: Bool,
) {
  (file, folder, link) = ("-rw-r--r--", "drwxr-xr-x", "lrwxrwxrwx")
  arrow = " -> {target.text}"
  text = lister.print([
    (link, if is_inside { "1.0/" } else { "" }, "latest", arrow),
    (link, "", "stable", " -> 1.0"),
    (folder, "", "1.0", ""),
    (folder, "1.0/", "empty", ""),
    (file, "1.0/", "app.zip", ""),
    (file, "1.0/old/", "app.zip", ""),
    (file, "My App/", "app.zip", ""),
  ])
  read = listing.parse(text)
  is_folder = if is_inside { target.from_inside } else { target.from_top }
  is_skipped = read.skipped.any(line => line.text.ends_with("latest") and line.reason == :folder)
  expect (text, is_skipped) == (text, is_folder)
  expect read.entries.count(entry => entry.path.ends_with("latest"))
    == if is_folder { 0 } else { 1 }
  expect read.entries.count(entry => not entry.path.ends_with("latest")) == 3
}

test "a link with a full path leads to a folder that's listed by its full path" {
  link = "lrwxrwxrwx 1 m m 3 Jan  8  2024"
  text = "/srv/app:\n{link} latest -> /srv/app/1.0\n{link} up -> /srv\n/srv/app/1.0:\napp.zip"
  expect listing.parse(text).entries.map(entry => entry.path)
    == ["/srv/app/up", "/srv/app/1.0/app.zip"]
}
