// Prints files as each tool does, and expects to read back just those files.
import ./listing { Entry }
import ./tools { Stored, Tool }

table Name | text: Str {
  plain    | "app-1.0.zip"
  spaced   | "My App 1.0.exe"
  dotted   | "draw.io 1.0.exe"
  gapped   | "Read  me.txt"
  owned    | "Li's.zip"
  priced   | "Li's $5.zip"
  chinese  | "砚台.apk"
  numbered | "2025 12 notes.txt"
  program  | "app-1.0-linux"
}

table Folder | text: Str {
  release    | "1.0"
  spaced     | "Paint.NET (v1)"
}

// These print a name so that it can be told from two, whatever spaces it has.
type ExactTool = Tool where it is not (:ls(:piped) | :index_text | :index_html)

test "the files that are read are the files that were listed" (
  tool: ExactTool,
  folder: Folder,
  drawn: [Name; 3],
  bytes: u32,
  has_folder_row: Bool,
) {
  files = Name.all.filter(name => drawn.has(name))
  var disk = files.map(name => Stored { folder: "{folder.text}/", name: name.text, bytes })
  if has_folder_row { disk.insert(0, Stored { name: folder.text, kind: :folder }) }
  entries = listing.parse(tool.print(disk)).entries.filter(entry => entry.path != "Please note:")
  expect entries.map(entry => entry.path) == files.map(name => "{folder.text}/{name.text}")
  for entry in entries {
    expect entry.bytes == if tool.shows_sizes() { Int(bytes) } else { none }
  }
}

// What's before and after a link's address.
table Anchor | start: Str                      | end: Str {
  usual      | `<a href="`                     | `">`
  capitals   | "<A HREF='"                     | "'>"
  mixed      | "<a Href="                      | ">"
  spaced     | `<a href = "`                   | `">`
  tabbed     | "<a\thReF\t=\t"                 | "\tclass=file>"
  wrapped    | "<a\r\nhref\n=\n\n'"            | "'\n>"
  crowded    | `<a class="file"href ="`        | `">`
  titled     | `<a title="<link> <!--" href="` | `">`
  padded     | "<a href=' \n"                  | " '>"
}

// What's around a link, and whether a browser shows it there.
table Setting         | before: Str                           | after: Str | is_shown: Bool {
  bare                | ""                                    | ""         | true
  own_line            | "\n"                                  | "\n"       | true
  after_comment       | "<!-- new\n-->"                       | ""         | true
  after_empty_comment | "<!-->"                               | ""         | true
  after_odd_comment   | "<!-- -- --!>"                        | ""         | true
  after_script        | "<script>link.href = '<!--'</script>" | ""         | true
  after_stylesheet    | "<LINK\nHref = 'look.css'>"           | ""         | true
  comment             | "<!--"                                | "-->"      | false
  long_comment        | "<!-- <b>\n\nold.exe\n"               | "\n-->"    | false
}

test "the files in HTML are the links that a browser shows, with their sizes" (
  links: [(Anchor, Setting); 4],
  count: u8,
  has_open_comment: Bool,
) {
  var page = "", shown = List<Entry>()
  for at, (anchor, setting) in links[..1 + count % 4] {
    path = "app-{at}.zip"
    old_size = if setting.is_shown { "<!-- <b>9K</b> -->" } else { "" }
    link = "{anchor.start}{path}{anchor.end}app</a> {old_size} {at + 1}K"
    page.add("{setting.before}{link} {setting.after}")
    if setting.is_shown { shown.push(Entry { path, bytes: (at + 1) * 1024 }) }
  }

  if has_open_comment { page.add("<!-- <a href='late.zip'>late</a>") }
  expect (page, listing.parse(page).entries) == (page, shown)
}

// A link may be at the top of this tree or in its folder 1.0, and these say where it's a folder.
//   1.0/app.zip   1.0/old/app.zip   1.0/empty/   My App/app.zip   stable -> 1.0
table Target | text: Str     | from_top: Bool | from_inside: Bool {
  release    | "1.0"         | true           | false
  slashed    | "./1.0/"      | true           | false
  nested     | "1.0//old"    | true           | false
  sibling    | "old"         | false          | true
  empty      | "empty"       | false          | true
  spaced     | "My App"      | true           | false
  around     | "../My App"   | false          | true
  here       | "."           | true           | true
  above      | ".."          | false          | true
  outside    | "../../1.0"   | false          | false
  rooted     | "/1.0"        | false          | false
  file       | "1.0/app.zip" | false          | false
  missing    | "2.0"         | false          | false
  link       | "stable"      | false          | false
}

// These show where a link leads.
type LongTool = Tool where it is :long_ls(_, _) | :find_ls | :rsync(false)

test "a link is skipped as a folder just when it leads to a listed one" (
  tool: LongTool,
  target: Target,
  is_inside: Bool,
) {
  disk = [
    Stored {
      folder: if is_inside { "1.0/" } else { "" },
      name: "latest",
      kind: :link(target.text),
    },
    Stored { name: "stable", kind: :link("1.0") },
    Stored { name: "1.0", kind: :folder },
    Stored { folder: "1.0/", name: "empty", kind: :folder },
    Stored { folder: "1.0/", name: "app.zip" },
    Stored { folder: "1.0/old/", name: "app.zip" },
    Stored { folder: "My App/", name: "app.zip" },
  ]
  text =
    tool.print(disk, given: if tool is :long_ls(_, _) { each(".", "app", "/srv/app") } else { "." })
  read = listing.parse(text)
  is_folder = if is_inside { target.from_inside } else { target.from_top }
  is_skipped = read.skipped.any(line => line.text.ends_with("latest") and line.reason == :folder)
  expect (text, is_skipped) == (text, is_folder)
  expect read.entries.count(entry => entry.path.ends_with("latest"))
    == if is_folder { 0 } else { 1 }
  expect read.entries.count(entry => not entry.path.ends_with("latest")) == 3
}

test "a link with a full path leads to a folder that's listed by its full path" {
  link = "lrwxrwxrwx 1 m m 3 Jan  8  2024"
  text = "/srv/app:\n{link} latest -> /srv/app/1.0\n{link} up -> /srv\n/srv/app/1.0:\napp.zip"
  expect listing.parse(text).entries.map(entry => entry.path)
    == ["/srv/app/up", "/srv/app/1.0/app.zip"]
}
