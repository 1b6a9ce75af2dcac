// Imitates the tools that print a listing. It shares no code with the rules that read one.

pub type Kind = file | folder | link(target: Text)

// One thing on the disk. `folder` is the path to it below the listed one, such as "1.0/" or "".
pub data Stored { folder: Text = "", name: Text, kind: Kind = :file, bytes: u32 = 4096 }

pub table Date | text: Str {
  english      | "Jan  8 07:45"
  old          | "Mar 14  2025"
  day_first    | " 8 Jan 07:45"
  mac_china    | " 3 14  2025"
  old_china    | "12月  3 10:00"
  china        | " 1月 8日 07:45"
  wide_china   | "12月14日 10:20"
  china_year   | "2025年 3月14日"
  wide_year    | "2025年12月 3日"
  three_part   | "2025年 3月 6日"
  iso          | "2026-01-08 07:45"
}

// In a terminal, ls quotes some names, and `-F` marks each file as a program.
pub type Output = piped | terminal(has_marks: Bool)

// BSD's find adds a slash even to a folder that was given with one. `find_files` is `find -type f`.
pub type Tool =
  | find
  | bsd_find
  | find_files
  | find_ls
  | rsync(has_greeting: Bool)
  | ls(Output)
  | long_ls(Output, Date)
  | index_text
  | index_html

pub fn Tool.shows_sizes(self) -> Bool { self is not (:find | :bsd_find | :find_files | :ls(_)) }

// What it prints when it's given the listed folder by this name. Only find and ls repeat the name.
pub fn Tool.print(self, disk: [Stored], given: Str = ".") -> Text {
  start = if self == :bsd_find { "{given}/" } else { "{given.trim_suffix("/")}/" }
  lines: List<Text> = match self {
    :find | :bsd_find => [given.text()] + disk.map(it => start + it.path())
    :find_files => disk.filter(it => it.kind == :file).map(it => start + it.path())
    :find_ls => disk.map(it => {
      path = it.with_target(start + it.path(), name => escaped(name.replace(" ", `\ `), `\`))
      " 9977  4 {it.long_start()} Jan  8 07:45 {path}"
    })
    :rsync(has_greeting) => [if has_greeting { "Please note:" } else { "" }] + disk.map(it => {
      path = it.with_target(it.path(), name => escaped(name, `\#`))
      "{it.mode()} {Int(it.bytes).with_commas().pad_start(14)} 2026/11/02 09:15:00 {path}"
    })
    :ls(output) => ls_lines(disk, given, start, output, none)
    :long_ls(output, date) => ls_lines(disk, given, start, output, date)
    :index_text => disk.map(it => "{it.path()}    08-Jan-2026 07:45    {it.bytes}")
    :index_html => disk.map(it => {
      address = it.path().replace("版", "%E7%89%88")
      "<a href=\"{address}\">app..&gt;</a> 08-Jan-2026 07:45  {it.bytes}"
    })
  }

  lines.join("\n")
}

// With a date, it's `ls -lR`.
fn ls_lines(disk: [Stored], given: Str, start: Str, output: Output, date: Date?) -> List<Text> {
  var lines = List<Text>()
  for folder in Set.of([""] + disk.map(it => it.folder)) {
    title: Text = if folder == "" { given } else { start + folder.trim_suffix("/") }
    lines.push("{output.spelled(title)}:")
    inside = disk.filter(it => it.folder == folder)
    if date is some(day) {
      lines += ["total 8"] + inside.map(it => "{it.long_start()} {day.text} {output.long_name(it)}")
    } else {
      lines.push(inside.map(it => output.name(it)).join(if output == :piped { "\n" } else { "  " }))
    }

    lines.push("")
  }

  lines
}

fn Stored.path(self) -> Text { @folder + @name }

fn Stored.mode(self) -> Str {
  match @kind {
    :file => "-rwxr-xr-x"
    :folder => "drwxr-xr-x"
    :link(_) => "lrwxrwxrwx"
  }
}

fn Stored.long_start(self) -> Text { "{@mode()} 1 ftp ftp {@bytes}" }

// `spell` is how the tool writes a name.
fn Stored.with_target(self, name: Str, spell: fn(Str) -> Text) -> Text {
  if @kind is :link(target) { "{spell(name)} -> {spell(target)}" } else { spell(name) }
}

fn Output.name(self, stored: Stored) -> Text { @spelled(stored.name) + @mark(stored) }

fn Output.long_name(self, stored: Stored) -> Text {
  stored.with_target(stored.name, name => @spelled(name)) + @mark(stored)
}

fn Output.mark(self, stored: Stored) -> Str {
  if self == :terminal(true) and stored.kind == :file { "*" } else { "" }
}

fn Output.spelled(self, name: Str) -> Text {
  if self == :piped { name } else { quoted(name) }
}

// As GNU's ls quotes a name, where the terminal shows only ASCII.
fn quoted(name: Str) -> Text {
  if not name.has(' ') and not name.has('\'') and name.is_ascii() { return name }
  if name.has('\'') and not name.has('$') { return "\"{name}\"" }
  runs = name.bytes.chunks_by(byte => byte < 0x80).map(run => {
    text = run.utf8_lossy()
    if text.is_ascii() { text.replace("'", `'\''`) } else { "'$'{escaped(text, `\`)}''" }
  })

  "'{runs.join("")}'"
}

test quoted {
  "app-1.0.zip"      => "app-1.0.zip"
  "./Paint.NET (v1)" => "'./Paint.NET (v1)'"
  "Li's.zip"         => `"Li's.zip"`
  "Li's $5.zip"      => `'Li'\''s $5.zip'`
  "砚台.apk"         => `''$'\347\240\232\345\217\260''.apk'`
}

// Writes each byte that's outside ASCII in octal.
fn escaped(text: Str, start: Str) -> Text {
  text.bytes
    .map(c => if c < 0x80 { "{Char(c)}" } else { "{start}{c / 64}{c / 8 % 8}{c % 8}" })
    .join("")
}
