// A made-up folder on a mirror's disk, and what find and ls print for it.

pub table Subfolder | path: Str {
  top               | ""
  release           | "1.10/"
  namesake          | "app/"
}

// The last list has a word of a Parent in its name, and checks none of these files.
pub table FileName | text: Str {
  installer        | "app-1.10-windows-x64.exe"
  own_check        | "app-1.10-windows-x64.exe.sha256"
  older            | "app-1.9-macos-arm64.dmg"
  candidate        | "app-2.0-rc1-windows-x64.exe"
  notes            | "Read me.txt"
  shared_check     | "SHA256SUMS"
  stray_check      | "mirror-checksums.txt"
}

pub table Parent | text: Str {
  here           | ""
  dot            | "./"
  above          | "../"
  root           | "/"
  relative       | "mirror/"
  full           | "/srv/mirror/"
}

pub table FolderName | text: Str {
  plain              | "app"
  like_a_file        | "app.org"
  chinese            | "砚台"
  like_a_heading     | "Total Commander"
  like_two_names     | "Paint.NET Portable"
}

// BSD's find adds a slash even to a folder that was given with one.
pub type Tool = find | bsd_find | ls | long_ls

pub data Folder { files: [(Subfolder, FileName); 6] }

// Each file's path below the folder.
pub fn Folder.paths(self) -> List<Text> {
  Subfolder.all.flat_map(place => @names_in(place).map(name => place.path + name))
}

pub fn Folder.names_in(self, place: Subfolder) -> List<Text> {
  FileName.all.filter(name => @files.has((place, name))).map(name => name.text.text())
}

// What the tool prints when it's given the folder by this name.
pub fn Folder.listed_by(self, tool: Tool, given: Str) -> Text {
  start = if tool == :bsd_find { "{given}/" } else { "{given.trim_suffix("/")}/" }
  below = Subfolder.all.filter(place => place != :top and not @names_in(place).is_empty())
  var lines = List<Text>()
  for place in Subfolder.all.filter(place => place == :top or below.has(place)) {
    title: Text = if place == :top { given } else { start + place.path.trim_suffix("/") }
    if tool is :find | :bsd_find {
      lines += [title] + @names_in(place).map(name => start + place.path + name)
      continue
    }

    lines.push("{title}:")
    if tool == :long_ls { lines.push("total 8") }
    if place == :top {
      lines += below.map(inner => ls_row(tool, "d", inner.path.trim_suffix("/")))
    }

    lines += @names_in(place).map(name => ls_row(tool, "-", name))
    lines.push("")
  }

  lines.join("\n")
}

fn ls_row(tool: Tool, kind: Str, name: Str) -> Text {
  if tool == :long_ls { "{kind}rwxr-xr-x 1 ftp ftp 4096 Jan  8 07:45 {name}" } else { name }
}
