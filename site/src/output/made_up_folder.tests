// A made-up folder on a mirror's disk.
import ../rules/tools { Stored, Tool }

pub table Subfolder | path: Str {
  top               | ""
  release           | "1.10/"
  namesake          | "app/"
}

// The last list has a word of a Parent in its name, and checks none of these files.
pub table FileName | text: Str {
  installer        | "app-1.10-windows-x64.exe"
  own_check        | "app-1.10-windows-x64.exe.sha256"
  older            | "app-1.9-macos-arm64.dmg"
  candidate        | "app-2.0-rc1-windows-x64.exe"
  notes            | "Read me.txt"
  shared_check     | "SHA256SUMS"
  stray_check      | "mirror-checksums.txt"
}

pub table Parent | text: Str {
  here           | ""
  dot            | "./"
  above          | "../"
  root           | "/"
  relative       | "mirror/"
  full           | "/srv/mirror/"
}

pub table FolderName | text: Str {
  plain              | "app"
  like_a_file        | "app.org"
  chinese            | "砚台"
  like_a_heading     | "Total Commander"
  like_two_names     | "Paint.NET Portable"
}

pub data Folder { files: [(Subfolder, FileName); 6] }

// Each file's path below the folder.
pub fn Folder.paths(self) -> List<Text> {
  Subfolder.all.flat_map(place => @names_in(place).map(name => place.path + name))
}

pub fn Folder.names_in(self, place: Subfolder) -> List<Text> {
  FileName.all.filter(name => @files.has((place, name))).map(name => name.text.text())
}

// These open their listing with the folder that they're given.
pub type FolderTool = Tool where it is :find | :bsd_find | :ls(:piped) | :long_ls(:piped, _)

// What the tool prints when it's given the folder by this name. There's no empty subfolder.
pub fn Folder.listed_by(self, tool: Tool, given: Str) -> Text {
  var disk = List<Stored>()
  for place in Subfolder.all {
    names = @names_in(place)
    if place != :top and not names.is_empty() {
      disk.push(Stored { name: place.path.trim_suffix("/"), kind: :folder })
    }

    disk += names.map(name => Stored { folder: place.path, name })
  }

  tool.print(disk, given: given)
}
