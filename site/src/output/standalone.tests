import ../rules/guess { guess_pattern }
import ../rules/helpers as rule_helpers { setup, suggested_for, survey_of }
import ../rules/machine { Machine }
import ../rules/project { Block, Content, Language }
import ../rules/tools { Stored, Tool }
import ../samples/samples
import ./compose { compose }
import ./helpers { other_links, unplaced_in }
import ./made_up_folder { Folder, FolderName, FolderTool, Parent }
import ./made_up_releases { Build, Number, Pin }
import ./report { find_unplaced }

fn exported(project: Project) -> Text {
  survey = survey_of(project)
  standalone_page(project, compose(project, survey), project.base(survey.folder))
}

test "whatever the blocks, a file is in the HTML just when it isn't reported" (
  contents: [Content?; 3],
) {
  set_time_limit(2m)
  blocks = contents.filter_map(content => Block { id: 0, content: try content })
  project = Project { ..samples.desktop_app(), address: "", blocks }
  survey = survey_of(project)
  page = compose(project, survey)
  html = standalone_page(project, page, project.base(survey.folder))
  unplaced = find_unplaced(survey, page)
  for entry in survey.entries {
    expect html.contains("href='{entry.path}'") != unplaced.has(entry.path)
  }
}

// Where each link leads, and then each address that a setup step fetches.
fn addresses_in(html: Str) -> List<Text> {
  links = html.split_text("href='")[1..].map(rest => rest.cut('\'').0.text())
  links + html.split_text("curl -O ")[1..].map(rest => rest.cut('<').0.text())
}

test "however a folder is listed, the page is the same, and its links lead to the files" (
  folder: Folder,
  tool: FolderTool,
  parent: Parent,
  name: FolderName?,
  has_slash: Bool,
  has_blank_lines: Bool,
  has_address: Bool,
) {
  set_time_limit(2m)
  address = if has_address { "https://m.example/pub/" } else { "" }
  given = "{parent.text}{name?.text else "."}{if has_slash { "/" } else { "" }}"
  printed = folder.listed_by(tool, given)
  listing = if has_blank_lines { "\n{printed}".replace("\n", "\r\n \n") } else { printed }
  project = suggested_for(listing, address: address, more_blocks: other_links)
  html = exported(project)

  served = folder.paths().map(path => address + path.replace(" ", "%20"))
  linked = Set.of(addresses_in(html))
  for link in linked { expect served.has(link) }
  expect linked.size + unplaced_in(project).size == served.size
  expect html == exported(
    suggested_for(folder.listed_by(tool, "."), address: address, more_blocks: other_links)
  )
}

test "a full path is never linked unless its folder opens the listing" (
  folder: Folder,
  tool: FolderTool?,
  has_patterns: Bool,
) {
  set_time_limit(2m)
  listing = match tool {
    some(used) => "{folder.listed_by(used, "/srv/app")}\n{folder.listed_by(used, "/srv/app2")}"
    none => folder.paths().map(path => "/srv/app/{path}\n/srv/app2/{path}").join("\n")
  }

  var project = suggested_for(
    "{each("", "KEYS\n")}{listing}",
    address: "https://m.example/",
    more_blocks: other_links,
  )
  if not has_patterns { project.patterns = [] }
  unplaced = unplaced_in(project)
  expect not exported(project).contains("/srv")
  expect unplaced.size == 2 * folder.paths().size and not unplaced.has("KEYS")
  for _, problem in unplaced { expect problem.explain().contains("List again from inside") }
}

test "a release can be read from the listed folder's name, and still finds its checksums" {
  listing = "app/1.10\napp/1.10/app-windows-x64.exe\napp/1.10/app_1.10_checksums.txt"
  html = exported(suggested_for(listing, more_blocks: other_links))
  expect html.contains("All files for 1.10")
  expect addresses_in(html)[..2] == ["app-windows-x64.exe", "app_1.10_checksums.txt"]
}

test "what the author types can't become markup" {
  html = exported(Project { ..samples.desktop_app(), title: "</title><script>alert(1)</script>" })
  expect html.count("<script>") == 1 and html.contains("&lt;script&gt;alert(1)")
}

test "a Chinese page says that it is one" {
  html = exported(samples.disk_images())
  expect html.contains(`<html lang="zh-CN">`) and html.contains("下载 清河 Linux 26.03")
  expect html.contains(`class="dl-page dl-jade"`)
}

test "each visitor's button in the HTML links to the file for their machine" {
  html = exported(Project { ..samples.desktop_app(), address: "" })
  var offered = List<Text>()
  for card in html.lines().filter(line => line.contains("class='dl-button'")) {
    visitor = (card.cut_text("data-for='").1 else "").cut('\'').0
    path = (card.cut_text("href='").1 else "").cut('\'').0
    offered.push("{visitor} {path.cut_last_text(".0").1 else ""}")
  }

  expect offered == [
    "windows_x64 -windows-x64.exe",
    "windows_arm64 -windows-arm64.exe",
    "windows_x86 -windows-x86.exe",
    "macos_arm64 -macos-arm64.dmg",
    "macos_x64 -macos-x64.dmg",
    "linux_x64 -linux-x86_64.AppImage",
    "linux_arm64 -linux-aarch64.AppImage",
    "linux_loong64 _loong64.deb",
    "android_arm64 -android-universal.apk",
    "android_arm32 -android-universal.apk",
    "android -android-universal.apk",
  ]
}

test "a visitor can pick any machine, so a file that only a button links to can be reached" {
  html = exported(samples.desktop_app())
  for machine in Machine.all.filter(machine => machine.processor is not none) {
    expect html.contains("data-choose='{machine.name}'")
  }
}

const mirror = "https://m.example/"

// These print each file's whole path on its line.
type PathTool = Tool where it is :find_files | :rsync(false) | :index_text | :index_html

// Each build is listed with its own checksum file.
fn project_of(builds: [Build], tool: Tool, contents: [Content]) -> Project {
  paths = builds.flat_map(build => [build.path(), "{build.path()}.sha256"])
  Project {
    address: mirror,
    listing: tool.print(paths.map(name => Stored { name, bytes: 12_345_678 })),
    patterns: [guess_pattern(1, "app-1.0-linux-x64.zip")],
    blocks: contents.map(content => Block { id: 0, content }),
  }
}

fn paths_in(html: Str) -> List<Text> {
  addresses_in(html)
    .map(link => link.trim_prefix(mirror).percent_decode() else panic("{link} is garbled"))
}

// What the HTML has for this visitor alone.
fn shown_to(visitor: Machine, html: Str) -> Text {
  parts = html.split_text("data-for='").filter(part => part.starts_with("{visitor.name}'"))
  parts.map(part => part.text()).join("")
}

test "each visitor is offered the newest stable build that runs on their machine" (
  builds: [Build; 12],
  tool: PathTool,
  pin: Pin?,
) {
  set_time_limit(2m)
  project = project_of(builds, tool, [:button, setup("$ curl -O \{url}")])
  html = exported(match pin {
    none => project
    some(:hold(number)) => Project { ..project, held_at: number.text }
    some(:series(series)) => Project { ..project, series: series.text }
  })

  stable = builds.filter(build => build.trial is none and build.can_be_placed())
  allowed = stable.filter(build => pin?.allows(build.number) == true)
  top = allowed.max_by(build => Int(build.number))?.number else Number.ten
  for visitor in Machine.all {
    usable = stable.filter(build => build.runs_on(visitor) and Int(build.number) <= Int(top))
    newest = usable.max_by(build => Int(build.number))?.number
    wanted = usable.filter(build => build.number == newest).map(build => build.path())
    card = shown_to(visitor, html)
    if card.contains("Which processor") {
      expect visitor.processor is none and paths_in(card) == []
      continue
    }

    // Each file comes with its checksum, and the setup step fetches the one on the button.
    [button, ..] = paths_in(card) else {
      expect wanted == []
      continue
    }

    expect card.contains("class='dl-button' href='{mirror}{button}'")
    expect paths_in(card).last() == button
    expect Set.of(paths_in(card)) == Set.of(wanted.flat_map(path => [path, "{path}.sha256"]))
  }
}

test "the tables have each build once, newest first, and the rest are reported" (
  builds: [Build; 12],
  tool: PathTool,
) {
  set_time_limit(2m)
  project = project_of(builds, tool, [:file_table(:newer), :file_table(:default), :archive(true)])
  rows = paths_in(exported(project)).chunks(2).map(row => {
    expect row[1] == "{row[0]}.sha256"
    builds.first_where(build => build.path() == row[0]) else panic("{row[0]} wasn't listed")
  })

  placed = Set.of(builds.filter(build => build.can_be_placed()))
  expect Set.of(rows) == placed and rows.size == placed.size
  ranks = rows.map(build => (Int(build.number), build.trial is none))
  expect ranks == ranks.sorted().reversed()

  left = builds.filter(build => not build.can_be_placed()).map(build => build.path())
  expect Set.of(unplaced_in(project).keys())
    == Set.of(left.flat_map(path => [path, "{path}.sha256"]))
}

// The text of each element that starts this way, up to the next tag.
fn texts_after(start: Str, html: Str) -> List<Text> {
  html.split_text(start)[1..].map(rest => rest.cut('<').0.text())
}

test "each answer that a visitor can give is labeled with the machine that it picks" {
  (language, answers) = each(
    (
      Language.english,
      """
        windows Windows, macos macOS, linux Linux, android Android, ios iOS, harmony HarmonyOS,
        windows_x64 Intel / AMD 64-bit, windows_arm64 ARM 64-bit, windows_x86 Intel / AMD 32-bit,
        macos_arm64 Apple silicon, macos_x64 Intel, linux_x64 Intel / AMD 64-bit,
        linux_arm64 ARM 64-bit, linux_loong64 LoongArch, linux_riscv64 RISC-V,
        linux_x86 Intel / AMD 32-bit, linux_arm32 ARM 32-bit, android_arm64 ARM 64-bit,
        android_arm32 ARM 32-bit, ios ARM 64-bit, harmony ARM 64-bit
        """,
    ),
    (
      Language.chinese,
      """
        windows Windows, macos macOS, linux Linux, android Android, ios iOS, harmony 鸿蒙,
        windows_x64 Intel / AMD 64 位, windows_arm64 ARM 64 位, windows_x86 Intel / AMD 32 位,
        macos_arm64 Apple 芯片, macos_x64 Intel 芯片, linux_x64 Intel / AMD 64 位,
        linux_arm64 ARM 64 位, linux_loong64 龙芯 LoongArch, linux_riscv64 RISC-V,
        linux_x86 Intel / AMD 32 位, linux_arm32 ARM 32 位, android_arm64 ARM 64 位,
        android_arm32 ARM 32 位, ios ARM 64 位, harmony ARM 64 位
        """,
    ),
  )
  html = exported(Project { ..samples.desktop_app(), language })
  expect Set.of(texts_after("data-choose='", html).map(answer => answer.replace("'>", " ")))
    == Set.of(answers.split(',').list().map(answer => answer.trim().text()))
}

test "a table's row names its file's machine, and a test release has a badge" {
  builds = [
    Build { number: :ten, trial: :beta, platform: :linux_arm },
    Build { number: :nine, trial: none, platform: :mac_arm },
    Build { number: :one_ten, trial: none, platform: :mainframe },
    Build { number: :one_nine, trial: :candidate, platform: :windows_old },
  ]
  html = exported(project_of(builds, :find_files, [
    :file_table(:newer), :file_table(:default), :archive(true),
  ]))
  expect texts_after("'dl-system'>", html) == ["Linux", "macOS", "Linux", "Windows"]
  expect texts_after("'dl-processor'>", html)
    == ["ARM 32-bit", "Apple silicon", "s390x", "Intel / AMD 32-bit"]
  titles = html.split_text("'dl-label'>")[1..]
    .map(rest => (rest.cut('<').0.text(), rest.contains("'dl-badge'")))
  expect titles == [("10.0-beta.2", true), ("1.10", false), ("1.9-RC1", true)]
}

// The one file's link, or none if it's reported as unplaced.
fn link_from(listing: Str) -> Text? {
  var project = suggested_for(listing, address: "https://m.example/pub/", more_blocks: other_links)
  project.blocks.retain(block => block.content is :file_table(_))
  links = addresses_in(exported(project))
  expect links.size + unplaced_in(project).size == 1
  try links.first()
}

test "a pasted address isn't made into another" {
  spaced = "https://m.example/My%20App-1.0-win-x64.exe"
  expect link_from(spaced) == spaced
  expect link_from(`<a href="//cdn.example/a-1.0-win-x64.exe">a</a>`)
    == "https://cdn.example/a-1.0-win-x64.exe"
  expect link_from("ftp://m.example/a-1.0-win-x64.exe") is none
  expect link_from(`<a href="%B2%E2/a-1.0-win-x64.exe">a</a>`) is none
}

// How an address may start, and where a browser goes from https://m.example/pub/. There's no answer
// for one that the page can't link to.
table Start | pasted: Str                          | followed: Str? {
  relative  | "./1.0/"                             | "https://m.example/pub/1.0/"
  rooted    | "/app/"                              | "https://m.example/app/"
  whole     | "http://o.example:81/"               | "http://o.example:81/"
  capitals  | "HTTPS://o.example/"                 | "https://o.example/"
  no_scheme | "//o.example/"                       | "https://o.example/"
  encoded   | "https://o.example/%E7%A0%9A%20%25/" | "https://o.example/%E7%A0%9A%20%25/"
  gbk       | "https://o.example/%D1%E2/"          | none
  ftp       | "ftp://o.example/"                   | none
  password  | "https://a:b@o.example/"             | none
  backslash | `1.0\`                               | none
}

test "a pasted link leads where a browser would go, or is reported" {
  (start, is_html) = (each(Start.all), each(true, false))
  name = each("app-1.0-win-x64.exe", "My%20App-1.0-win-x64.exe")
  if not is_html and not start.pasted.contains("://") { return }

  address = "{start.pasted}{name}{each("", "#top")}"
  listing = if is_html { "<a href='{address}'>a</a>" } else { address }
  expect link_from(listing) == start.followed.map(folder => folder + name)
}
