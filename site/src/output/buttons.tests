// What button choices do to the finished page.
import ../rules/helpers { choosing, prefer, survey_of }
import ../rules/project { Block, Setup }
import ./compose { compose }

// The text of each element or link of this class that the visitor can see.
fn texts_in(nodes: [Node], wanted: Str, visitor: Machine) -> List<Text> {
  nodes.flat_map(node => match node {
    :element(_, class, [:text(text)]) | :link(_, class, [:text(text)]) if class == wanted => [text]
    :element(_, _, children) | :link(_, _, children) | :fold(_, children) =>
      texts_in(children, wanted, visitor)
    :only_for(machine, children) if machine == visitor => texts_in(children, wanted, visitor)
    else => []
  })
}

fn shown(project: Project, class: Str, visitor: Machine) -> List<Text> {
  texts_in([compose(project, survey_of(project))], class, visitor)
}

// The files on the visitor's card, with the button's first.
fn on_card(project: Project, visitor: Machine) -> List<Text> {
  shown(Project { ..project, blocks: [Block { id: 1, content: :button }] }, "dl-name", visitor)
}

const node_files = """
  v22.11.0/node-v22.11.0-x64.msi
  v22.11.0/node-v22.11.0-win-x64.zip
  v22.11.0/win-x64/node.exe
  v22.11.0/win-x64/node_pdb.zip
  """

test "a Prefer puts its file on the button, and the setup steps speak of it" {
  expect on_card(choosing(node_files, []), :windows_x64)[0] == "node.exe"

  var project = choosing(node_files, [prefer(".MSI")])
  project.blocks.push(Block { id: 5, content: :setup(Setup { steps: "Run \{file}" }) })
  expect on_card(project, :windows_x64)
    == ["node-v22.11.0-x64.msi", "node.exe", "node_pdb.zip", "node-v22.11.0-win-x64.zip"]
  expect shown(project, "", :windows_x64).has("Run node-v22.11.0-x64.msi")
}

const editions = """
  app-2.0-windows-x64.exe app-2.0-windows-x64.zip
  app-2.0-windows-x64-lite.exe app-2.0-windows-x64-lite.zip
  app-2.0-linux-x64.AppImage app-2.0-linux-x64.zip
  """

test "the next Prefer breaks ties, and one for Windows leaves Linux alone" {
  (lite, zip) = (prefer("lite"), prefer("zip", audience: :windows))
  (choices, endings) = each(
    ([lite, zip], ["-lite.zip", "-lite.exe", ".zip", ".exe"]),
    ([zip, lite], ["-lite.zip", ".zip", "-lite.exe", ".exe"]),
  )
  project = choosing(editions, choices)
  expect on_card(project, :windows_x64) == endings.map(ending => "app-2.0-windows-x64{ending}")
  expect on_card(project, :linux_x64)[0] == "app-2.0-linux-x64.AppImage"
}

test "a Prefer brings in no file of another release or machine, nor one with a strange ending" {
  listing = """
    app-2.0-windows-x64.exe app-2.0-windows-arm64.zip app-2.0-windows-x64.pdb
    app-1.9-windows-x64.zip app-2.1-rc1-windows-x64.zip
    """
  project = choosing(listing, [prefer(each("zip", "pdb"))])
  expect on_card(project, :windows_x64) == ["app-2.0-windows-x64.exe"]
  expect on_card(project, :windows_arm64) == ["app-2.0-windows-arm64.zip"]
}

const macs = "app-2.0-macos-universal.dmg app-2.0-macos-arm64.dmg app-2.0-macos-x64.dmg"

test "a Prefer chooses between a universal file and a Mac's own" {
  (text, builds) = each(
    ("universal", ["universal", "universal", "universal"]),
    ("arm64", ["arm64", "x64", "universal"]),
  )
  project = choosing(macs, [prefer(text)])
  expect [Machine.macos_arm64, :macos_x64, :macos].map(visitor => on_card(project, visitor)[0])
    == builds.map(build => "app-2.0-macos-{build}.dmg")
}

const saved_before_choices = `{"title":"","tagline":"","mirror":"","address":"","language":"english","accent":"cinnabar","listing":"app-2.0-windows-x64.exe app-2.0-windows-x64.zip app-1.9-windows-x86.exe","patterns":[{"id":1,"pieces":[{"text":"app"},{"text":"-"},{"text":"2.0","role":"release"},{"text":"-"},{"text":"windows","role":"system"},{"text":"-"},{"text":"x64","role":"processor"}],"ending":"exe","system":"windows"}],"glossary":{"systems":{},"processors":{},"stable_words":[]},"held_at":"","blocks":[{"id":1,"content":"button","heading":""},{"id":2,"content":{"file_table":"default"},"heading":""},{"id":3,"content":{"file_table":"newer"},"heading":""},{"id":4,"content":{"archive":true},"heading":""}]}`

test "a project that was saved before there were choices has none, and the same page" {
  project = Project.read(saved_before_choices) else panic("it was saved by this builder")
  (exe, zip, older) =
    ("app-2.0-windows-x64.exe", "app-2.0-windows-x64.zip", "app-1.9-windows-x86.exe")
  expect project.choices == []
  expect on_card(project, :windows_x64) == [exe, zip] and on_card(project, :windows_x86) == [older]
  expect shown(project, "dl-name", :unknown) == [exe, zip, older]
  expect shown(project, "dl-note", :windows_x86) == [
    "2.0 has no build for this machine. 1.9 is the latest stable release before it that has one.",
  ]
}
