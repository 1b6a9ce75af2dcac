// What button choices do to the finished page.
import ../rules/choices { Choice }
import ../rules/helpers as rule_helpers { prefer, setup, suggested_for, survey_of, tables_only }
import ../rules/machine { Machine }
import ../rules/project { Block, Language, Project }
import ./compose { compose }
import ./helpers { on_card, page_of, shown, texts_in, unplaced_in }
import ./made_up_choices { Card, Item, Note, Wish, modeled_card }
import ./node { Node }

const node_files = """
  v22.11.0/node-v22.11.0-x64.msi
  v22.11.0/node-v22.11.0-win-x64.zip
  v22.11.0/win-x64/node.exe
  v22.11.0/win-x64/node_pdb.zip
  """

test "a Prefer puts its file on the button, and the setup steps speak of it" {
  expect on_card(suggested_for(node_files), :windows_x64)[0] == "node.exe"

  project =
    suggested_for(node_files, choices: [prefer(".MSI")], more_blocks: [setup("Run \{file}")])
  expect on_card(project, :windows_x64)
    == ["node-v22.11.0-x64.msi", "node.exe", "node_pdb.zip", "node-v22.11.0-win-x64.zip"]
  expect shown(project, "", :windows_x64).has("Run node-v22.11.0-x64.msi")
}

const editions = """
  app-2.0-windows-x64.exe app-2.0-windows-x64.zip
  app-2.0-windows-x64-lite.exe app-2.0-windows-x64-lite.zip
  app-2.0-linux-x64.AppImage app-2.0-linux-x64.zip
  """

test "the next Prefer breaks ties, and one for Windows leaves Linux alone" {
  (lite, zip) = (prefer("lite"), prefer("zip", audience: :windows))
  (choices, endings) = each(
    ([lite, zip], ["-lite.zip", "-lite.exe", ".zip", ".exe"]),
    ([zip, lite], ["-lite.zip", ".zip", "-lite.exe", ".exe"]),
  )
  project = suggested_for(editions, choices: choices)
  expect on_card(project, :windows_x64) == endings.map(ending => "app-2.0-windows-x64{ending}")
  expect on_card(project, :linux_x64)[0] == "app-2.0-linux-x64.AppImage"
}

test "a Prefer brings in no file of another release or machine, nor one with a strange ending" {
  listing = """
    app-2.0-windows-x64.exe app-2.0-windows-arm64.zip app-2.0-windows-x64.pdb
    app-1.9-windows-x64.zip app-2.1-rc1-windows-x64.zip
    """
  project = suggested_for(listing, choices: [prefer(each("zip", "pdb"))])
  expect on_card(project, :windows_x64) == ["app-2.0-windows-x64.exe"]
  expect on_card(project, :windows_arm64) == ["app-2.0-windows-arm64.zip"]
}

const macs = "app-2.0-macos-universal.dmg app-2.0-macos-arm64.dmg app-2.0-macos-x64.dmg"

test "a Prefer chooses between a universal file and a Mac's own" {
  (text, builds) = each(
    ("universal", ["universal", "universal", "universal"]),
    ("arm64", ["arm64", "x64", "universal"]),
  )
  project = suggested_for(macs, choices: [prefer(text)])
  expect [Machine.macos_arm64, :macos_x64, :macos].map(visitor => on_card(project, visitor)[0])
    == builds.map(build => "app-2.0-macos-{build}.dmg")
}

test "a file that's kept to the tables leaves the card, and is unplaced if no table has it" {
  var project = suggested_for(node_files, choices: [prefer(".MSI"), tables_only("pdb")])
  expect on_card(project, :windows_x64)
    == ["node-v22.11.0-x64.msi", "node.exe", "node-v22.11.0-win-x64.zip"]
  expect shown(project, "dl-name", :unknown).size == 4

  project.blocks.retain(block => block.content is :button)
  expect unplaced_in(project).keys() == ["v22.11.0/win-x64/node_pdb.zip"]
}

test "a file takes its checksum off the card, and keeps it in the table" {
  listing = "a-1.0-win-x64.exe\na-1.0-win-x64.exe.md5\na-1.0-win-x64.zip\na-1.0-win-x64.zip.sha256"
  project = suggested_for(listing, choices: [tables_only("exe"), tables_only("sha256")])
  expect shown(project, "dl-check", :windows_x64) == ["SHA-256", "MD5", "SHA-256"]
}

const with_debug = """
  app-2.0-windows-x64.exe app-2.0-windows-x86-debug.zip
  app-1.9-windows-x86.exe app-2.0-linux-x64-debug.zip
  """

const no_button = "There's no recommended download for this machine."

test "a Tables only that's blank, or is part of a word, changes nothing" {
  (plain, project) =
    (suggested_for(with_debug), suggested_for(with_debug, choices: [tables_only(each("deb", ""))]))
  expect page_of(project) == page_of(plain)
}

test "Tables only beats a Prefer, and leaves a machine an older release or no button" {
  project = suggested_for(with_debug, choices: [prefer("debug"), tables_only("debug")])
  expect shown(project, "dl-heading", :unknown)[0] == "All files for 2.0"
  expect shown(project, "dl-name", :unknown).count(name => name.contains("2.0")) == 3
  expect on_card(project, :windows_x86) == ["app-1.9-windows-x86.exe"]
  expect shown(project, "dl-question", each(Machine.linux_x64, Machine.linux)) == [no_button]
}

test "the default stays, though all its files are kept to the tables" {
  project = suggested_for(with_debug, choices: [tables_only("2.0")])
  expect shown(project, "dl-heading", :unknown)[0] == "All files for 2.0"
  expect shown(project, "dl-question", :windows_x64) == [no_button]
}

test "with no universal file on their card, a visitor is asked for their processor" {
  expect shown(suggested_for(macs, choices: [tables_only("universal")]), "dl-question", :macos)
    == ["Which processor does it have?"]

  (plain, project) = (
    suggested_for(macs),
    suggested_for(macs, choices: [tables_only("universal", audience: :windows)]),
  )
  expect page_of(project) == page_of(plain)
}

test "a choice doesn't see the listed folder's own path" {
  listing = """
    /srv/debug/app
    /srv/debug/app/debug/app-1.0-windows-x64.exe
    /srv/debug/app/app-1.0-windows-x64.zip
    /srv/debug/app/app-1.0-windows-x64-便携版.zip
    """
  (plain, portable) = ("app-1.0-windows-x64.zip", "app-1.0-windows-x64-便携版.zip")
  expect on_card(suggested_for(listing, choices: [tables_only("debug")]), :windows_x64)
    == [plain, portable]
  expect on_card(
    suggested_for(listing, choices: [tables_only("debug"), prefer("便携")]),
    :windows_x64,
  ) == [portable, plain]
}

test "nor does it see the folder's address, in a pasted link that starts with that" {
  start = each("", "/my%20debug/", "https://debug.example/my%20debug/")
  links = ["debug/app-1.0-windows-x64.exe", "app-1.0-windows-x64.zip"].map(
    path => "<a href='{start}{path}'>app</a>"
  )
  var project = suggested_for(links.join("\n"), choices: [tables_only("debug")])
  project.address = each("https://debug.example/my debug", "https://debug.example/my%20debug/")
  expect on_card(project, :windows_x64) == ["app-1.0-windows-x64.zip"]
}

// In English, and then in Chinese.
fn notes_on(listing: Str, visitor: Machine) -> List<Text> {
  var project = suggested_for(listing, choices: [tables_only("debug")])
  project.blocks.retain(block => block.content is :button)
  Language.all.flat_map(language => shown(Project { ..project, language }, "dl-note", visitor))
}

const none_recommended: List<Text> = [
  "No file of 2.0 is recommended for this machine. 1.9 is the latest stable release before it that has a recommended one.",
  "2.0 没有推荐用于此设备的文件，此前最近一个有推荐文件的稳定版是 1.9。",
]

test "the note doesn't say that there's no build, when the default's is kept to the tables" {
  expect notes_on(with_debug, :windows_x86) == none_recommended
  expect notes_on(with_debug, :windows_x64) == []
}

test "nor does it say so to a visitor whose hidden processor may be the one that it's for" {
  listing = "app-2.0-macos-arm64-debug.dmg app-1.9-macos-universal.dmg"
  expect notes_on(listing, each(Machine.macos, Machine.macos_arm64)) == none_recommended
  expect notes_on(listing, :macos_x64)[0]
    == "2.0 has no build for this machine. 1.9 is the latest stable release before it that has one."
}

test "the note doesn't call a release the latest with a build, when a later one's is kept back" {
  ends = "app-2.0-windows-x64.exe app-1.8-windows-x86.exe"
  expect notes_on("{ends} app-1.9-windows-x86-debug.exe", :windows_x86) == [
    "2.0 has no build for this machine. 1.8 is the latest stable release before it that has a recommended one.",
    "2.0 没有适用于此设备的文件，此前最近一个有推荐文件的稳定版是 1.8。",
  ]
  expect notes_on("{ends} app-1.9-rc1-windows-x86-debug.exe", :windows_x86)
    == notes_on(ends, :windows_x86)
}

fn card_on(page: Node, visitor: Machine) -> Card {
  note = texts_in([page], "dl-note", visitor)
    .first()
    .map(text => if text.starts_with("No file of") {
      Note.none_recommended
    } else if text.ends_with("a recommended one.") {
      Note.none_recommended_between
    } else {
      Note.no_build
    })

  is_question = texts_in([page], "dl-question", visitor).has("Which processor does it have?")
  Card { names: texts_in([page], "dl-name", visitor), note, is_question }
}

test "whatever the choices, each card is the model's, and the tables are as with none" (
  items: [Item; 16],
  wishes: [Wish; 4],
) {
  set_time_limit(2m)
  plain = suggested_for(items.map(item => item.name()).join("\n"))
  survey = survey_of(plain)
  expect survey.readings.all(file => file.problem() is none)

  choices = wishes.map(wish => Choice {
    id: 0,
    effect: wish.effect,
    text: wish.phrasing.text,
    audience: wish.audience?.system,
  })

  blocks = [plain.blocks[0], Block { id: 5, content: setup("$ run \{file}") }]
  page = compose(Project { ..plain, choices, blocks }, survey)
  for visitor in Machine.all {
    card = modeled_card(items, wishes, visitor)
    expect (visitor, card_on(page, visitor)) == (visitor, card)
    expect texts_in([page], "dl-command", visitor).first()
      == card.names.first().map(name => "run {name}")
  }

  tables = Project { ..plain, blocks: plain.blocks[1..] }
  expect compose(Project { ..tables, choices }, survey) == compose(tables, survey)
}
