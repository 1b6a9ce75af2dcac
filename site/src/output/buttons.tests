// What button choices and a series do to the finished page.
import ../rules/checksums
import ../rules/choices { Choice }
import ../rules/helpers { choosing, following, prefer, survey_of, tables_only }
import ../rules/project { Block, Setup }
import ./compose { compose }
import ./helpers as page_helpers { on_card, shown, texts_in }
import ./made_up_choices { Card, Item, Note, Wish, modeled_card }
import ./report { find_unplaced }

const node_files = """
  v22.11.0/node-v22.11.0-x64.msi
  v22.11.0/node-v22.11.0-win-x64.zip
  v22.11.0/win-x64/node.exe
  v22.11.0/win-x64/node_pdb.zip
  """

test "a Prefer puts its file on the button, and the setup steps speak of it" {
  expect on_card(choosing(node_files, []), :windows_x64)[0] == "node.exe"

  var project = choosing(node_files, [prefer(".MSI")])
  project.blocks.push(Block { id: 5, content: :setup(Setup { steps: "Run \{file}" }) })
  expect on_card(project, :windows_x64)
    == ["node-v22.11.0-x64.msi", "node.exe", "node_pdb.zip", "node-v22.11.0-win-x64.zip"]
  expect shown(project, "", :windows_x64).has("Run node-v22.11.0-x64.msi")
}

const editions = """
  app-2.0-windows-x64.exe app-2.0-windows-x64.zip
  app-2.0-windows-x64-lite.exe app-2.0-windows-x64-lite.zip
  app-2.0-linux-x64.AppImage app-2.0-linux-x64.zip
  """

test "the next Prefer breaks ties, and one for Windows leaves Linux alone" {
  (lite, zip) = (prefer("lite"), prefer("zip", audience: :windows))
  (choices, endings) = each(
    ([lite, zip], ["-lite.zip", "-lite.exe", ".zip", ".exe"]),
    ([zip, lite], ["-lite.zip", ".zip", "-lite.exe", ".exe"]),
  )
  project = choosing(editions, choices)
  expect on_card(project, :windows_x64) == endings.map(ending => "app-2.0-windows-x64{ending}")
  expect on_card(project, :linux_x64)[0] == "app-2.0-linux-x64.AppImage"
}

test "a Prefer brings in no file of another release or machine, nor one with a strange ending" {
  listing = """
    app-2.0-windows-x64.exe app-2.0-windows-arm64.zip app-2.0-windows-x64.pdb
    app-1.9-windows-x64.zip app-2.1-rc1-windows-x64.zip
    """
  project = choosing(listing, [prefer(each("zip", "pdb"))])
  expect on_card(project, :windows_x64) == ["app-2.0-windows-x64.exe"]
  expect on_card(project, :windows_arm64) == ["app-2.0-windows-arm64.zip"]
}

const macs = "app-2.0-macos-universal.dmg app-2.0-macos-arm64.dmg app-2.0-macos-x64.dmg"

test "a Prefer chooses between a universal file and a Mac's own" {
  (text, builds) = each(
    ("universal", ["universal", "universal", "universal"]),
    ("arm64", ["arm64", "x64", "universal"]),
  )
  project = choosing(macs, [prefer(text)])
  expect [Machine.macos_arm64, :macos_x64, :macos].map(visitor => on_card(project, visitor)[0])
    == builds.map(build => "app-2.0-macos-{build}.dmg")
}

test "a file that's kept to the tables leaves the card, and is unplaced if no table has it" {
  var project = choosing(node_files, [prefer(".MSI"), tables_only("pdb")])
  expect on_card(project, :windows_x64)
    == ["node-v22.11.0-x64.msi", "node.exe", "node-v22.11.0-win-x64.zip"]
  expect shown(project, "dl-name", :unknown).size == 4

  project.blocks.retain(block => block.content is :button)
  survey = survey_of(project)
  expect find_unplaced(survey, compose(project, survey)).keys() == ["v22.11.0/win-x64/node_pdb.zip"]
}

test "a file takes its checksum off the card, and keeps it in the table" {
  listing = "a-1.0-win-x64.exe\na-1.0-win-x64.exe.md5\na-1.0-win-x64.zip\na-1.0-win-x64.zip.sha256"
  project = choosing(listing, [tables_only("exe"), tables_only("sha256")])
  expect shown(project, "dl-check", :windows_x64) == ["SHA-256", "MD5", "SHA-256"]
}

const with_debug = """
  app-2.0-windows-x64.exe app-2.0-windows-x86-debug.zip
  app-1.9-windows-x86.exe app-2.0-linux-x64-debug.zip
  """

const no_button = "There's no recommended download for this machine."

test "a Tables only that's blank, or is part of a word, changes nothing" {
  (plain, project) =
    (choosing(with_debug, []), choosing(with_debug, [tables_only(each("deb", ""))]))
  expect compose(project, survey_of(project)) == compose(plain, survey_of(plain))
}

test "Tables only beats a Prefer, and leaves a machine an older release or no button" {
  project = choosing(with_debug, [prefer("debug"), tables_only("debug")])
  expect shown(project, "dl-heading", :unknown)[0] == "All files for 2.0"
  expect shown(project, "dl-name", :unknown).count(name => name.contains("2.0")) == 3
  expect on_card(project, :windows_x86) == ["app-1.9-windows-x86.exe"]
  expect shown(project, "dl-question", each(Machine.linux_x64, Machine.linux)) == [no_button]
}

test "the default stays, though all its files are kept to the tables" {
  project = choosing(with_debug, [tables_only("2.0")])
  expect shown(project, "dl-heading", :unknown)[0] == "All files for 2.0"
  expect shown(project, "dl-question", :windows_x64) == [no_button]
}

test "with no universal file on their card, a visitor is asked for their processor" {
  expect shown(choosing(macs, [tables_only("universal")]), "dl-question", :macos)
    == ["Which processor does it have?"]

  (plain, project) =
    (choosing(macs, []), choosing(macs, [tables_only("universal", audience: :windows)]))
  expect compose(project, survey_of(project)) == compose(plain, survey_of(plain))
}

test "a choice doesn't see the listed folder's own path" {
  listing = """
    /srv/debug/app
    /srv/debug/app/debug/app-1.0-windows-x64.exe
    /srv/debug/app/app-1.0-windows-x64.zip
    /srv/debug/app/app-1.0-windows-x64-便携版.zip
    """
  (plain, portable) = ("app-1.0-windows-x64.zip", "app-1.0-windows-x64-便携版.zip")
  expect on_card(choosing(listing, [tables_only("debug")]), :windows_x64) == [plain, portable]
  expect on_card(choosing(listing, [tables_only("debug"), prefer("便携")]), :windows_x64)
    == [portable, plain]
}

test "nor does it see the folder's address, in a pasted link that starts with that" {
  start = each("", "/my%20debug/", "https://debug.example/my%20debug/")
  links = ["debug/app-1.0-windows-x64.exe", "app-1.0-windows-x64.zip"].map(
    path => "<a href='{start}{path}'>app</a>"
  )
  var project = choosing(links.join("\n"), [tables_only("debug")])
  project.address = each("https://debug.example/my debug", "https://debug.example/my%20debug/")
  expect on_card(project, :windows_x64) == ["app-1.0-windows-x64.zip"]
}

// In English, and then in Chinese.
fn notes_on(listing: Str, visitor: Machine) -> List<Text> {
  var project = choosing(listing, [tables_only("debug")])
  project.blocks.retain(block => block.content is :button)
  Language.all.flat_map(language => shown(Project { ..project, language }, "dl-note", visitor))
}

const none_recommended: List<Text> = [
  "No file of 2.0 is recommended for this machine. 1.9 is the latest stable release before it that has a recommended one.",
  "2.0 没有推荐用于此设备的文件，此前最近一个有推荐文件的稳定版是 1.9。",
]

test "the note doesn't say that there's no build, when the default's is kept to the tables" {
  expect notes_on(with_debug, :windows_x86) == none_recommended
  expect notes_on(with_debug, :windows_x64) == []
}

test "nor does it say so to a visitor whose hidden processor may be the one that it's for" {
  listing = "app-2.0-macos-arm64-debug.dmg app-1.9-macos-universal.dmg"
  expect notes_on(listing, each(Machine.macos, Machine.macos_arm64)) == none_recommended
  expect notes_on(listing, :macos_x64)[0]
    == "2.0 has no build for this machine. 1.9 is the latest stable release before it that has one."
}

test "the note doesn't call a release the latest with a build, when a later one's is kept back" {
  ends = "app-2.0-windows-x64.exe app-1.8-windows-x86.exe"
  expect notes_on("{ends} app-1.9-windows-x86-debug.exe", :windows_x86) == [
    "2.0 has no build for this machine. 1.8 is the latest stable release before it that has a recommended one.",
    "2.0 没有适用于此设备的文件，此前最近一个有推荐文件的稳定版是 1.8。",
  ]
  expect notes_on("{ends} app-1.9-rc1-windows-x86-debug.exe", :windows_x86)
    == notes_on(ends, :windows_x86)
}

fn card_on(page: Node, visitor: Machine) -> Card {
  note = texts_in([page], "dl-note", visitor)
    .first()
    .map(text => if text.starts_with("No file of") {
      Note.none_recommended
    } else if text.ends_with("a recommended one.") {
      Note.none_recommended_between
    } else {
      Note.no_build
    })

  is_question = texts_in([page], "dl-question", visitor).has("Which processor does it have?")
  Card { names: texts_in([page], "dl-name", visitor), note, is_question }
}

test "whatever the choices, each card is the model's, and the tables are as with none" (
  items: [Item; 16],
  wishes: [Wish; 4],
) {
  set_time_limit(2m)
  plain = choosing(items.map(item => item.name()).join("\n"), [])
  survey = survey_of(plain)
  expect survey.readings.all(file => file.problem() is none)

  choices = wishes.map(wish => Choice {
    id: 0,
    effect: wish.effect,
    text: wish.phrasing.text,
    audience: wish.audience?.system,
  })

  blocks = [plain.blocks[0], Block { id: 5, content: :setup(Setup { steps: "$ run \{file}" }) }]
  page = compose(Project { ..plain, choices, blocks }, survey)
  for visitor in Machine.all {
    card = modeled_card(items, wishes, visitor)
    expect (visitor, card_on(page, visitor)) == (visitor, card)
    expect texts_in([page], "dl-command", visitor).first()
      == card.names.first().map(name => "run {name}")
  }

  tables = Project { ..plain, blocks: plain.blocks[1..] }
  expect compose(Project { ..tables, choices }, survey) == compose(tables, survey)
}

test "a machine that a series has no file for gets an older release, and never a newer one" {
  project = following(
    "22",
    "app-23.1.0-windows-arm64.exe app-22.11.0-windows-x64.exe app-20.18.0-windows-x86.exe",
  )
  expect on_card(project, :windows_x64) == ["app-22.11.0-windows-x64.exe"]
  expect on_card(project, :windows_x86) == ["app-20.18.0-windows-x86.exe"]
  expect shown(project, "dl-note", :windows_x86) == [
    "22.11.0 has no build for this machine. 20.18.0 is the latest stable release before it that has one.",
  ]
  expect on_card(project, :windows_arm64) == []
}

test "a package's revision is no part of its series, and the button takes the higher one" {
  listing = "app_3.5-1_amd64.deb app_3.5-2_amd64.deb app_3.6-1_amd64.deb"
  expect shown(following("3.5", listing), "dl-action", :linux_x64) == ["Download 3.5"]
  expect on_card(following("3.5", listing), :linux_x64)[0] == "app_3.5-2_amd64.deb"
  expect on_card(following("3.5.1", listing), :linux_x64) == ["app_3.6-1_amd64.deb"]
}

// No machine's name and no stage's is made of these.
type Letters = q | z | lz | qcow | sha | crc | xxh | blake

table Wrapped | ending: Str {
  nothing     | ""
  zip         | ".zip"
  tarball     | ".tar.gz"
  strange     | ".rar"
}

test "no ending with digits is on a card, unless buttons offer it" (
  wrapped: Wrapped,
  letters: Letters,
  number: u16,
  part: u8,
) {
  endings: List<Text> = [
    "{letters.name}{number}",
    "{letters.name}{number}sum".upper_ascii(),
    "{letters.name}32",
    (part % 100).zero_pad(3),
    "p7s",
  ]
  odd = endings.map(ending => "app-1.0-linux-x64{wrapped.ending}.{ending}")
  project = choosing((["app-1.0-linux-x64.sh"] + odd).join("\n"), [])
  expect on_card(project, :linux_x64) == ["app-1.0-linux-x64.sh"]
  for path in odd {
    expect checksums.is_check(path) or shown(project, "dl-name", :unknown).has(path)
  }
}

table Twin     | path: Str {
  build        | "app-1.0-linux-x64.tar.gz"
  newer        | "app-2.0-linux-x64.tar.gz"
  package      | "app-2.0-linux-x64.deb"
  dotted       | "app-2.0.macos.arm64.tar.gz"
  source       | "app-2.0.tar.gz"
  own_check    | "app-2.0-linux-x64.tar.gz.sha256"
  own_sum      | "app-2.0-linux-x64.deb.sha256sum"
  stem_check   | "app-1.0-linux-x64.sha256"
  source_check | "app-2.0.tar.gz.sha256"
  list         | "SHA256SUMS"
  signed_list  | "SHA256SUMS.asc"
}

test "a .tar.bz2 is shown as a .tar.gz is, and a .sha384 as a .sha256 is" (twins: [Twin; 7]) {
  listing = twins.map(twin => twin.path).join("\n")
  var plain = choosing(listing, []), other = choosing(with_digits(listing), [])
  setup = Block { id: 5, content: :setup(Setup { steps: "$ \{verify}" }) }
  plain.blocks.push(setup)
  other.blocks.push(setup)
  for class in "dl-name dl-facts dl-check dl-system dl-command".words() {
    for visitor in [Machine.linux_x64, :macos_arm64] {
      expect shown(other, class, visitor) == shown(plain, class, visitor).map(with_digits)
    }
  }
}

fn with_digits(text: Str) -> Text { text.replace(".gz", ".bz2").replace("256", "384") }
