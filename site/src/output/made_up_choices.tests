// A crowded made-up listing, and a slow model of what button choices do to its cards. The model is
// written from the README's words, and shares no code with the rules.
import ../rules/choices { Effect }
import ../rules/machine { Machine, System }

// From the newest to the oldest.
pub table Era | text: Str | is_stable: Bool {
  newest      | "2.0"     | true
  candidate   | "2.0-rc1" | false
  middle      | "1.9"     | true
  oldest      | "1.8"     | true
}

// In the usual order. Buttons don't offer the last one's ending.
pub table Flavor | text: Str               | runs_on: Str {
  installer      | "windows-x64.exe"       | "windows_x64"
  debug          | "windows-x64-debug.exe" | "windows_x64"
  zip            | "windows-x64.zip"       | "windows_x64"
  lite           | "windows-x64-Lite.zip"  | "windows_x64"
  old_zip        | "windows-x86.zip"       | "windows_x86"
  mac_arm        | "macos-arm64.dmg"       | "macos_arm64"
  mac            | "macos-universal.dmg"   | "macos_arm64 macos_x64 macos"
  linux          | "linux-x64.zip"         | "linux_x64"
  debian         | "linux-x64.deb"         | "linux_x64"
  symbols        | "windows-x64.pdb"       | "windows_x64"
}

pub table Phrasing | text: Str {
  blank            | " "
  zip              | ".ZIP"
  exe              | "exe "
  deb              | "deb"
  debug            | "debug"
  lite             | "lite"
  intel            | "x64"
  part_of_intel    | "x6"
  arm              | "arm"
  universal        | "universal"
  newest           | "2.0"
  middle           | "1.9"
  candidate        | "rc1"
  symbols          | "pdb"
}

pub table Audience | system: System {
  windows          | :windows
  macos            | :macos
  linux            | :linux
}

pub data Item { era: Era, flavor: Flavor }
pub data Wish { effect: Effect, phrasing: Phrasing, audience: Audience? }

pub fn Item.name(self) -> Text { "app-{@era.text}-{@flavor.text}" }

fn Item.runs_on(self, visitor: Machine) -> Bool {
  @flavor.runs_on.words().any(name => name == visitor.name)
}

fn Item.may_run_on(self, visitor: Machine) -> Bool {
  is_hidden = visitor.system is not none and visitor.processor is none
  if is_hidden { @flavor.runs_on.starts_with(visitor.name) } else { @runs_on(visitor) }
}

// Puts a bar on each side of every word, number and sign.
fn barred(text: Str) -> Text {
  var result = "|", last = ""
  for char in text.lower_ascii().chars {
    kind = if char is 'a'..='z' { "letter" } else if char is '0'..='9' { "digit" } else { "" }
    if kind != "" and kind == last { result.truncate(result.size - 1) }
    result.add("{char}|")
    last = kind
  }

  result
}

fn Wish.applies(self, effect: Effect, item: Item, visitor: Machine) -> Bool {
  text = @phrasing.text.trim()
  @effect == effect
    and (@audience is none or @audience?.system == visitor.system)
    and text != ""
    and barred(item.name()).contains(barred(text))
}

pub type Note = no_build | none_recommended | none_recommended_between
pub data Card { names: List<Text> = [], note: Note? = none, is_question: Bool = false }

pub fn modeled_card(items: [Item], wishes: [Wish], visitor: Machine) -> Card {
  stable = Set.of(items.filter(item => item.era.is_stable and item.may_run_on(visitor)))
  var kept = List<Item>(), left = List<Item>()
  for item in stable {
    if wishes.any(wish => wish.applies(:tables_only, item, visitor)) {
      kept.push(item)
    } else if item.flavor != :symbols {
      left.push(item)
    }
  }

  era = left.min_by(item => Int(item.era))?.era else return Card {}
  var card = left.filter(item => item.era == era and item.runs_on(visitor))
  if card.is_empty() { return Card { is_question: true } }

  card.sort_by(item => Int(item.flavor))
  for wish in wishes.reversed() {
    card = card.filter(item => wish.applies(:prefer, item, visitor))
      + card.filter(item => not wish.applies(:prefer, item, visitor))
  }

  default = items.filter(item => item.era.is_stable).min_by(item => Int(item.era))?.era
  note: Note? = if default == era {
    none
  } else if kept.any(item => item.era == default) {
    :none_recommended
  } else if kept.any(item => Int(item.era) < Int(era)) {
    :none_recommended_between
  } else {
    :no_build
  }

  Card { names: card.map(item => item.name()), note }
}
