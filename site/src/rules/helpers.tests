import ./project { Project }
import ./survey { Survey }
import ./catalog { Catalog, DefaultRule }
import ./checksums
import ./choices { Choice }
import ./download
import ./glossary { Glossary }
import ./guess { guess_pattern }
import ./listing { Entry }
import ./machine { System }
import ./reading
import ./pattern { Pattern, Role }
import ./suggest { suggest }

// Writes the marks out, as in "app-[release 1.2]-[system linux]".
pub fn sketch(pattern: Pattern) -> Text {
  runs = pattern.pieces.chunks_by(piece => piece.role).map(run => {
    text = run.map(piece => piece.text).join("")
    if run[0].role is some(role) { "[{role.name} {text}]" } else { text }
  })

  runs.join("")
}

// Clicks the first piece that has this text.
pub fn click(edit pattern: Pattern, text: Str, role: Role) {
  pattern.toggle(
    pattern.pieces.find_where(piece => piece.text == text) else panic("no {text}"),
    role,
  )
}

pub fn marked(path: Str, clicks: [(Str, Role)]) -> Pattern {
  var pattern = Pattern.unmarked(1, path)
  for (text, role) in clicks { click(edit pattern, text, role) }
  pattern
}

// The release, stage and machine that the path is read as, or else why it's stuck.
pub fn verdict(patterns: [Pattern], path: Str, words: Glossary = Glossary {}) -> Text {
  match reading.read_all([Entry { path }], patterns, words)[0].outcome {
    :understood(found, target) => "{found.release.label}, {found.release.stage.name}, {target.system.name}, {target.processor.name}"
    :stuck(_, problem) => problem.explain()
  }
}

// It has all three marks.
pub const full: List<Pattern> = [guess_pattern(1, "app-1.0-linux-x64.zip")]

// Reads names such as app-1.0-linux-x64.zip.
pub fn catalog_of(text: Str, rule: DefaultRule = :newest) -> Catalog {
  patterns = [guess_pattern(1, "app-1.0-linux-x64.zip")]
  readings = reading.read_all(listing.parse(text).entries, patterns, Glossary {})
  if readings.any(file => file.problem() is not none) { panic("a name has the wrong shape") }
  Catalog(download.downloads_from(readings, checksums.Index([])), rule)
}

pub fn survey_of(project: Project) -> Survey {
  Survey(listing.parse(project.listing), project.patterns, project.glossary, project.default_rule())
}

// A blank project with this listing, once Suggest has been pressed.
pub fn suggested_for(listing_text: Str) -> Project {
  var project = Project { listing: listing_text }
  project.patterns = suggest(survey_of(project).unread(), 1, project.glossary)
  project
}

// A listing with one file for each of these releases.
pub fn listing_of(releases: Str) -> Text {
  releases.words().list().map(release => "app-{release}-windows-x64.exe").join("\n")
}

pub fn following(series: Str, listing_text: Str) -> Project {
  Project { ..suggested_for(listing_text), series }
}

pub fn prefer(text: Str, audience: System? = none) -> Choice {
  Choice { id: 0, effect: :prefer, text, audience }
}

pub fn tables_only(text: Str, audience: System? = none) -> Choice {
  Choice { id: 0, effect: :tables_only, text, audience }
}

// A suggested project with these choices, each under an id of its own.
pub fn choosing(listing_text: Str, choices: [Choice]) -> Project {
  var project = suggested_for(listing_text)
  for at, choice in choices { project.choices.push(Choice { ..choice, id: at + 1 }) }
  project
}
