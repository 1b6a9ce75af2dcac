// Makes the patterns, projects and catalogs that tests start from.
import ./catalog { Catalog, DefaultRule }
import ./choices { Choice }
import ./glossary { Glossary }
import ./guess { guess_pattern }
import ./ids
import ./listing { Entry }
import ./machine { System }
import ./pattern { Pattern, Role }
import ./project { Block, Content, Project, Setup }
import ./reading
import ./suggest { suggest }
import ./survey { Survey }

// Writes the marks out, as in "app-[release 1.2]-[system linux]".
pub fn sketch(pattern: Pattern) -> Text {
  runs = pattern.pieces.chunks_by(piece => piece.role).map(run => {
    text = run.map(piece => piece.text).join("")
    if run[0].role is some(role) { "[{role.name} {text}]" } else { text }
  })

  runs.join("")
}

// Clicks the first piece that has this text.
pub fn click(edit pattern: Pattern, text: Str, role: Role) {
  pattern.toggle(
    pattern.pieces.find_where(piece => piece.text == text) else panic("no {text}"),
    role,
  )
}

pub fn marked(path: Str, clicks: [(Str, Role)]) -> Pattern {
  var pattern = Pattern.unmarked(1, path)
  for (text, role) in clicks { click(edit pattern, text, role) }
  pattern
}

// The release, stage and machine that the path is read as, or else why it's stuck.
pub fn verdict(patterns: [Pattern], path: Str, words: Glossary = Glossary {}) -> Text {
  match reading.read_all([Entry { path }], patterns, words)[0].outcome {
    :understood(found, target) => "{found.release.label}, {found.release.stage.name}, {target.system.name}, {target.processor.name}"
    :stuck(_, problem) => problem.explain()
  }
}

// It has all three marks.
pub const full: List<Pattern> = [guess_pattern(1, "app-1.0-linux-x64.zip")]

pub fn survey_of(project: Project) -> Survey {
  Survey(listing.parse(project.listing), project.patterns, project.glossary, project.default_rule())
}

// A blank project with this listing, once Suggest has been pressed. Each choice, and each block
// that's added to the usual ones, gets an id of its own.
pub fn suggested_for(
  listing_text: Str,
  address: Str = "",
  series: Text? = none,
  choices: [Choice] = [],
  more_blocks: [Content] = [],
) -> Project {
  var project = Project { listing: listing_text, address, series }
  project.patterns = suggest(survey_of(project).unread(), 1, project.glossary)
  for choice in choices {
    project.choices.push(Choice { ..choice, id: ids.next_in(project.choices) })
  }

  for content in more_blocks {
    project.blocks.push(Block { id: ids.next_in(project.blocks), content })
  }

  project
}

// The catalog of that project. Every name has to be understood.
pub fn catalog_of(listing_text: Str, rule: DefaultRule = :newest) -> Catalog {
  var project = suggested_for(listing_text)
  project.choose_default(rule)
  survey = survey_of(project)
  for file in survey.readings {
    if file.problem() is some(problem) { panic("{file.entry.path}: {problem.explain()}") }
  }

  survey.catalog
}

// A listing with one file for each of these releases.
pub fn listing_of(releases: Str) -> Text {
  releases.words().list().map(release => "app-{release}-windows-x64.exe").join("\n")
}

pub fn setup(steps: Str) -> Content { :setup(Setup { steps }) }

pub fn prefer(text: Str, audience: System? = none) -> Choice {
  Choice { id: 0, effect: :prefer, text, audience }
}

pub fn tables_only(text: Str, audience: System? = none) -> Choice {
  Choice { id: 0, effect: :tables_only, text, audience }
}
