// The changes that can be made to the project's patterns.
import widgets/toasts
import ../rules/guess { guess_pattern }
import ../rules/ids
import ../rules/pattern { Pattern }
import ../rules/reading { Reading }
import ../rules/suggest { suggest }
import ./editor
import ./workspace

// The files that each pattern matched, by its id.
pub live matches: Map<Int?, List<Reading>> =
  editor.survey.readings.group_by(file => file.found()?.pattern_id)

pub live unused =
  editor.project.patterns.map(pattern => pattern.id).filter(id => not @matches.has(id))

pub fn change(id: Int, make_change: fn(edit Pattern)) {
  editor.change(project => ids.change(edit project.patterns, id, make_change))
}

pub fn remove(unwanted: List<Int>) {
  editor.change(project => ids.remove(edit project.patterns, unwanted))
}

// A name that's marked by hand goes first, so that its marks win over any other pattern's.
pub fn start_from(path: Str) {
  guess = guess_pattern(ids.next_in(editor.project.patterns), path)
  existing =
    editor.project.patterns.first_where(pattern => pattern.example() == guess.example())?.id
  if existing is none { editor.change(project => project.patterns.insert(0, guess)) }
  show(existing else guess.id)
}

pub fn suggest_for_unread() {
  found =
    suggest(editor.survey.unread(), ids.next_in(editor.project.patterns), editor.project.glossary)
  first = found.first()
    else return toasts.show("No release number could be found in these names.", kind: :warning)
  editor.change(project => project.patterns.extend(found))
  toasts.show("Guessed {found.size.with_noun("pattern", "patterns")}. Check the marks.")
  show(first.id)
}

pub fn show(id: Int) { workspace.jump_to(:names, focus_on: "pattern-{id}") }
