// The project that's being edited, and all that follows from it.
import storage
import extra/undo
import ../output/compose { compose }
import ../output/report { find_unplaced }
import ../rules/listing
import ../rules/project { Project }
import ../rules/survey { Survey }
import ../samples/samples

var history = undo.History<Project>.new(max_steps: 200)

// The field that made the last change. More typing there joins the same step of Undo.
var last_field: Text? = none

live saved = storage.slot(
  "project",
  samples.desktop_app(),
  from_text: Project.read,
  on.outside_change: forget_history(),
)

pub live project = @saved.value
pub live can_undo = @history.can_undo()
pub live can_redo = @history.can_redo()

// These stand between the project and the survey, so that typing a title doesn't read every name
// again.
live listing_text = @project.listing
live marks = (@project.patterns, @project.glossary, @project.default_rule())

pub live listed = listing.parse(@listing_text)
pub live survey = Survey(@listed, @marks.0, @marks.1, @marks.2)
pub live page = compose(@project, @survey)
pub live base = @project.base(@listed.folder)
pub live choices = @project.choices_in(@listed.folder)
pub live unplaced = find_unplaced(@survey, @page)

pub fn change(make_change: fn(edit Project), typed_in: Text? = none) {
  var next = copy @project
  make_change(edit next)
  if next == @project { return }

  if typed_in is none or typed_in != @last_field { @history.record(@project) }
  @last_field = typed_in
  @saved.set(next)
}

pub fn undo_change() {
  var earlier = copy @project
  if @history.undo(edit earlier) { @saved.set(earlier) }
  @last_field = none
}

pub fn redo_change() {
  var later = copy @project
  if @history.redo(edit later) { @saved.set(later) }
  @last_field = none
}

// Otherwise Undo would erase what another tab has done.
fn forget_history() {
  @history.clear()
  @last_field = none
}
