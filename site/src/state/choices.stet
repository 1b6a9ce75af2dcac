// The changes that can be made to the project's button choices.
import extra/sortable { Move }
import ../rules/choices { Choice, Effect }
import ../rules/ids
import ./editor

pub fn add(effect: Effect) {
  id = ids.next_in(editor.project.choices)
  editor.change(project => project.choices.push(Choice { id, effect }))
  Window.focus("choice-{id}")
}

pub fn change(id: Int, make_change: fn(edit Choice), typed_in: Str? = none) {
  editor.change(
    project => ids.change(edit project.choices, id, make_change),
    typed_in: typed_in.map(field => "{field} of choice {id}"),
  )
}

pub fn reorder(move: Move<Int>) {
  editor.change(project => move.apply(edit project.choices, choice => choice.id))
}

pub fn remove(id: Int) {
  editor.change(project => ids.remove(edit project.choices, [id]))
  Window.focus("button-choices")
}
