// The changes that can be made to the project's blocks.
import extra/sortable { Move }
import ../rules/ids
import ../rules/project { Block, Content }
import ./editor
import ./workspace

pub fn add(content: Content) {
  id = ids.next_in(editor.project.blocks)
  editor.change(project => project.blocks.push(Block { id, content }))
  workspace.open_block(id)
}

pub fn change(id: Int, make_change: fn(edit Block), typed_in: Str? = none) {
  editor.change(
    project => ids.change(edit project.blocks, id, make_change),
    typed_in: typed_in.map(field => "{field} of block {id}"),
  )
}

pub fn reorder(move: Move<Int>) {
  editor.change(project => move.apply(edit project.blocks, block => block.id))
}

pub fn remove(id: Int) {
  editor.change(project => ids.remove(edit project.blocks, [id]))
}
