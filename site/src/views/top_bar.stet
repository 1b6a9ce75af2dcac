// The bar along the top, with the commands that apply to the whole project.
import icons { Icon }
import ../state/editor
import ./export_dialog { ExportDialog }

pub view TopBar() {
  var is_exporting = false

  <header>
    <h1>
      <Icon name={icons.hard_drive_download}/>
      <span class="wide-only">"Mirror Download Page Builder"</span>
    </h1>
    <button
      class="ghost icon"
      aria-label="Undo"
      data-tip="Undo"
      disabled={not editor.can_undo}
      on.click={editor.undo_change()}
    >
      <Icon name={icons.undo_2}/>
    </button>
    <button
      class="ghost icon"
      aria-label="Redo"
      data-tip="Redo"
      disabled={not editor.can_redo}
      on.click={editor.redo_change()}
    >
      <Icon name={icons.redo_2}/>
    </button>
    <button class="primary" on.click={@is_exporting = true}>
      <Icon name={icons.download}/>"Export"
    </button>
  </header>
  if @is_exporting { <ExportDialog on.close={@is_exporting = false}/> }
}
