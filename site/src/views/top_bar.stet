// The bar along the top, with the commands that apply to the whole project.
import icons { Icon }
import uploads
import widgets/dialog
import widgets/menus
import ../samples/samples
import ../state/editor
import ../state/projects
import ./export_dialog { ExportDialog }

pub view TopBar() {
  var is_exporting = false

  <header>
    <h1>
      <Icon name={icons.hard_drive_download}/>
      <span class="wide-only">"Mirror Download Page Builder"</span>
    </h1>
    <button
      class="ghost icon"
      aria-label="Undo"
      data-tip="Undo"
      disabled={not editor.can_undo}
      on.click={editor.undo_change()}
    >
      <Icon name={icons.undo_2}/>
    </button>
    <button
      class="ghost icon"
      aria-label="Redo"
      data-tip="Redo"
      disabled={not editor.can_redo}
      on.click={editor.redo_change()}
    >
      <Icon name={icons.redo_2}/>
    </button>
    <NewMenu/>
    <uploads.FileButton
      class="ghost"
      aria-label="Open"
      data-tip="Open a saved project"
      accept=".json"
      multiple={false}
      on.files={for file in value { projects.open_file(file) }}
    >
      <Icon name={icons.folder_open}/><span class="wide-only">"Open"</span>
    </uploads.FileButton>
    <button
      class="ghost"
      aria-label="Save"
      data-tip="Save the project, to hand on or come back to"
      on.click={projects.save_file()}
    >
      <Icon name={icons.save}/><span class="wide-only">"Save"</span>
    </button>
    <button class="primary" on.click={@is_exporting = true}>
      <Icon name={icons.download}/>"Export"
    </button>
  </header>
  if @is_exporting { <ExportDialog on.close={@is_exporting = false}/> }
  if projects.is_asking { <ReplaceDialog/> }
}

view ReplaceDialog() {
  <dialog.AlertDialog aria-label="Replace this project?" on.close={projects.cancel_replacing()}>
    <h2>"Replace this project?"</h2>
    <p class="muted">
      "Undo can bring it back only until this tab is reloaded or closed. “Save first” keeps it in a file, and then replaces it."
    </p>
    <footer class="row">
      <button on.click={projects.cancel_replacing()}>"Cancel"</button>
      <button class="danger end" on.click={projects.confirm_replacing()}>"Replace"</button>
      <button
        class="primary"
        autofocus
        on.click={
          projects.save_file()
          projects.confirm_replacing()
        }
      >
        "Save first"
      </button>
    </footer>
  </dialog.AlertDialog>
}

view NewMenu() {
  <menus.Menu class="ghost" aria-label="New">
    view label() {
      <Icon name={icons.file_plus}/><span class="wide-only">"New"</span>
    }
    <menus.MenuItem on.click={projects.start_blank()}>"Blank page"</menus.MenuItem>
    <menus.MenuItem on.click={projects.replace_with(samples.desktop_app(), "Opened a sample.")}>
      "Sample: a desktop app"
    </menus.MenuItem>
    <menus.MenuItem on.click={projects.replace_with(samples.disk_images(), "Opened a sample.")}>
      "Sample: disk images, in Chinese"
    </menus.MenuItem>
  </menus.Menu>
}
