// Starting, opening and saving whole projects. Undo can take back a replacement, but only until a
// reload, so the author is asked before one that would lose any work.
import json
import widgets/toasts
import ../rules/project { Project }
import ../samples/samples
import ./editor
import ./workspace

const sample_projects = [samples.desktop_app(), samples.disk_images()]

pub live is_sample = sample_projects.any(sample => sample.listing == editor.project.listing)

data Replacement { next: Project, notice: Text }

// The one that's waiting for the author's answer.
var proposed: Replacement? = none

pub live is_asking = @proposed is not none

pub fn start_blank() { replace_with(Project {}, "Started a blank page.") }

pub fn replace_with(next: Project, notice: Str) {
  if next == editor.project { return }
  @proposed = Replacement { next, notice }
  if editor.project == Project {} or sample_projects.has(editor.project) { confirm_replacing() }
}

pub fn cancel_replacing() { @proposed = none }

pub fn confirm_replacing() {
  Replacement { next, notice } = @proposed.take() else return
  editor.change(project => project = next)
  workspace.jump_to(:listing, focus_on: "listing")
  toasts.show("{notice} Undo brings back the last one.")
}

pub fn save_file() {
  contents = json.encode(editor.project)
  Files.download(Files.from_bytes("download-page.json", "application/json", contents.bytes))
}

pub action open_file(file: File) {
  queue if running

  text = await Files.read_text(file) else ""
  opened = Project.read(text)
    else return toasts.show("That isn't a project that this builder saved.", kind: :error)
  replace_with(opened, "Opened {Files.name(file)}.")
}
