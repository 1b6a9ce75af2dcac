// Starting, opening and saving whole projects. Replacing one is a step that Undo can take back.
import json
import widgets/toasts
import ../rules/project { Project }
import ../samples/samples
import ./editor
import ./workspace

const sample_listings = [samples.desktop_app().listing, samples.disk_images().listing]

pub live is_sample = sample_listings.has(editor.project.listing)

pub fn start_blank() { replace_with(Project {}, "Started a blank page.") }

pub fn replace_with(next: Project, notice: Str) {
  if next == editor.project { return }
  editor.change(project => project = next)
  workspace.jump_to(:listing, focus_on: "listing")
  toasts.show("{notice} Undo brings back the last one.")
}

pub fn save_file() {
  contents = json.encode(editor.project)
  Files.download(Files.from_bytes("download-page.json", "application/json", contents.bytes))
}

pub action open_file(file: File) {
  queue if running

  text = await Files.read_text(file) else ""
  opened = Project.read(text)
    else return toasts.show("That isn't a project that this builder saved.", kind: :error)
  replace_with(opened, "Opened {Files.name(file)}.")
}
