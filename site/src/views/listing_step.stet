// The first step, where the listing is pasted.
import uploads
import widgets/toasts
import ../rules/guess
import ../rules/listing { Skipped }
import ../rules/problem { Problem }
import ../state/editor
import ../state/projects
import ./names_step { SuggestBanner }

action load_listing(file: File) {
  queue if running

  text =
    await Files.read_text(file) else return toasts.show("That file isn't UTF-8 text.", kind: :error)
  editor.change(project => project.listing = text)
}

pub view ListingStep() {
  <hgroup>
    <h2>"Paste the directory listing"</h2>
    <p>
      "Use the output of find, ls -lR or rsync --list-only, or copy the mirror's index page or its HTML."
    </p>
  </hgroup>
  if projects.is_sample {
    <div class="nudge welcome">
      <span>"This is a sample. Try the visitor switch, or look through the steps."</span>
      <button class="small primary" on.click={projects.start_blank()}>"Start my own"</button>
    </div>
  }
  <uploads.DropZone class="paste" on.files={for file in value { load_listing(file) }}>
    <textarea
      id="listing"
      aria-label="Directory listing"
      wrap="off"
      spellcheck="false"
      placeholder="app-1.10-windows-x64.exe\napp-1.10-macos-arm64.dmg\nSHA256SUMS"
      value={editor.project.listing}
      on.input={editor.change(project => project.listing = value, typed_in: "listing")}
    ></textarea>
  </uploads.DropZone>
  <div class="row">
    <uploads.FileButton
      class="small"
      multiple={false}
      on.files={for file in value { load_listing(file) }}
    >
      "Open a text file"
    </uploads.FileButton>
    <span class="muted end" id="found">
      "{editor.listed.entries.size.with_noun("file", "files")} found"
    </span>
  </div>
  <ListedFolder/>
  if editor.survey.unread().any(path => guess.has_release(path)) { <SuggestBanner/> }
  if not editor.listed.skipped.is_empty() { <SkippedLines skipped={editor.listed.skipped}/> }
}

view ListedFolder() {
  if editor.listed.entries.is_empty() { return }
  if editor.listed.entries.any(entry => entry.is_branch()) {
    <p class="listed-folder nudge">{Problem.tree_branch.explain()}</p>
  } else if editor.listed.folder != "" {
    <p class="listed-folder muted">
      "The listed folder is "
      <code>{editor.listed.folder}</code>
      ", so links use the paths below it."
    </p>
  } else if editor.listed.entries.any(entry => entry.has_unknown_folder) {
    <p class="listed-folder nudge">{Problem.unknown_folder.explain()}</p>
  } else {
    <p class="listed-folder muted">
      "Links use the paths as they're listed, with no folder left out."
    </p>
  }
}

view SkippedLines(skipped: [Skipped]) {
  <details>
    <summary>
      "Skipped {skipped.size.with_noun("entry that isn't a file", "entries that aren't files")}"
    </summary>
    <ul class="skipped">
      for at, line in skipped key at row_height 22 {
        <li>"Line {line.line_number} is {line.reason.label}: " <code>{line.text}</code></li>
      }
    </ul>
  </details>
}
