// Every listed file, with how it was read, or why it's unplaced and where to mend that.
import fields
import extra/data_table { DataTable, column }
import ../output/phrases
import ../rules/download { Download }
import ../rules/guess
import ../rules/problem { Problem }
import ../state/blocks
import ../state/editor
import ../state/patterns
import ../state/workspace

pub data FileRow { path: Text, status: Text, note: Text, kept_by: Text? }
pub FileRow is fields.Fields

// The unplaced files come first.
fn file_rows() -> List<FileRow> {
  (notes, kept) = (placed_notes(), kept_notes())
  entries = editor.survey.entries.sorted_by(entry => not editor.unplaced.has(entry.path))
  entries.map(entry => {
    (path, kept_by) = (entry.path, kept.get(entry.path))
    match editor.unplaced.get(path) {
      some(problem) => FileRow { path, status: "Unplaced", note: problem.explain(), kept_by }
      none => FileRow { path, status: "On the page", note: notes.get(path) else "", kept_by }
    }
  })
}

fn kept_notes() -> Map<Text, Text> {
  var notes = Map<Text, Text>()
  for file in editor.survey.catalog.groups.flat_map(group => group.downloads) {
    names = editor.choices.keeping(file).map(choice => choice.name())
    if not names.is_empty() {
      notes[file.path] = "Kept to the tables by {names.join(" and ")}."
    }
  }

  notes
}

fn placed_notes() -> Map<Text, Text> {
  var notes = Map<Text, Text>()
  for file in editor.survey.catalog.groups.flat_map(group => group.downloads) {
    notes[file.path] = describe(file)
    for check in file.checks {
      notes[check.path] = "{check.method.label} of {if check.is_shared { "files in its folder" } else { file.name() }}"
    }
  }

  notes
}

fn describe(file: Download) -> Text {
  (system, processor) = (file.target.system, file.target.processor)
  var parts: List<Text> = [file.release.label, system.label]
  if system != :source {
    parts.push(phrases.processor_name(:english, system, processor))
  }

  parts.join(" · ")
}

pub view FilesReport() {
  live columns = [
    column("path", "File", cell_class: "wrap", also_shows: ["note", "kept_by"]),
    column("status", "Status", filter: true, width: 130),
    data_table.actions_column("Mend", width: 100),
  ]
  live rows = file_rows()
  live table = data_table.table(@rows, row => row.path, @columns)
  live total = editor.survey.entries.size

  <dl class="stats">
    <div><dt>"Listed"</dt><dd>{@total.with_commas()}</dd></div>
    <div><dt>"On the page"</dt><dd>{(@total - editor.unplaced.size).with_commas()}</dd></div>
    <div><dt>"Unplaced"</dt><dd>{editor.unplaced.size.with_commas()}</dd></div>
  </dl>
  <div class="card">
    <DataTable table={@table} label="Files" empty="Nothing is listed yet.">
      view cell(row, field) {
        problem = editor.unplaced.get(row.path)
        match field {
          "path" => <div class="two-lines">
            <code>{row.path}</code>
            <small>{row.note}</small>
            if row.kept_by is some(note) { <small>{note}</small> }
          </div>
          "status" => <span
            class="status"
            class.success={problem is none}
            class.warning={problem is not none}
          >
            {row.status}
          </span>
          else => if problem is some(reason) { <MendButton path={row.path} problem={reason}/> }
        }
      }
    </DataTable>
  </div>
}

view MendButton(path: Str, problem: Problem) {
  // A checksum file is placed by mending the file that it checks.
  if problem is :checks_nothing { return }
  if problem is :no_pattern and not guess.has_release(path) {
    <button
      class="small"
      aria-label="List {path}"
      data-tip="Add a table of the files that no pattern reads"
      on.click={blocks.add(:file_table(:unread))}
    >
      "List"
    </button>
  } else {
    <button class="small" aria-label="Mend {path}" on.click={mend(path, problem)}>"Mend"</button>
  }
}

fn mend(path: Str, problem: Problem) {
  match problem {
    :tree_branch | :cut_short | :odd_address | :unknown_folder | :checks_nothing =>
      workspace.jump_to(:listing)
    :no_pattern | :conflict(_) => patterns.start_from(path)
    :no_system | :no_processor => {
      reading = editor.survey.readings.first_where(file => file.entry.path == path) else return
      patterns.show(reading.found()?.pattern_id else return)
    }
    :strange_system(_) | :strange_processor(_) => show_unanswered_word()
    :in_no_block => workspace.jump_to(:blocks)
  }
}

action show_unanswered_word() {
  restart if running

  workspace.go_to(:words)
  await next_draw()
  Window.focus_match("select.unanswered", 0)
}
