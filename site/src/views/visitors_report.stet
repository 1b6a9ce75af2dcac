// What the button says to every kind of visitor, side by side.
import fields
import extra/data_table { column }
import ../output/phrases
import ../rules/advice { Advice, advise }
import ../rules/machine { Machine }
import ../state/editor
import ../state/workspace

// `color` is the class that the label is shown with.
pub table Verdict | label: Str        | color: Literal {
  default         | "Default release" | "success"
  older           | "Older release"   | "warning"
  question        | "A question"      | "primary"
  no_button       | "No button"       | "muted"
}

// `gets` is the verdict's label, which is what its column sorts by.
pub data VisitorRow { visitor: Machine, verdict: Verdict, gets: Text, file: Text, prefer: Text? }
pub VisitorRow is fields.Fields

fn verdict_on(advice: Advice) -> Verdict {
  match advice {
    :offer(offer) => if offer.is_older { :older } else { :default }
    :ask_system | :ask_processor(_) => :question
    :no_build | :no_stable_release => :no_button
  }
}

fn name_of(visitor: Machine) -> Text {
  name = phrases.machine_name(:english, visitor)
  if visitor.system is not none and visitor.processor is none {
    "{name} · processor hidden"
  } else {
    name
  }
}

fn row_for(visitor: Machine) -> VisitorRow {
  advice = advise(editor.survey.catalog, editor.choices, visitor)
  verdict = verdict_on(advice)
  VisitorRow {
    visitor,
    verdict,
    gets: verdict.label,
    file: if advice is :offer(offer) { offer.best.name() } else { "" },
    prefer: if advice is :offer(offer) {
      editor.choices.first_favoring(offer.best, visitor)?.name()
    } else {
      none
    },
  }
}

pub view VisitorsReport() {
  live columns = [
    column("visitor", "Visitor"),
    column("gets", "Gets"),
    column("file", "File", cell_class: "wrap", also_shows: ["prefer"]),
  ]
  live rows = Machine.all.map(visitor => row_for(visitor))
  live table = data_table.table(@rows, row => row.visitor.name, @columns)

  if not editor.project.blocks.any(block => block.content is :button) {
    <p class="nudge">"The page has no button block, so nobody sees these recommendations."</p>
  }
  <div class="card">
    <data_table.Table table={@table} label="Visitors">
      view cell(row, field) {
        match field {
          "visitor" => <button class="link" on.click={workspace.visit_as(row.visitor)}>
            {name_of(row.visitor)}
          </button>
          "gets" => <span class="status {row.verdict.color}">{row.gets}</span>
          else => <div class="two-lines">
            <code>{row.file}</code>
            if row.prefer is some(name) { <small>{name}</small> }
          </div>
        }
      }
    </data_table.Table>
  </div>
}
