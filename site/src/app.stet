// The builder's frame: the steps on one side, and what comes of them on the other.
import site
import extra/panes { Pane, Panes }
import widgets/shortcuts
import widgets/tabs
import widgets/toasts
import widgets/tooltips
import ./state/editor
import ./state/workspace { Outcome, Step }
import ./views/blocks_step { BlocksStep }
import ./views/details_step { DetailsStep }
import ./views/files_report { FilesReport }
import ./views/listing_step { ListingStep }
import ./views/names_step { NamesStep }
import ./views/preview { Preview }
import ./views/top_bar { TopBar }
import ./views/visitors_report { VisitorsReport }
import ./views/words_step { WordsStep }

const config = site.Config { base: "./" }

const layout = [
  Pane { label: "Steps", size: 520, least: 490 },
  Pane { label: "Outcome", least: 400 },
]

const wide_window = "(min-width: 900px)"

type Command = undo | redo

const commands = [
  shortcuts.Command { id: Command.undo, label: "Undo", keys: "mod+z" },
  shortcuts.Command { id: Command.redo, label: "Redo", keys: "mod+shift+z" },
]

var is_wide = Window.matches_media(wide_window)

task follow_window {
  loop {
    await Window.wait_for(["resize"])
    @is_wide = Window.matches_media(wide_window)
  }
}

fn run(command: Command) {
  match command {
    :undo => editor.undo_change()
    :redo => editor.redo_change()
  }
}

view Page() {
  var keys = shortcuts.Listener()

  <div
    class="builder"
    class.side-by-side={@is_wide}
    on.keydown={if @keys.press(event, commands) is some(command) { run(command) }}
  >
    <TopBar/>
    <main>
      if @is_wide {
        <Panes panes={layout}>
          view pane(index) {
            if index == 0 { <Steps/> } else { <Outcomes/> }
          }
        </Panes>
      } else {
        <Steps/>
        <Outcomes/>
      }
    </main>
    <toasts.ToastList/>
    <tooltips.Tooltips/>
  </div>
}

view Steps() {
  <section class="half steps" id="step-top" tabindex="-1">
    <tabs.Tabs
      id="steps"
      aria-label="Steps"
      items={Step.all}
      selected={workspace.step}
      on.select={workspace.go_to(value)}
    >
      view label(step) {
        <b class="step-number" aria-hidden="true">"{Int(step) + 1}"</b>
        <span>{step.label}</span>
        if step == :words and words_step.unanswered > 0 {
          <span class="badge warning">"{words_step.unanswered}"</span>
        }
      }
    </tabs.Tabs>
    <tabs.Panel id="steps" key={workspace.step}>
      match workspace.step {
        :listing => <ListingStep/>
        :names => <NamesStep/>
        :words => <WordsStep/>
        :blocks => <BlocksStep/>
        :details => <DetailsStep/>
      }
    </tabs.Panel>
  </section>
}

view Outcomes() {
  <section class="half outcomes">
    <tabs.Tabs
      id="outcomes"
      aria-label="Outcome"
      items={Outcome.all}
      selected={workspace.outcome}
      on.select={workspace.show(value)}
    >
      view label(outcome) {
        <span>{outcome.label}</span>
        if outcome == :files and editor.unplaced.size > 0 {
          <span class="badge warning">"{editor.unplaced.size.with_commas()} unplaced"</span>
        }
      }
    </tabs.Tabs>
    <tabs.Panel id="outcomes" key={workspace.outcome}>
      match workspace.outcome {
        :preview => <Preview/>
        :visitors => <VisitorsReport/>
        :files => <FilesReport/>
      }
    </tabs.Panel>
  </section>
}
