// The list of button choices, where they're added, edited and put in order.
import icons { Icon }
import extra/sortable { Sortable }
import ../rules/choices as choice_rules { Choice, Effect }
import ../state/choices
import ../state/editor
import ./choosers { AudienceChooser }

fn paths_matching(choice: Choice) -> List<Text> {
  editor.survey.catalog.groups.flat_map(group => {
    group.downloads.filter(file => editor.choices.matches(choice, file.path)).map(file => file.path)
  })
}

pub view ButtonChoices() {
  <section id="button-choices" tabindex="-1" aria-label="Button choices">
    <hgroup>
      <h2>"Button choices"</h2>
      <p>
        "When several files fit a machine, Prefer puts those whose path has its text first, and a higher Prefer counts for more. "
        "Tables only keeps them off the visitor's card."
      </p>
    </hgroup>
    if not editor.project.choices.is_empty() {
      <Sortable
        class="choices"
        items={editor.project.choices}
        id={choice => choice.id}
        name={choice => choice.name()}
        label="Choices, in order"
        by_handle_only
        on.move={choices.reorder(value)}
      >
        view row(choice) { <ChoiceRow choice={choice}/> }
      </Sortable>
    }
    <div class="row">
      for effect in Effect.all {
        <button aria-label="Add {effect.label}" on.click={choices.add(effect)}>
          <Icon name={icons.plus}/>{effect.label}
        </button>
      }
    </div>
  </section>
}

view ChoiceRow(choice: Choice) {
  // The fields are labeled by their place, so that typing doesn't rename them.
  live number = editor.project.choices.find_where(other => other.id == choice.id).map(at => at + 1)

  label = "choice {@number else return}"

  <div class="fields">
    <select
      aria-label="Kind of {label}"
      value={choice.effect}
      on.change={choices.change(choice.id, it => it.effect = value)}
    >
      for effect in Effect.all { <option value={effect.name}>{effect.label}</option> }
    </select>
    <input
      id="choice-{choice.id}"
      aria-label="Text of {label}"
      placeholder="such as msi"
      spellcheck="false"
      autocapitalize="off"
      value={choice.text}
      on.input={choices.change(choice.id, it => it.text = value, typed_in: "text")}
    />
    <AudienceChooser
      aria-label="Visitors of {label}"
      chosen={choice.audience}
      on.choose={choices.change(choice.id, it => it.audience = value)}
    />
  </div>
  <button
    class="ghost icon small"
    aria-label="Remove {label}"
    data-tip="Remove"
    on.click={choices.remove(choice.id)}
  >
    <Icon name={icons.trash_2}/>
  </button>
  <Matches paths={paths_matching(choice)}/>
}

view Matches(paths: [Text]) {
  <div class="matches">
    if paths.is_empty() {
      <span class="status warning">"Matches 0 files"</span>
    } else {
      <details>
        <summary>"Matches {paths.size.with_noun("file", "files")}"</summary>
        <ul>
          for at, path in paths key at row_height 22 { <li><code>{path}</code></li> }
        </ul>
      </details>
    }
  </div>
}
