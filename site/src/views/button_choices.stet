// The list of button choices, where they're added, edited and put in order.
import icons { Icon }
import extra/sortable { Sortable }
import ../rules/choices { Choice, Effect }
import ../rules/machine { visitor_systems }
import ../state/editor

fn add(effect: Effect) {
  id = editor.project.next_choice_id()
  editor.change(project => project.choices.push(Choice { id, effect }))
  Window.focus("choice-{id}")
}

fn remove(id: Int) {
  editor.change(project => project.choices.retain(choice => choice.id != id))
  Window.focus("button-choices")
}

fn change(id: Int, make_change: fn(edit Choice), typed_in: Text? = none) {
  editor.change(
    project => if edit project.choices.first_where(choice => choice.id == id) is some(choice) {
      make_change(edit choice)
    },
    typed_in: typed_in,
  )
}

fn paths_matching(choice: Choice) -> List<Text> {
  editor.survey.catalog.groups.flat_map(group => {
    group.downloads.filter(file => editor.choices.matches(choice, file.path)).map(file => file.path)
  })
}

pub view ButtonChoices() {
  <section id="button-choices" tabindex="-1" aria-label="Button choices">
    <hgroup>
      <h2>"Button choices"</h2>
      <p>
        "When several files fit a machine, Prefer puts those whose path has its text first, and a higher Prefer counts for more. "
        "Tables only keeps them off the visitor's card."
      </p>
    </hgroup>
    if not editor.project.choices.is_empty() {
      <Sortable
        class="choices"
        items={editor.project.choices}
        id={choice => choice.id}
        name={choice => choice.name()}
        label="Choices, in order"
        by_handle_only
        on.move={editor.change(project => value.apply(edit project.choices, choice => choice.id))}
      >
        view row(choice) { <ChoiceRow choice={choice}/> }
      </Sortable>
    }
    <div class="row">
      for effect in Effect.all {
        <button aria-label="Add {effect.label}" on.click={add(effect)}>
          <Icon name={icons.plus}/>{effect.label}
        </button>
      }
    </div>
  </section>
}

view ChoiceRow(choice: Choice) {
  // The fields are labeled by their place, so that typing doesn't rename them.
  live number = editor.project.choices.find_where(other => other.id == choice.id).map(at => at + 1)

  label = "choice {@number else return}"

  <div class="fields">
    <select
      aria-label="Kind of {label}"
      value={choice.effect}
      on.change={change(choice.id, it => it.effect = value)}
    >
      for effect in Effect.all { <option value={effect.name}>{effect.label}</option> }
    </select>
    <input
      id="choice-{choice.id}"
      aria-label="Text of {label}"
      placeholder="such as msi"
      spellcheck="false"
      autocapitalize="off"
      value={choice.text}
      on.input={change(choice.id, it => it.text = value, typed_in: "choice {choice.id}")}
    />
    <select
      aria-label="Visitors of {label}"
      value={choice.audience}
      on.change={change(choice.id, it => it.audience = value)}
    >
      <option value="">"Everyone"</option>
      for system in visitor_systems { <option value={system.name}>{system.label}</option> }
    </select>
  </div>
  <button
    class="ghost icon small"
    aria-label="Remove {label}"
    data-tip="Remove"
    on.click={remove(choice.id)}
  >
    <Icon name={icons.trash_2}/>
  </button>
  <Matches paths={paths_matching(choice)}/>
}

view Matches(paths: [Text]) {
  <div class="matches">
    if paths.is_empty() {
      <span class="status warning">"Matches 0 files"</span>
    } else {
      <details>
        <summary>"Matches {paths.size.with_noun("file", "files")}"</summary>
        <ul>
          for at, path in paths key at row_height 22 { <li><code>{path}</code></li> }
        </ul>
      </details>
    }
  </div>
}
