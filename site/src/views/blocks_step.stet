// The fourth step, where the page's blocks are added, set up and put in order.
import icons { Icon }
import extra/sortable { Sortable }
import ../output/compose
import ../rules/project { Block, Content, Setup, TableOf }
import ../state/blocks
import ../state/editor
import ../state/workspace
import ./button_choices { ButtonChoices }
import ./choosers { AudienceChooser }

const new_contents: List<Content> = [
  :button,
  :file_table(:default),
  :archive(true),
  :setup(Setup { steps: "Open \{file}." }),
]

table kind_of(content: Content) -> Str {
  :button        => "Button"
  :file_table(_) => "Table"
  :archive(_)    => "Archive"
  :setup(_)      => "Setup"
}

fn summary_of(content: Content) -> Text {
  match content {
    :button => "The right file for each visitor"
    :file_table(:default) => "The default release"
    :file_table(:newer) => "Releases after the default"
    :file_table(:unread) => "Files that no pattern reads"
    :archive(true) => "Every older release"
    :archive(false) => "Older stable releases"
    :setup(setup) => "Steps for {setup.audience?.label else "everyone"}"
  }
}

fn name_of(block: Block) -> Text { "{kind_of(block.content)}: {summary_of(block.content)}" }

pub view BlocksStep() {
  <hgroup>
    <h2>"Arrange the blocks"</h2>
    <p>"Drag them into order. Each fills itself from the listing."</p>
  </hgroup>
  <div class="adders">
    for at, content in new_contents key at {
      <button aria-label="Add {kind_of(content)}" on.click={blocks.add(content)}>
        <Icon name={icons.plus}/>{kind_of(content)}
      </button>
    }
  </div>
  if editor.project.blocks.is_empty() {
    <p class="empty">"The page has no blocks, so no file is on it."</p>
  }
  <Sortable
    class="blocks"
    items={editor.project.blocks}
    id={block => block.id}
    name={name_of}
    label="Blocks"
    by_handle_only
    on.move={blocks.reorder(value)}
  >
    view row(block) { <BlockRow block={block}/> }
  </Sortable>
  <ButtonChoices/>
}

view BlockRow(block: Block) {
  live is_open = workspace.open_block_id == block.id
  live is_empty = compose.fill(block, editor.project, editor.survey).is_empty()

  <button
    class="plain title"
    aria-label="Edit {name_of(block)}"
    aria-expanded={@is_open}
    on.click={workspace.open_block(if @is_open { none } else { block.id })}
  >
    <BlockIcon content={block.content}/>
    <span><b>{kind_of(block.content)}</b><small>{summary_of(block.content)}</small></span>
    if @is_empty { <span class="badge">"Nothing to show"</span> }
    <Icon name={if @is_open { icons.chevron_up } else { icons.chevron_down }}/>
  </button>
  <button
    class="ghost icon small"
    aria-label="Remove {name_of(block)}"
    data-tip="Remove"
    on.click={blocks.remove(block.id)}
  >
    <Icon name={icons.trash_2}/>
  </button>
  if @is_open { <Settings block={block}/> }
}

view BlockIcon(content: Content) {
  <i>
    match content {
      :button => <Icon name={icons.mouse_pointer_click}/>
      :file_table(_) => <Icon name={icons.table_2}/>
      :archive(_) => <Icon name={icons.archive}/>
      :setup(_) => <Icon name={icons.list_ordered}/>
    }
  </i>
}

view Settings(block: Block) {
  <div class="settings stack">
    <label>
      "Heading"
      <input
        placeholder={compose.usual_heading(
          block.content, editor.survey.catalog, editor.project.language,
        )}
        value={block.heading}
        on.input={blocks.change(block.id, it => it.heading = value, typed_in: "heading")}
      />
    </label>
    match block.content {
      :button => {}
      :file_table(shown) => <label>
        "Shows"
        <select
          value={shown}
          on.change={blocks.change(block.id, it => it.content = :file_table(value))}
        >
          for choice in TableOf.all {
            <option value={choice.name}>{summary_of(:file_table(choice))}</option>
          }
        </select>
      </label>
      :archive(has_tests) => <label>
        <input
          type="checkbox"
          checked={has_tests}
          on.change={blocks.change(block.id, it => it.content = :archive(checked))}
        />
        "Include old test releases"
      </label>
      :setup(setup) => <SetupSettings id={block.id} setup={setup}/>
    }
  </div>
}

view SetupSettings(id: Int, setup: Setup) {
  <label>
    "Shown to"
    <AudienceChooser
      chosen={setup.audience}
      on.choose={blocks.change(id, it => it.content = :setup(Setup { ..setup, audience: value }))}
    />
  </label>
  <label>
    "One step on each line"
    <textarea
      aria-label="One step on each line"
      value={setup.steps}
      on.input={blocks.change(
        id,
        it => it.content = :setup(Setup { ..setup, steps: value }),
        typed_in: "steps",
      )}
    ></textarea>
    <small>
      "Start a line with “$ ” for a command. \{file}, \{release} and \{url} stand for the visitor's download, "
      "and \{verify} for the command that hashes it. Steps that can't be filled in are hidden."
    </small>
  </label>
}
