// The second step, where the parts of the names are marked.
import icons { Icon }
import ../rules/pattern { Role }
import ../state/editor
import ../state/patterns
import ./pattern_card { PatternCard }

const most_unread_shown = 8

table pen_hint(role: Role) -> Str {
  :release   => "Such as 2.10.0 or 3.0-beta.2"
  :system    => "Such as win, darwin or linux"
  :processor => "Such as x86_64, arm64 or loong64"
  :edition   => "Any other part that varies, such as desktop or server"
}

pub view NamesStep() {
  var pen = Role.release

  <hgroup>
    <h2>"Mark the parts of a name"</h2>
    <p>
      "Pick a pen and click a piece to mark it, or again to rub it out. Each marked name is a pattern, which reads all the names like it."
    </p>
  </hgroup>
  <div class="pens" role="group" aria-label="Pen">
    for role in Role.all {
      <button
        class="plain pen role-{role.name}"
        aria-label="{role.label} pen"
        data-tip={pen_hint(role)}
        aria-pressed={@pen == role}
        on.click={@pen = role}
      >
        <Icon name={icons.highlighter}/>{role.label}
      </button>
    }
  </div>
  if editor.listed.entries.is_empty() {
    <p class="empty">"There are no names to mark until you paste a listing."</p>
  }
  for pattern in editor.project.patterns { <PatternCard pattern={pattern} pen={@pen}/> }
  if patterns.unused.size > 1 {
    <button class="small" on.click={patterns.remove(patterns.unused)}>
      "Remove the {patterns.unused.size} patterns that read nothing"
    </button>
  }
  <UnreadNames/>
}

view UnreadNames() {
  live unread = editor.survey.unread()

  <SuggestBanner/>
  <ul class="unread">
    for path in @unread.first_items(most_unread_shown) {
      <li>
        <code>{path}</code>
        <button class="small" aria-label="Mark {path}" on.click={patterns.start_from(path)}>
          "Mark"
        </button>
      </li>
    }
    if @unread.size > most_unread_shown {
      <li class="muted">"And {@unread.size - most_unread_shown} more, under Files."</li>
    }
  </ul>
}

pub view SuggestBanner() {
  live count = editor.survey.unread().size

  if @count > 0 {
    <div class="nudge">
      <span>"{@count.with_noun("name has", "names have")} no pattern yet."</span>
      <button class="small" on.click={patterns.suggest_for_unread()}>
        <Icon name={icons.wand_sparkles}/>"Suggest patterns"
      </button>
    </div>
  }
}
