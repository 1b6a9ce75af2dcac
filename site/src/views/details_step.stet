// The last step: the page's words, its colors, and where its files are.
import unicode
import ../rules/catalog { DefaultRule }
import ../rules/links { Base }
import ../rules/project { Accent, Language }
import ../rules/survey { Standing }
import ../state/editor

pub view DetailsStep() {
  <hgroup>
    <h2>"Finish the page"</h2>
    <p>"Name it, and say where its files are."</p>
  </hgroup>
  <label>
    "Program's name"
    <input
      value={editor.project.title}
      on.input={editor.change(it => it.title = value, typed_in: "title")}
    />
  </label>
  <label>
    "One line about it"
    <input
      value={editor.project.tagline}
      on.input={editor.change(it => it.tagline = value, typed_in: "tagline")}
    />
  </label>
  <label>
    "Mirror's name"
    <input
      value={editor.project.mirror}
      on.input={editor.change(it => it.mirror = value, typed_in: "mirror")}
    />
  </label>
  <AddressField/>
  <DefaultRelease/>
  <SeriesField/>
  <label>
    "Page's language"
    <select value={editor.project.language} on.change={editor.change(it => it.language = value)}>
      for language in Language.all { <option value={language.name}>{language.label}</option> }
    </select>
  </label>
  <div class="row" role="group" aria-label="Color">
    "Color"
    for accent in Accent.all {
      <button
        class="plain swatch dl-{accent.name}"
        aria-label={accent.name}
        aria-pressed={editor.project.accent == accent}
        on.click={editor.change(it => it.accent = accent)}
      ></button>
    }
  </div>
}

view AddressField() {
  live is_invalid = Base.parse(editor.project.address) is none

  <label>
    "Address of the listed folder"
    <input
      id="address"
      aria-label="Address of the listed folder"
      inputmode="url"
      aria-invalid={@is_invalid}
      value={editor.project.address}
      on.input={editor.change(it => it.address = value, typed_in: "address")}
    />
    if @is_invalid {
      <small class="danger">
        "Start it with https://, http:// or /, and leave out any ? or #."
      </small>
    } else {
      <small>"Leave it blank if the page will sit in that folder."</small>
    }
  </label>
}

// The other options' values are blank or a release's label, which starts with a digit.
const series_option = "series"

fn rule_for(option: Str) -> DefaultRule {
  match option {
    "" => :newest
    details_step.series_option => :series(editor.project.series else "")
    else => :hold(option)
  }
}

view DefaultRelease() {
  live held_at: Text = if editor.survey.default_rule is :hold(label) { label } else { "" }
  live stable = editor.survey.catalog.groups
    .filter(group => not group.release.is_test())
    .map(group => if group.is_called(@held_at) { @held_at } else { group.release.label })

  <label>
    "Default release"
    <select
      aria-label="Default release"
      value={if editor.project.series is none { @held_at } else { series_option }}
      on.change={editor.change(it => it.choose_default(rule_for(value)))}
    >
      <option value="">"The newest stable one"</option>
      <option value={series_option}>"Follow a series"</option>
      for at, label in @stable key at { <option value={label}>"Hold at {label}"</option> }
      if @held_at != "" and not @stable.has(@held_at) {
        <option value={@held_at}>"The newest stable one, since {@held_at} has gone"</option>
      }
    </select>
    <small>"A test release is never the default."</small>
  </label>
}

view SeriesField() {
  text = editor.project.series else return
  standing = editor.survey.series_standing() else return

  <label>
    "Series"
    <input
      id="series"
      aria-label="Series"
      aria-describedby="series-note"
      placeholder="such as 22 or 3.12"
      spellcheck="false"
      autocapitalize="off"
      value={text}
      on.input={editor.change(it => it.choose_default(:series(value)), typed_in: "series")}
    />
    <small id="series-note" class.warning={standing is not :gives(_)}>
      {series_note(standing)}
    </small>
  </label>
}

// Names the series and the release that it gives, or says why it gives none.
pub fn series_note(standing: Standing) -> Text {
  series = unicode.trim(editor.project.series else "")
  trouble = match standing {
    :gives(release) => return "The default follows series “{series}”, which gives {release.label}."
    :no_stable_release => "Series “{series}” has no stable release"
    :not_numbers if series.is_empty() => "The series is blank"
    :not_numbers => "Series “{series}” isn't numbers with dots between them"
  }

  default = editor.survey.catalog.default() else return "{trouble}, and there's no default."
  "{trouble}, so the default is the newest stable release, {default.release.label}."
}
