// The last step: the page's words, its colors, and where its files are.
import ../rules/links { Base }
import ../rules/project { Accent, Language }
import ../state/editor

pub view DetailsStep() {
  <hgroup>
    <h2>"Finish the page"</h2>
    <p>"Name it, and say where its files are."</p>
  </hgroup>
  <label>
    "Program's name"
    <input
      value={editor.project.title}
      on.input={editor.change(it => it.title = value, typed_in: "title")}
    />
  </label>
  <label>
    "One line about it"
    <input
      value={editor.project.tagline}
      on.input={editor.change(it => it.tagline = value, typed_in: "tagline")}
    />
  </label>
  <label>
    "Mirror's name"
    <input
      value={editor.project.mirror}
      on.input={editor.change(it => it.mirror = value, typed_in: "mirror")}
    />
  </label>
  <AddressField/>
  <DefaultRelease/>
  <label>
    "Page's language"
    <select value={editor.project.language} on.change={editor.change(it => it.language = value)}>
      for language in Language.all { <option value={language.name}>{language.label}</option> }
    </select>
  </label>
  <div class="row" role="group" aria-label="Color">
    "Color"
    for accent in Accent.all {
      <button
        class="plain swatch dl-{accent.name}"
        aria-label={accent.name}
        aria-pressed={editor.project.accent == accent}
        on.click={editor.change(it => it.accent = accent)}
      ></button>
    }
  </div>
}

view AddressField() {
  live is_invalid = Base.parse(editor.project.address) is none

  <label>
    "Address of the listed folder"
    <input
      id="address"
      aria-label="Address of the listed folder"
      inputmode="url"
      aria-invalid={@is_invalid}
      value={editor.project.address}
      on.input={editor.change(it => it.address = value, typed_in: "address")}
    />
    if @is_invalid {
      <small class="danger">
        "Start it with https://, http:// or /, and leave out any ? or #."
      </small>
    } else {
      <small>"Leave it blank if the page will sit in that folder."</small>
    }
  </label>
}

view DefaultRelease() {
  live held_at: Text = if editor.survey.default_rule is :hold(label) { label } else { "" }
  live stable = editor.survey.catalog.groups
    .filter(group => not group.release.is_test())
    .map(group => if group.is_called(@held_at) { @held_at } else { group.release.label })

  <label>
    "Default release"
    <select
      aria-label="Default release"
      value={@held_at}
      on.change={editor.change(it => it.choose_default(:hold(value)))}
    >
      <option value="">"The newest stable one"</option>
      for at, label in @stable key at { <option value={label}>"Hold at {label}"</option> }
      if @held_at != "" and not @stable.has(@held_at) {
        <option value={@held_at}>"The newest stable one, since {@held_at} has gone"</option>
      }
    </select>
    <small>"A test release is never the default."</small>
  </label>
}
