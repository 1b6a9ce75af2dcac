// Sums up the page before it's exported, with anything that the author should know first.
import icons { Icon }
import extra/code_view
import widgets/dialog
import widgets/toasts
import ../output/standalone { standalone_page }
import ../rules/advice { idle_prefers }
import ../rules/checksums
import ../rules/links { Base }
import ../samples/samples
import ../state/editor
import ../state/workspace
import ./details_step { series_note }

// Each placed file's link, with the checksums and signatures last.
fn page_links() -> List<Text> {
  editor.survey.entries
    .filter(entry => not editor.unplaced.has(entry.path))
    .sorted_by(entry => checksums.is_check(entry.path))
    .map(entry => "{editor.base.link_to(entry.path)}")
}

pub view ExportDialog(on.close) {
  var shows_source = false
  live html = standalone_page(editor.project, editor.page, editor.base)
  live has_bad_address = Base.parse(editor.project.address) is none
  live links = page_links()
  live start = "{editor.base.link_to("")}"
  live stray_link: Text? = @links.first_where(link => not link.starts_with(@start))

  fn download() {
    Files.download(Files.from_bytes("index.html", "text/html", @html.bytes))
    toasts.show("Exported index.html.", kind: :success)
    on.close()
  }

  <dialog.Dialog class="export" aria-label="Export the page" on.close={on.close()}>
    <h2>"Export the page"</h2>
    <p class="muted">"It's one file, which loads nothing from any other site."</p>
    <ul>
      <ReleaseFinding/>
      <SeriesFinding
        on.mend={
          on.close()
          workspace.jump_to(:details, focus_on: "series")
        }
      />
      <PlacementFinding
        on.inspect={
          workspace.show(:files)
          on.close()
        }
      />
      <ChoiceFindings
        on.inspect={
          on.close()
          workspace.jump_to(:blocks, focus_on: "choice-{value}")
        }
      />
      <AddressFinding
        is_invalid={@has_bad_address}
        has_stray_link={@stray_link is not none}
        on.mend={
          on.close()
          workspace.jump_to(:details, focus_on: "address")
        }
      />
    </ul>
    if not @has_bad_address and (@stray_link else @links.first()) is some(link) {
      <p class="sample-link">"Check one file's link before you publish:" <code>{link}</code></p>
    }
    if @shows_source { <code_view.Code text={@html} title="index.html"/> }
    <footer class="row">
      <button
        class="ghost"
        aria-expanded={@shows_source}
        on.click={@shows_source = not @shows_source}
      >
        "HTML source"
      </button>
      <button class="end" on.click={on.close()}>"Cancel"</button>
      <button class="primary" autofocus disabled={@has_bad_address} on.click={download()}>
        "Download index.html"
      </button>
    </footer>
  </dialog.Dialog>
}

view ReleaseFinding() {
  if editor.survey.catalog.default() is some(group) {
    <Finding is_good={true}><span>"The default release is {group.release.label}."</span></Finding>
  } else {
    <Finding is_good={false}>
      <span>"There's no stable release, so no button offers a file."</span>
    </Finding>
  }
}

view SeriesFinding(on.mend) {
  standing = editor.survey.series_standing() else return
  is_good = standing is :gives(_)

  <Finding is_good={is_good}>
    <span>{series_note(standing)}</span>
    if not is_good {
      <button class="small" aria-label="Edit the series" on.click={on.mend()}>"Edit it"</button>
    }
  </Finding>
}

view PlacementFinding(on.inspect) {
  live total = editor.survey.entries.size
  live unplaced = editor.unplaced.size
  live share =
    "{(@total - @unplaced).with_commas()} of {@total.with_noun("listed file", "listed files")}"

  <Finding is_good={@unplaced == 0}>
    if @unplaced == 0 {
      <span>"The page links to {@share}."</span>
    } else {
      <span>"The page links to {@share}, with {@unplaced.with_commas()} unplaced."</span>
      <button class="small" on.click={on.inspect()}>"See which"</button>
    }
  </Finding>
}

view ChoiceFindings(on.inspect: Int) {
  for choice in idle_prefers(editor.survey.catalog, editor.choices) {
    <Finding is_good={false}>
      <span>"{choice.name()} matches no file on any card that it's for."</span>
      <button class="small" aria-label="Edit {choice.name()}" on.click={on.inspect(choice.id)}>
        "Edit it"
      </button>
    </Finding>
  }
}

view AddressFinding(is_invalid: Bool, has_stray_link: Bool, on.mend) {
  live is_made_up = editor.project.address.starts_with(samples.mirror_address)

  <Finding is_good={not is_invalid and not @is_made_up}>
    if is_invalid {
      <span>"The folder's address isn't valid, so no link would work."</span>
      <button class="small" on.click={on.mend()}>"Mend it"</button>
    } else if @is_made_up and has_stray_link {
      <span>"The folder's address is on the samples' made-up mirror."</span>
    } else if has_stray_link {
      <span>"The listing has links of its own, which lead outside the folder's address."</span>
    } else if @is_made_up {
      <span>"Links start from {editor.base.link_to("")}, on the samples' made-up mirror."</span>
    } else if editor.project.address.is_blank() {
      <span>"Put the page in the folder that you listed."</span>
    } else {
      <span>"Links start from {editor.base.link_to("")}"</span>
    }
  </Finding>
}

view Finding(is_good: Bool, children: view()) {
  <li>
    <i class={if is_good { "success" } else { "warning" }}>
      <Icon name={if is_good { icons.circle_check } else { icons.triangle_alert }}/>
    </i>
    children()
  </li>
}
