// Draws the download page's tree inside the builder.
import widgets/toasts
import ../output/node { Node, Tag }
import ../state/editor
import ../state/workspace

pub view Drawn(nodes: [Node]) {
  for at, node in nodes key at {
    match node {
      :text(text) => "{text}"
      :element(tag, class, children) => <Tagged tag={tag} class={class}>
        <Drawn nodes={children}/>
      </Tagged>
      :link(path, class, children) => {
        address = editor.base.link_to(path)
        <a
          class={class}
          href={address}
          on.click.prevent={toasts.show("This link leads to {address}")}
        >
          <Drawn nodes={children}/>
        </a>
      }
      :only_for(machine, children) => if machine == workspace.visitor { <Drawn nodes={children}/> }
      :choice(machine, label) => <button
        type="button"
        class="dl-choice"
        on.click={workspace.visit_as(machine)}
      >
        {label}
      </button>
      :fold(summary, children) => <Fold summary={summary} inside={children}/>
    }
  }
}

// An archive may have thousands of rows, so what's inside is only drawn once it's been opened.
view Fold(summary: [Node], inside: [Node]) {
  var was_opened = false

  <details class="dl-fold">
    <summary on.click={@was_opened = true}><Drawn nodes={summary}/></summary>
    if @was_opened { <Drawn nodes={inside}/> }
  </details>
}

view Tagged(tag: Tag, class: Literal, children: view()) {
  match tag {
    :div => <div class={class}>children()</div>
    :header => <header class={class}>children()</header>
    :section => <section class={class}>children()</section>
    :h1 => <h1 class={class}>children()</h1>
    :h2 => <h2 class={class}>children()</h2>
    :h3 => <h3 class={class}>children()</h3>
    :p => <p class={class}>children()</p>
    :span => <span class={class}>children()</span>
    :table => <table class={class}>children()</table>
    :thead => <thead class={class}>children()</thead>
    :tbody => <tbody class={class}>children()</tbody>
    :tr => <tr class={class}>children()</tr>
    :th => <th class={class}>children()</th>
    :td => <td class={class}>children()</td>
    :ol => <ol class={class}>children()</ol>
    :li => <li class={class}>children()</li>
    :pre => <pre class={class}>children()</pre>
  }
}
