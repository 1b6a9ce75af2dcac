// Writes the page as one HTML file, which loads nothing from anywhere.
import markup
import ../rules/links { Base }
import ../rules/project { Project }
import ./compose { title_of }
import ./node { Node, Tag }
import ./phrases { say }

const styles: Str = embed "../../download-page.css"
const script: Str = embed "../../download-page.js"

pub fn standalone_page(project: Project, page: Node, base: Base) -> Text {
  head: Html = """
    <!doctype html>
    <html lang="{project.language.tag}">
    <head>
    <meta charset="utf-8">
    <meta name="viewport" content="width=device-width, initial-scale=1">
    <title>{title_of(project)}</title>
    """
  body: Html = """
    <body class="dl-page dl-{project.accent}" style="margin: 0; min-height: 100vh; box-sizing: border-box">
    <p class="dl-note" id="needs-script">{say(project.language, :needs_script)}</p>
    {to_html([page], base)}
    """

  // The styles and the script are our own files, and hold nothing that the author typed.
  """
    {head.text()}
    <style>
    {styles}</style>
    </head>
    {body.text()}
    <script>
    {script}</script>
    </body>
    </html>

    """
}

fn to_html(nodes: [Node], base: Base) -> List<Html> { nodes.map(node => node_html(node, base)) }

fn node_html(node: Node, base: Base) -> Html {
  match node {
    :text(text) => "{text}"
    :element(tag, class, children) => tagged(tag, class, to_html(children, base))
    :link(path, class, children) =>
      "<a class='{class}' href='{base.link_to(path)}'>{to_html(children, base)}</a>"
    :fold(summary, children) => {
      (title, inside) = (to_html(summary, base), to_html(children, base))
      "<details class='dl-fold'><summary>{title}</summary>{inside}</details>\n"
    }
    :only_for(machine, children) =>
      "<div data-for='{machine}' hidden>{to_html(children, base)}</div>\n"
    :choice(machine, label) =>
      "<button type='button' class='dl-choice' data-choose='{machine}'>{label}</button>"
  }
}

fn tagged(tag: Tag, class: Literal, inside: List<Html>) -> Html {
  match tag {
    :div => "<div class='{class}'>{inside}</div>"
    :header => "<header class='{class}'>{inside}</header>\n"
    :section => "<section class='{class}'>{inside}</section>\n"
    :h1 => "<h1 class='{class}'>{inside}</h1>"
    :h2 => "<h2 class='{class}'>{inside}</h2>"
    :h3 => "<h3 class='{class}'>{inside}</h3>"
    :p => "<p class='{class}'>{inside}</p>"
    :span => "<span class='{class}'>{inside}</span>"
    :table => "<table class='{class}'>{inside}</table>"
    :thead => "<thead class='{class}'>{inside}</thead>"
    :tbody => "<tbody class='{class}'>{inside}</tbody>"
    :tr => "<tr class='{class}'>{inside}</tr>\n"
    :th => "<th class='{class}'>{inside}</th>"
    :td => "<td class='{class}'>{inside}</td>"
    :ol => "<ol class='{class}'>{inside}</ol>"
    :li => "<li class='{class}'>{inside}</li>"
    :pre => "<pre class='{class}'>\n{inside}</pre>"
  }
}
