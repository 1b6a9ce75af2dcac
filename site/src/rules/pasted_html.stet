// Finds the files in pasted HTML. Their names come from the links, which are whole even where the
// page shows them cut short. Comments and tags are found as a browser finds them, and either may
// span lines.
import html { Tag }
import html/editing
import ./listing_lines { Item, Row }
import ./trees

const spaces = ascii_set(" \t\r\n\u{c}")
const byte_order_mark = "\u{feff}"
const emptied_comment = "<!---->"

pub fn is_html(text: Str) -> Bool {
  lower = text.lower_ascii()
  lower.contains(" href=")
    or (lower.has('<') and lower.bytes.filter(byte => not spaces.has(byte)).contains("href="))
}

// A link's address, and the markup from there to the next link, which may give its file's size.
data Stretch { address: Text = "", markup: Text = "" }

// The first stretch of a line comes before any link, so it has no address.
type Line = List<Stretch>

pub fn rows(text: Str) -> List<Row> {
  lines = cut_at_links(text)
  listing_lines.numbered(text).flat_map(((number, pasted)) => {
    links = links_on(lines[number - 1])
    found = if links.is_empty() { without_links(lines[number - 1], pasted) } else { links }
    found.map(item => (number, item))
  })
}

// A comment or a link's tag leaves a stub on each line that it spans, so that every line keeps its
// number. The link itself is on the last of them.
fn cut_at_links(text: Str) -> List<Line> {
  var lines: List<Line> = [[Stretch {}]]
  var read_to = if text.starts_with(byte_order_mark) { byte_order_mark.size } else { 0 }
  for span in editing.spans_of(text) {
    (before, source) = (text[read_to..span.lo], text[span.lo..span.hi])
    match span.token {
      :comment(_) if source.starts_with("<!--") =>
        add_markup(edit lines, before + stubs(emptied_comment, source) + emptied_comment)
      :start(tag) if tag.get("href") is some(href) => {
        add_markup(edit lines, before + stubs("<{tag.name}>", source))
        add_link(edit lines, tag.name, href)
      }
      else => continue
    }

    read_to = span.hi
  }

  add_markup(edit lines, text[read_to..])
  end_lines(edit lines)
  lines
}

fn stubs(stub: Str, source: Str) -> Text { "{stub}\n".repeat(source.count("\n")) }

fn add_markup(edit lines: List<Line>, markup: Str) {
  for at, part in listing_lines.with_plain_spaces(markup).split('\n').list() {
    if at > 0 { lines.push([Stretch {}]) }
    edit line = lines[lines.size - 1]
    line[line.size - 1].markup.add(part)
  }
}

fn add_link(edit lines: List<Line>, name: Str, href: Str) {
  // A browser drops the spaces around an address, and any line breaks in it.
  address = listing_lines.with_plain_spaces(href.trim().replace("\n", ""))

  // An `href=` inside the address counts as a loose link too. README.md has this as a known fault.
  if has_href(address) {
    return add_markup(edit lines, editing.written(Tag { name, attributes: [("href", address)] }))
  }

  add_markup(edit lines, "<{name} ")
  lines[lines.size - 1].push(Stretch { address, markup: ">" })
}

// As in a text listing, a line loses its trailing spaces, and a repeated branch gets a note.
fn end_lines(edit lines: List<Line>) {
  var branches = Set<Text>()
  for index, edit line in lines {
    note = trees.note_if_repeated(text_of(line), index + 1, edit branches)
    edit last = line[line.size - 1]
    last.markup = last.markup.trim_end() + note
  }
}

fn text_of(line: Line) -> Text {
  (line[0].markup + line[1..].map(it => "href=\"{it.address}\"{it.markup}").join("")).trim()
}

fn links_on(line: Line) -> List<Item> {
  stretches = line.flat_map(with_loose_links)
  var links = List<Item>()
  for at in 1..stretches.size {
    is_stylesheet = (stretches[at - 1].markup.cut_last('<').1 else "").starts_with("link")
    if is_stylesheet { continue }
    links.push(listing_lines.at_address(stretches[at].address, size_in(stretches[at].markup)))
  }

  links
}

// A loose link is an `href=` that's no tag's attribute, as in a script, or in a tag that the paste
// cut short. It's taken for a file, so that none vanishes. The HTML parser has passed over it, so
// its case and its quotes are dealt with here.
fn with_loose_links(stretch: Stretch) -> List<Stretch> {
  if not has_href(stretch.markup) { return [stretch] }
  parts = stretch.markup.replace("HREF=", "href=").split_text("href=").map(part => part.text())
  [Stretch { address: stretch.address, markup: parts[0] }]
    + parts[1..].map(markup => Stretch { address: loose_address(markup), markup })
}

fn has_href(text: Str) -> Bool { text.contains("href=") or text.contains("HREF=") }

// The markup begins just after "href=".
fn loose_address(markup: Str) -> Text {
  html.unescape(match markup.get(0) {
    some('"') => markup[1..].cut('"').0
    some('\'') => markup[1..].cut('\'').0
    else => markup.cut_in(ascii_set(" >")).0
  })
}

// A size is looked for after the link's own text, which the first closing tag ends.
fn size_in(markup: Str) -> Int? {
  after_link = markup.cut_text("</").1 else ""
  between_tags = after_link.split('<').list().map(part => (part.cut('>').1 else "").text())
  listing_lines.first_size(between_tags.join(" ").words().list())
}

// Someone may have added a name by hand, below the HTML. Any other line is skipped, and is shown as
// it was pasted.
fn without_links(line: Line, pasted: Str) -> List<Item> {
  text = text_of(line)
  has_name = trees.is_branch(text) or text.words().any(word => listing_lines.is_like_a_name(word))
  by_hand = if has_name and not text.has('<') { listing_lines.from_text(text) } else { [] }
  if not by_hand.is_empty() { return by_hand }
  [:skipped(pasted, if text.replace(emptied_comment, "").is_blank() { :comment } else { :heading })]
}
