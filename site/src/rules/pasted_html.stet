// Readies pasted HTML to be read a line at a time. Its comments and tags are found as a browser
// finds them, and either may span lines.
import html { Tag }
import html/editing

const blank_comment = "<!---->"
const spaces = ascii_set(" \t\r\n\u{c}")

pub fn is_html(text: Str) -> Bool {
  lower = text.lower_ascii()
  lower.contains(" href=")
    or (lower.has('<') and lower.bytes.filter(byte => not spaces.has(byte)).contains("href="))
}

// Empties each comment, and writes each link on its tag's last line, as <a href="…">. Every line
// keeps its number.
pub fn tidied(text: Str) -> Text {
  var tidy = "", copied_to = 0
  for span in editing.spans_of(text) {
    source = text[span.lo..span.hi]
    (earlier_line, last_line): (Text, Text) = match span.token {
      :comment(_) if source.starts_with("<!--") => (blank_comment, blank_comment)
      :start(tag) => ("<{tag.name}>", plain_link(tag) else continue)
      else => continue
    }

    tidy.add(text[copied_to..span.lo])
    tidy.add("{earlier_line}\n".repeat(source.count("\n")) + last_line)
    copied_to = span.hi
  }

  tidy + text[copied_to..]
}

// A browser drops the spaces around an address, and any line breaks in it.
fn plain_link(tag: Tag) -> Text? {
  address = (try tag.get("href")).trim().replace("\n", "")
  editing.written(Tag { name: tag.name, attributes: [("href", address)] })
}

// Whether a line of tidied HTML has nothing else.
pub fn is_comment(line: Str) -> Bool { line.replace(blank_comment, "").is_blank() }
