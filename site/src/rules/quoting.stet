// Undoes what ls, find and rsync do to a name as they print it.

// What `ls -F` puts after a program and a link. Ubuntu's `ll` asks for those.
const kind_marks = ascii_set("*@")

// Reads the name at the end of a row of `ls -l`, or in one of its headings.
pub fn name_in(printed: Str) -> Text {
  if cut_quoted(printed) is some((name, "")) { name } else { unescaped(without_mark(printed)) }
}

pub fn without_mark(printed: Str) -> Str {
  name = printed.trim_end_chars(kind_marks)
  if name == "" { printed } else { name }
}

// Reads a name that GNU's ls has quoted for a terminal, and returns the rest of the text too. A
// folder keeps its slash.
pub fn cut_quoted(text: Str) -> (Text, Str)? {
  var name = "", rest = text
  while cut_part(rest) is some((part, after)) {
    name.add(part)
    rest = after
  }

  if name == "" { return none }
  if rest.strip_prefix("/") is some(after) { return ("{name}/", after) }
  (name, rest.trim_start_chars(kind_marks))
}

// As in a shell, a name may be made of several parts, such as 'Li'\''s'.
fn cut_part(text: Str) -> (Text, Str)? {
  if text.strip_prefix(`\'`) is some(after) { return ("'", after) }
  quoted = text.trim_prefix("$")
  quote = try quoted.get(0)
  if quote is not ('\'' | '"') { return none }
  (inside, after) = quoted[1..].cut(quote)
  (if text.starts_with("$") { unescaped(inside) } else { inside.text() }, try after)
}

// A byte is written as \347, or by rsync as \#347, and `find -ls` puts a backslash before a space.
// A name that wouldn't be UTF-8 stays as it was printed.
fn unescaped(printed: Str) -> Text {
  parts = printed.replace(`\ `, " ").split('\\').list().map(part => part.text())
  var bytes = concat([parts[0]])
  for part in parts[1..] {
    code = part.trim_prefix("#")
    digits = code.first_bytes(3)
    byte = u8.of(digits.parse_digits(8) else return printed) else return printed
    if digits.size < 3 { return printed }
    bytes.push(byte)
    bytes.extend(code[3..])
  }

  bytes.utf8() else printed
}
