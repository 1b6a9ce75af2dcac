import ./pattern { Pattern }

// Writes the marks out, as in "app-[release 1.2]-[system linux]".
pub fn sketch(pattern: Pattern) -> Text {
  runs = pattern.pieces.chunks_by(piece => piece.role).map(run => {
    text = run.map(piece => piece.text).join("")
    if run[0].role is some(role) { "[{role.name} {text}]" } else { text }
  })

  runs.join("")
}
