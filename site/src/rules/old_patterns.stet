// Patterns that were saved while names were cut by older rules. One is cut afresh as its project is
// opened. But if it has a mark on what's now a strange ending, such as .ia64, that ending stays in
// pieces, and so does such an ending in any name that the pattern is laid over.
import ./endings
import ./names { Name }
import ./pattern { Pattern, Role, unmarked_pieces }
import ./pieces

// Each piece gets the mark that its first byte had.
pub fn cut_afresh(saved: Pattern) -> Pattern {
  roles = saved.pieces.flat_map(piece => List.filled(piece.text.size, piece.role))
  example = saved.example()
  (stem, ending) = endings.cut(example)
  is_ending_marked = roles[min(stem.size, roles.size)..].any(role => role is not none)
  var fresh = if is_ending_marked and not endings.is_known(ending) {
    Pattern { ..saved, pieces: unmarked_pieces(example), ending: "" }
  } else {
    Pattern { ..saved, pieces: unmarked_pieces(stem), ending }
  }

  var at = 0
  for edit piece in fresh.pieces {
    piece.role = roles.get(at) else none
    at += piece.text.size
  }

  for role in Role.all {
    if fresh.run_of(role) is some((first, last)) { fresh.mark(first, last, role) }
  }

  fresh
}

// Whether `cut_afresh` left it so. The marks can't tell, as the author may have rubbed them out.
pub fn has_ending_in_pieces(pattern: Pattern) -> Bool {
  pattern.ending != endings.of(pattern.example())
}

// A known ending, or one with no digit, is still cut off.
pub fn with_ending_in_pieces(name: Name) -> Name {
  if endings.is_known(name.ending) or not pieces.has_digit(name.ending) { return name }
  Name.from_stem("{name.pieces.join("")}.{name.ending}", "")
}
