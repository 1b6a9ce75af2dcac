// A pattern is one file's name, with marks on the pieces that give its release, system and
// processor.
import json { Json }
import ./endings
import ./ids { HasId }
import ./machine { Processor, System }
import ./pieces

// An edition is any other part that varies, such as "desktop" or "portable".
pub table Role | label: Str {
  release      | "Release"
  system       | "System"
  processor    | "Processor"
  edition      | "Edition"
}

pub data Piece { text: Text, role: Role? = none }

// `system` and `processor` are the author's answers for a name that doesn't give them.
pub data Pattern {
  key id: Int,
  pieces: List<Piece>,
  ending: Text,
  system: System? = none,
  processor: Processor? = none,
}

pub Pattern is Json

pub Pattern is HasId {
  fn own_id(self) -> Int { @id }
}

pub fn Pattern.unmarked(id: Int, path: Str) -> Pattern {
  (stem, ending) = endings.cut(path)
  Pattern { id, pieces: unmarked_pieces(stem), ending }
}

pub fn unmarked_pieces(name: Str) -> List<Piece> { pieces.cut(name).map(text => Piece { text }) }

pub fn Pattern.example(self) -> Text {
  stem = @pieces.map(piece => piece.text).join("")
  if @ending == "" { stem } else { "{stem}.{@ending}" }
}

pub fn Pattern.has_mark(self, role: Role) -> Bool { @pieces.any(piece => piece.role == role) }

// Returns the example's text under a mark, in lower case.
pub fn Pattern.marked_text(self, role: Role) -> Text {
  @pieces.filter(piece => piece.role == role).map(piece => piece.text).join("").lower_ascii()
}

// A mark is always one unbroken run. This returns its first and last pieces.
pub fn Pattern.run_of(self, role: Role) -> (Int, Int)? {
  first = try @pieces.find_where(piece => piece.role == role)
  (first, try @pieces.find_last_where(piece => piece.role == role))
}

// What a click on a piece does with a pen. It rubs out that pen's own mark, and otherwise extends
// the mark if it's next to the piece, or moves it there.
pub fn Pattern.toggle(edit self, at: Int, role: Role) {
  previous = (@pieces.get(at) else return).role
  if previous is some(marked) { @rub_out(at, marked) }
  if previous == role { return }

  match @run_of(role) {
    some((first, last)) if last < at and @is_gap(last + 1, at) => @mark(first, at, role)
    some((first, last)) if at < first and @is_gap(at + 1, first) => @mark(at, last, role)
    else => @mark(at, at, role)
  }
}

pub fn Pattern.is_gap(self, from: Int, to: Int) -> Bool {
  @pieces[from..to].all(piece => piece.text != "/" and pieces.is_separator(piece.text))
}

// Rubbing out the middle of a run takes the rest of it too.
fn Pattern.rub_out(edit self, at: Int, role: Role) {
  (first, last) = @run_of(role) else return
  if at == first { @mark(at + 1, last, role) } else { @mark(first, at - 1, role) }
}

// Puts the role's mark on these pieces alone, less any separators at their ends.
pub fn Pattern.mark(edit self, from: Int, through: Int, role: Role) {
  var first = from, last = through
  while first <= last and pieces.is_separator(@pieces[first].text) { first += 1 }
  while first <= last and pieces.is_separator(@pieces[last].text) { last -= 1 }
  for at, edit piece in @pieces {
    if first <= at <= last { piece.role = role } else if piece.role == role { piece.role = none }
  }
}
