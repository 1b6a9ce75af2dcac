// Keeps a pattern to files like its own. Its marks may fit a file for some other machine, of which
// the author has said nothing.
import ./formats
import ./glossary
import ./hints
import ./names { Name }
import ./pattern { Pattern }
import ./pieces
import ./shape { Captures }

// The words of a pattern's own path that hint at a machine.
pub type Scope { system_hints: List<Text>, processor_hints: List<Text> }

pub fn Scope.new(pattern: Pattern) -> Scope {
  lower = pattern.pieces.map(piece => piece.text.lower_ascii())
  Scope { system_hints: hints.of_system(lower), processor_hints: hints.of_processor(lower) }
}

// Whether the pattern may read the name in this way.
pub fn Scope.covers(self, pattern: Pattern, name: Name, way: Captures) -> Bool {
  @answers_apply(pattern, name, way) and @width_applies(pattern, name, way)
}

// An answer such as "these are for any processor" was given about one kind of file. It mustn't
// spread from app-1.0-mac.dmg to app-1.0-windows.zip, or into or out of a folder called "arm".
fn Scope.answers_apply(self, pattern: Pattern, name: Name, way: Captures) -> Bool {
  if pattern.has_mark(:system) and pattern.has_mark(:processor) { return true }
  system = way.get(:system)?.lower_ascii() else ""
  if name.ending != pattern.ending or system != pattern.marked_text(:system) { return false }

  @system_applies(pattern, name, way)
    and (pattern.has_mark(:processor)
      or are_alike(@processor_hints, hints.of_processor(name.lower)))
}

fn Scope.system_applies(self, pattern: Pattern, name: Name, way: Captures) -> Bool {
  if pattern.has_mark(:system) or formats.system_needed_by(name.ending) is not none { return true }

  // The processor's mark mustn't swallow a system, since nothing would look for one there.
  processor = way.get(:processor)?.lower_ascii() else ""
  hides_system = processor != pattern.marked_text(:processor)
    and not hints.of_system(pieces.cut(processor)).is_empty()
  not hides_system and are_alike(@system_hints, hints.of_system(name.lower))
}

// A usual word that the example lacks is let through, since it's then checked against the answer.
fn are_alike(in_example: [Text], in_name: [Text]) -> Bool {
  in_example.all(word => in_name.has(word))
    and in_name.all(word => in_example.has(word) or glossary.is_machine_word(word))
}

// The mark on the 64 of "win64" mustn't take that of "winarm64", or of a file in "aarch64/".
fn Scope.width_applies(self, pattern: Pattern, name: Name, way: Captures) -> Bool {
  if not hints.is_bare_width(way.get(:processor)?.lower_ascii() else "") { return true }

  // An author who marked the width in "gcc-arm-1.0-win64" has seen its "arm".
  is_vouched = hints.is_bare_width(pattern.marked_text(:processor))
  hints.beyond_intel(name.lower).all(word => is_vouched and @processor_hints.has(word))
}
