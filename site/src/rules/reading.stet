// Decides which release and machine a file is for. When in doubt, it gives a problem and not a
// guess.
import ./formats
import ./glossary { Glossary }
import ./listing { Entry }
import ./machine { Processor, System, Target }
import ./matching { Template }
import ./meaning {
  is_called_a_test, is_contradicted, is_meant_by, is_openable, is_plainly_test, is_read_by,
  is_safe_reading, is_under_marks, has_sound_revision, meant_target, mentions,
}
import ./names { Name }
import ./pattern { Pattern }
import ./pieces
import ./problem { Problem }
import ./release { Release, Revision }
import ./shape { Captures }
import ./test_words

// What a pattern found in a name. A word is none if the pattern has no mark for it.
// `revision` is the other way to read a release such as 3.5-1.
pub data Found {
  pattern_id: Int,
  release: Release,
  revision: Revision?,
  system_word: Text?,
  processor_word: Text?,
  edition: Text,
  stage_words: List<Text>,
}

pub type Outcome = understood(Found, Target) | stuck(Found?, Problem)
pub data Reading { entry: Entry, outcome: Outcome }

pub fn Reading.found(self) -> Found? {
  match @outcome {
    :understood(found, _) => found
    :stuck(found, _) => found
  }
}

pub fn Reading.problem(self) -> Problem? {
  if @outcome is :stuck(_, problem) { problem } else { none }
}

pub fn read_all(entries: [Entry], patterns: [Pattern], words: Glossary) -> List<Reading> {
  claim result.map(reading => reading.entry) == entries
  claim every reading in result {
    if reading.outcome is :understood(found, target) {
      reading.entry.can_be_linked()
        and has_sound_revision(found)
        and is_meant_by(reading.entry.path, found.release, target, patterns, words)
        and is_safe_reading(Name(reading.entry.path), found.release, target)
    }
  }

  templates = patterns.map(pattern => Template(pattern))
  entries.map(entry => Reading { entry, outcome: read_entry(entry, templates, words) })
}

// The first pattern that understands the whole name wins.
fn read_entry(entry: Entry, templates: [Template], words: Glossary) -> Outcome {
  claim if result is :understood(found, target) {
    entry.can_be_linked()
      and has_sound_revision(found)
      and is_safe_reading(Name(entry.path), found.release, target)
      and any template in templates {
        is_read_by(template, Name(entry.path), found.release, target, words)
      }
  }

  // A name that lacks only its folder is whole, so it's still matched, and can be marked meanwhile.
  obstacles = entry.obstacles()
  if obstacles.first_where(it => it != :unknown_folder) is some(damage) {
    return :stuck(none, damage)
  }

  name = Name(entry.path)
  var closest: Outcome? = none
  for template in templates {
    invariant closest is not some(:understood(_, _))

    captures = template.captures(name, words) else continue
    found = interpret(template.pattern.id, captures, name, words) else continue
    if obstacles.first() is some(obstacle) { return :stuck(found, obstacle) }
    target = find_target(template.pattern, found, name, words) catch problem {
      if closest is none { closest = :stuck(found, problem) }
      continue
    }

    proof unfold is_read_by(template, name, found.release, target, words)
    prove is_read_by(template, name, found.release, target, words)
    return :understood(found, target)
  }

  closest else :stuck(none, :no_pattern)
}

fn interpret(pattern_id: Int, captures: Captures, name: Name, words: Glossary) -> Found? {
  claim if result is some(found) {
    is_under_marks(found, captures, name, words) and has_sound_revision(found)
  }

  claim if result is some(found) and is_plainly_test(name) { found.release.stage != :stable }
  claim if result is some(found) and is_called_a_test(found.release) {
    found.release.stage != :stable
  }

  marked = try Release.parse(try captures.get(:release), word => words.stage_in_mark(word))
  revision = if marked.is_test() { none } else { Revision.parse(marked.label) }
  flags = test_words.flags(name.lower) + name.test_letters(words)
  Found {
    pattern_id,
    release: with_flags(marked, flags, words),
    revision: revision.map(it => Revision { ..it, of: with_flags(it.of, flags, words) }),
    system_word: captures.get(:system)?.lower_ascii(),
    processor_word: captures.get(:processor)?.lower_ascii(),
    edition: captures.get(:edition) else "",
    stage_words: marked.suffix.map(part => part.0).filter(word => word != "") + flags,
  }
}

fn with_flags(marked: Release, flags: [Text], words: Glossary) -> Release {
  claim result.is_test() == (marked.is_test() or flags.any(flag => words.stage(flag) != :stable))
  claim if not result.is_test() { result == marked }

  if marked.is_test() { return marked }
  word = flags.first_where(flag => words.stage(flag) != :stable) else return marked
  marked.flagged(word, words.stage(word))
}

fn find_target(pattern: Pattern, found: Found, name: Name, words: Glossary) -> Target {
  // The machine is the one that's meant, and a file is stopped just when something contradicts it.
  claim if succeeds {
    meant_target(pattern, found, words) == result
      and not is_contradicted(result, found, name, words)
  }

  claim if fails and meant_target(pattern, found, words) is some(meant) {
    is_contradicted(meant, found, name, words)
  }

  // Whatever the marks and the answers say, nobody is given a file that their system can't open.
  claim if succeeds { is_openable(name.ending, result) }

  system = match found.system_word {
    some(word) => words.system(word) else fail Problem.strange_system(word)
    none => pattern.system else fail Problem.no_system
  }

  if system == :source { return Target { system, processor: :universal } }
  processor = match found.processor_word {
    some(word) => words.processor(word) else fail Problem.strange_processor(word)
    none => pattern.processor else fail Problem.no_processor
  }

  clash =
    other_system(system, found, name, words) else other_processor(processor, found, name, words)
  if clash is some(word) { fail Problem.conflict(word) }
  Target { system, processor }
}

// Returns a part of the name that speaks of a different system.
fn other_system(system: System, found: Found, name: Name, words: Glossary) -> Text? {
  if system == :other { return none }
  if formats.system_needed_by(name.ending) is some(needed) and needed != system {
    return ".{name.ending}"
  }

  var clues = pieces.cut(found.edition.lower_ascii())
  if found.system_word is none { clues.extend(name.lower[..name.lower.find_last("/") else 0]) }
  try with_inner_words(clues)
    .first_where(word => words.system(word) is some(named) and named != system)
}

fn other_processor(processor: Processor, found: Found, name: Name, words: Glossary) -> Text? {
  clues = if found.processor_word is none {
    name.lower
  } else {
    pieces.cut(found.edition.lower_ascii())
  }

  try with_inner_words(clues).first_where(
    word => words.processor(word) is some(named) and named != processor and named != :universal
  )
}

fn with_inner_words(clues: [Text]) -> List<Text> {
  claim every word: Text { result.has(word) == mentions(clues, word) }

  clues + clues.flat_map(clue => glossary.latin_inside(clue))
}
