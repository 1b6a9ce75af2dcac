// What a name means, for the claims about reading it. None of this runs, and it's kept apart from
// the code that it judges.
import ./formats { can_open }
import ./glossary { Glossary }
import ./machine { Machine, Processor, System, Target, is_wrong_for }
import ./matching { Name }
import ./names
import ./pattern { Pattern }
import ./reading { Found }

// A marked word decides, and the pattern's answer stands in only for a mark that it lacks.
pub spec fn meant_target(pattern: Pattern, found: Found, words: Glossary) -> Target? {
  system = try if found.system_word is some(word) { words.system(word) } else { pattern.system }
  if system == :source { return Target { system, processor: :universal } }
  processor = try if found.processor_word is some(word) {
    words.processor(word)
  } else {
    pattern.processor
  }

  Target { system, processor }
}

// The edition is always a clue. The folders are clues to a system that isn't marked, and the whole
// path to a processor that isn't.
pub spec fn is_contradicted(target: Target, found: Found, name: Name, words: Glossary) -> Bool {
  edition = names.pieces(found.edition.lower_ascii())
  folders = name.words[..name.words.find_last("/") else 0]
  has_other_system = formats.system_needed_by(name.ending) is some(needed)
      and needed != target.system
    or names_other_system(edition, target.system, words)
    or (found.system_word is none and names_other_system(folders, target.system, words))
  has_other_processor = if found.processor_word is none {
    names_other_processor(name.words, target.processor, words)
  } else {
    names_other_processor(edition, target.processor, words)
  }

  target.system != :source
    and (has_other_processor or (target.system != :other and has_other_system))
}

spec fn names_other_system(clues: [Text], system: System, words: Glossary) -> Bool {
  any word: Text {
    mentions(clues, word) and words.system(word) is some(named) and named != system
  }
}

spec fn names_other_processor(clues: [Text], processor: Processor, words: Glossary) -> Bool {
  any word: Text {
    mentions(clues, word)
      and words.processor(word) is some(named)
      and named != processor
      and named != :universal
  }
}

pub spec fn mentions(clues: [Text], word: Text) -> Bool {
  clues.has(word) or any clue in clues { glossary.latin_inside(clue).has(word) }
}

// Whether every visitor who might be given a file for this target can open one with this ending.
pub spec fn is_openable(ending: Str, target: Target) -> Bool {
  every visitor: Machine { is_wrong_for(target, visitor) or can_open(visitor, ending) }
}
