// What a name means, for the claims about reading it. None of this runs, and it's kept apart from
// the code that it judges.
import ./formats { can_open }
import ./glossary { Glossary }
import ./machine { Machine, Processor, System, Target, is_wrong_for }
import ./matching { Template }
import ./names { Name }
import ./pattern { Pattern }
import ./pieces
import ./reading { Found }
import ./release { Release, has_word, opens_with, without_v }
import ./shape { Captures }

// Whether one of the patterns matches the path, and its marks there mean this release and machine.
pub spec fn is_meant_by(
  path: Str,
  release: Release,
  target: Target,
  patterns: [Pattern],
  words: Glossary,
) -> Bool {
  opaque

  any pattern in patterns {
    is_read_by(Template(pattern), Name(path), release, target, words)
  }
}

pub spec fn is_read_by(
  template: Template,
  name: Name,
  release: Release,
  target: Target,
  words: Glossary,
) -> Bool {
  opaque

  template.captures(name, words) is some(captures) and any found: Found {
    found.release == release
      and is_under_marks(found, captures, name, words)
      and meant_target(template.pattern, found, words) == target
      and not is_contradicted(target, found, name, words)
  }
}

pub spec fn is_under_marks(found: Found, captures: Captures, name: Name, words: Glossary) -> Bool {
  captures.get(:release) is some(marked)
    and is_release_of(without_v(marked).lower_ascii(), found.release, name, words)
    and found.system_word == captures.get(:system)?.lower_ascii()
    and found.processor_word == captures.get(:processor)?.lower_ascii()
    and found.edition == (captures.get(:edition) else "")
}

// A release has its mark's numbers. It's a test if a word in the mark hints at one or isn't known
// to be stable. So it is if one anywhere in the path hints at a test, or is the a of an amd64a1,
// and isn't switched off. It's never one without such a word.
spec fn is_release_of(mark: Str, release: Release, name: Name, words: Glossary) -> Bool {
  is_marked_test = any word: Text {
    has_word(mark, word) and (glossary.hints_at_test(word) or words.stage(word) != :stable)
  }

  doubtful = name.lower.filter(word => words.stage(word) != :stable)
  has_test_letter = any letter in name.test_letters(words) { words.stage(letter) != :stable }
  opens_with(mark, release.numbers)
    and if release.stage == :stable {
      not is_marked_test
        and not has_test_letter
        and every word in doubtful { not glossary.hints_at_test(word) }
    } else {
      is_marked_test or has_test_letter or any word in doubtful { can_flag(word) }
    }
}

// Leaving out a revision never makes a test stable, nor a stable release a test. A stable one is
// left with the numbers before its hyphen.
pub spec fn has_sound_revision(found: Found) -> Bool {
  plain = found.revision?.of else return true
  if found.release.is_test() { return plain.is_test() }
  not plain.is_test()
    and found.release.label.starts_with("{plain.label}-")
    and opens_with(plain.label, plain.numbers)
}

pub spec fn can_flag(word: Str) -> Bool {
  glossary.hints_at_test(word) or glossary.usual_stage(word) is not none
}

// The harm that no marks and no answers may do: to pass a plain test off as stable, or to give a
// file to a visitor whose system can't open it.
pub spec fn is_safe_reading(name: Name, release: Release, target: Target) -> Bool {
  opaque

  is_openable(name.ending, target)
    and (release.stage != :stable or not (is_plainly_test(name) or is_called_a_test(release)))
}

// A stable release's label is its marked text, so this is a word inside the mark.
pub spec fn is_called_a_test(release: Release) -> Bool {
  any word: Text {
    has_word(release.label.lower_ascii(), word) and glossary.hints_at_test(word)
  }
}

pub spec fn is_plainly_test(name: Name) -> Bool {
  any word in name.lower { word is "alpha" | "beta" | "rc" | "nightly" | "prerelease" }
}

// A marked word decides, and the pattern's answer stands in only for a mark that it lacks.
pub spec fn meant_target(pattern: Pattern, found: Found, words: Glossary) -> Target? {
  system = try if found.system_word is some(word) { words.system(word) } else { pattern.system }
  if system == :source { return Target { system, processor: :universal } }
  processor = try if found.processor_word is some(word) {
    words.processor(word)
  } else {
    pattern.processor
  }

  Target { system, processor }
}

// The edition is always a clue. The folders are clues to a system that isn't marked, and the whole
// path to a processor that isn't.
pub spec fn is_contradicted(target: Target, found: Found, name: Name, words: Glossary) -> Bool {
  edition = pieces.cut(found.edition.lower_ascii())
  folders = name.lower[..name.lower.find_last("/") else 0]
  has_other_system = formats.system_needed_by(name.ending) is some(needed)
      and needed != target.system
    or names_other_system(edition, target.system, words)
    or (found.system_word is none and names_other_system(folders, target.system, words))
  has_other_processor = if found.processor_word is none {
    names_other_processor(name.lower, target.processor, words)
  } else {
    names_other_processor(edition, target.processor, words)
  }

  target.system != :source
    and (has_other_processor or (target.system != :other and has_other_system))
}

spec fn names_other_system(clues: [Text], system: System, words: Glossary) -> Bool {
  any word: Text {
    mentions(clues, word) and words.system(word) is some(named) and named != system
  }
}

spec fn names_other_processor(clues: [Text], processor: Processor, words: Glossary) -> Bool {
  any word: Text {
    mentions(clues, word)
      and words.processor(word) is some(named)
      and named != processor
      and named != :universal
  }
}

pub spec fn mentions(clues: [Text], word: Text) -> Bool {
  clues.has(word) or any clue in clues { glossary.latin_inside(clue).has(word) }
}

// Whether every visitor who might be given a file for this target can open one with this ending.
pub spec fn is_openable(ending: Str, target: Target) -> Bool {
  every visitor: Machine { is_wrong_for(target, visitor) or can_open(visitor, ending) }
}
