// Proposes patterns for the names that none reads yet.
import ./glossary { Glossary }
import ./guess { guess_pattern }
import ./matching { Template }
import ./names { Name }
import ./pattern { Pattern, Role }

// A listing of many unrelated programs would otherwise get more patterns than anyone could check.
const most_at_once = 20

// The fullest guesses go first, since each of those reads the most other names.
pub fn suggest(unread: [Text], first_id: Int, words: Glossary) -> List<Pattern> {
  guesses = unread
    .map(path => guess_pattern(0, path))
    .sorted_by(guess => Role.all.count(role => not guess.has_mark(role)))
  var chosen = List<Template>()
  for guess in guesses {
    if chosen.size == most_at_once { break }
    name = Name(guess.example())
    if chosen.any(template => template.captures(name, words) is not none) { continue }
    template = Template(Pattern { ..guess, id: first_id + chosen.size })
    if template.captures(name, words) is not none { chosen.push(template) }
  }

  chosen.map(template => template.pattern)
}

test "each shape of name gets one pattern, and a name with no release gets none" {
  paths: List<Text> = [
    "a-1.0.tar.gz", "README", "a-1.0-linux-x64.deb", "a-1.1-mac-arm64.dmg", "a-1.1.tar.gz",
  ]
  patterns = suggest(paths, 7, Glossary {})
  expect patterns.map(pattern => (pattern.id, pattern.example()))
    == [(7, "a-1.0-linux-x64.deb"), (8, "a-1.0.tar.gz")]
}
