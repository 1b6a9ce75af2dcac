// Lays a pattern over a name, to find the text that stands where its marks do.
import ./glossary { Glossary }
import ./names { Name }
import ./old_patterns
import ./pattern { Pattern }
import ./scope { Scope }
import ./shape { Captures, Shape }

// A pattern that's ready to match.
pub type Template {
  pub readonly pattern: Pattern,
  shape: Shape,
  scope: Scope,
  has_ending_in_pieces: Bool,
}

pub fn Template.new(pattern: Pattern) -> Template {
  Template {
    pattern,
    shape: Shape(pattern),
    scope: Scope(pattern),
    has_ending_in_pieces: old_patterns.has_ending_in_pieces(pattern),
  }
}

pub fn Template.captures(self, name: Name, words: Glossary) -> Captures? {
  if not @pattern.has_mark(:release) { return none }
  if not @has_ending_in_pieces { return @best_way(name, words) }
  @best_way(old_patterns.with_ending_in_pieces(name), words)
}

// Of the ways that fit and are in the pattern's scope, the best has the fewest strange words.
fn Template.best_way(self, name: Name, words: Glossary) -> Captures? {
  try @shape.ways_to_read(name, words)
    .filter(way => @scope.covers(@pattern, name, way))
    .min_by(way => count_strange(way, words))
}

fn count_strange(way: Captures, words: Glossary) -> Int {
  way.count(
    (role, text) => role is :system | :processor
      and not shape.is_known(role, text.lower_ascii(), words)
  )
}
