// A file's path as patterns see it.
import ./endings
import ./glossary { Glossary }
import ./pieces
import ./test_words

// `pieces` are all of the path before its ending, separators included. `lower` is the same pieces
// in lower case.
pub data Name { pieces: List<Text>, lower: List<Text>, ending: Text }

pub fn Name.new(path: Str) -> Name {
  (stem, ending) = endings.cut(path)
  Name.from_stem(stem, ending)
}

pub fn Name.from_stem(stem: Str, ending: Str) -> Name {
  cut = pieces.cut(stem)
  Name { lower: cut.map(piece => piece.lower_ascii()), pieces: cut, ending }
}

pub fn Name.test_letters(self, words: Glossary) -> List<Text> {
  test_words.letters(@lower.join(""), words)
}
