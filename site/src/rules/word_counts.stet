// Collects the words that the patterns found, so that the author can check what each one means.
import ./reading { Found, Reading }

pub data WordCount { key word: Text, files: Int, example: Text }

// The words stay in the listing's order, so that a row doesn't jump away as it's answered.
pub fn count_words(readings: [Reading], words_of: fn(Found) -> List<Text?>) -> List<WordCount> {
  var counts = Map<Text, WordCount>()
  for file in readings {
    words = words_of(file.found() else continue).filter_map(word => word)
    for word in Set.of(words) {
      counts.get_or_insert(word, WordCount { word, files: 0, example: file.entry.path }).files += 1
    }
  }

  counts.values()
}
