import ./lexicon { Lexicon }

// Makes a lexicon of words that have spaces between them.
pub fn lexicon_of(words: Str) -> Lexicon {
  var made = Lexicon.new()
  expect made.add_words(words.replace(" ", "\n")) == []
  made
}
