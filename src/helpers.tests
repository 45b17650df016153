import ./grid { Position, Selection }
import ./lexicon { Lexicon }

// Makes a lexicon of words that have spaces between them.
pub fn lexicon_of(words: Str, recent: Str = "") -> Lexicon {
  var made = Lexicon.new()
  expect made.add_words(words.replace(" ", "\n")) == []
  expect made.mark_recent(recent.replace(" ", "\n")) == []
  made
}

// Selects the slot that runs across from the top left. The rows have slashes between them.
pub fn top_left(rows: Str) -> Selection {
  puzzle = grid.parse(rows.split('/').map(row => "{row}"))
  puzzle.select(Position { row: 0, column: 0 }, :across) else panic("no slot")
}
