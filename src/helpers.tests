import ./glyphs
import ./grid { Position, Selection }
import ./lexicon { Lexicon }
import ./shelf { Shelf }
import ./word_list
import ./word_set { Part, WordSet }

// Makes a lexicon of words that have spaces between them.
pub fn lexicon_of(words: Str, recent: Str = "") -> Lexicon {
  lists = [words, recent].map(text => word_list.parse(text.replace(" ", "\n")))
  expect lists.all(list => list.unusable == [])
  Lexicon.new(lists[0], lists[1])
}

// Selects the slot that runs across from the top left. The rows have slashes between them.
pub fn top_left(rows: Str) -> Selection {
  puzzle = grid.parse(rows.split('/').map(row => "{row}"))
  puzzle.select(Position { row: 0, column: 0 }, :across) else panic("no slot")
}

pub fn ids_in(take part: Part) -> List<Size> {
  var ids = List<Size>()
  while part.lanes != 0 { ids.push(part.take_first()) }
  ids
}

pub fn in_list_order(shelf: Shelf, words: WordSet) -> List<Size> {
  var ids = words.parts.flat_map(part => ids_in(part))
  ids.sort_with((a, b) => shelf.is_listed_before(a, b))
  ids
}

// Returns a word's spellings, with a slash between them.
pub fn spellings_of(shelf: Shelf, id: Size) -> Text {
  if shelf.spelled_elsewhere(id) is some(line) { return line.replace("\t", "/") }
  glyphs.decode(List.filled_by(shelf.length, at => shelf.glyph(id, at)))
}
