import random { Rng }
import ./asking
import ./glyphs
import ./grid { Position, Selection }
import ./letters
import ./lexicon { Lexicon }
import ./responder { Responder }
import ./shelf { Shelf }
import ./word_list
import ./word_set { Part, WordSet }

pub const ten_words = "mar sol rio rei réu luz lua lar paz pia"

// Makes a lexicon of words that have spaces between them.
pub fn lexicon_of(words: Str, recent: Str = "") -> Lexicon {
  lists = [words, recent].map(text => word_list.parse(text.replace(" ", "\n")))
  expect lists.all(list => list.unusable == [])
  Lexicon.new(lists[0], lists[1])
}

// Returns the reply of a responder that remembers nothing yet.
pub fn respond_afresh(listed: Lexicon, datagram: [u8]) -> Text? {
  var responder = Responder.new(listed)
  if not responder.respond(datagram) { return none }
  responder.reply.utf8() else panic("a reply is UTF-8")
}

// The grid is one slot of two empty cells.
pub fn ask_for_two_cells(listed: Lexicon, more: Str = "") -> Text {
  respond_afresh(listed, asking.request([".."], more)) else panic("a request gets a reply")
}

// Tests write a grid as one text, with slashes between its rows.
pub fn rows_in(text: Str) -> List<Text> { text.split('/').map(row => "{row}") }

// Selects the slot that runs across from the top left.
pub fn top_left(rows: Str) -> Selection {
  puzzle = grid.parse(rows_in(rows))
  puzzle.select(Position { row: 0, column: 0 }, :across) else panic("no slot")
}

pub fn ids_in(take part: Part) -> List<Size> {
  var ids = List<Size>()
  while part.lanes != 0 { ids.push(part.take_first()) }
  ids
}

pub fn in_list_order(shelf: Shelf, words: WordSet) -> List<Size> {
  var ids = words.parts.flat_map(part => ids_in(part))
  ids.sort_with((a, b) => shelf.is_listed_before(a, b))
  ids
}

// Returns a word's letters, in capitals.
pub fn capitals_of(shelf: Shelf, id: Size) -> Text {
  letters.text(List.filled_by(shelf.length, at => u8(shelf.letter(id, at))))
}

// Returns a word's spellings, with a slash between them.
pub fn spellings_of(shelf: Shelf, id: Size) -> Text {
  if shelf.spelled_elsewhere(id) is some(line) { return line.replace("\t", "/") }
  glyphs.decode(List.filled_by(shelf.length, at => shelf.glyph(id, at)))
}

pub fn pick(edit rng: Rng, choices: [Str]) -> Text { "{choices[rng.below(choices.size)]}" }

pub fn random_text(edit rng: Rng, pieces: [Str], size: Size) -> Text {
  List.filled_by(size, _ => pick(edit rng, pieces)).join("")
}
