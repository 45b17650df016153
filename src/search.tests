import ./grid { Position }
import ./helpers { lexicon_of }

// Asks about the slot that runs across from the top left. The rows have slashes between them.
fn ask(listed: Lexicon, rows: Str) -> Answer {
  puzzle = grid.parse(rows.split('/').map(row => "{row}"))
  slot = puzzle.slot_through(Position { row: 0, column: 0 }, :across) else panic("no slot")
  suggest(listed, slot, puzzle.placed_words(), 100)
}

fn suggested(words: Str, rows: Str) -> Text {
  answer = ask(lexicon_of(words), rows)
  expect answer.count == answer.best.size
  answer.best.map(suggestion => letters.text(suggestion.word)).join(" ")
}

test "a word that's in the grid isn't suggested, in any spelling or direction" {
  expect suggested("avó avô ave", "AV./###/ÁVO") == "AVE"
  expect suggested("avó avô ave", "AV.#A/####V/####E") == "AVO"
}

test "part of a longer entry, or an unfinished one, isn't a word in the grid" {
  expect suggested("mar", "...##/#####/AMARA") == "MAR"
  expect suggested("mar", "...#/####/MAR.") == "MAR"
}

test "a finished slot's own word is already in the grid" { expect suggested("mar", "MAR") == "" }
