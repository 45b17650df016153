import ./helpers { capitals_of, lexicon_of, rows_in, ten_words, top_left }
import ./letters
import ./rank

// Looks from the slot that runs across from the top left. The rows have slashes between them.
fn look(listed: Lexicon, rows: Str) -> Outlook {
  var matcher = Matcher.new(listed)
  of(listed, grid.parse(rows_in(rows)), top_left(rows), edit matcher)
}

fn ranked(words: Str, rows: Str) -> List<Text> {
  listed = lexicon_of(words)
  found = look(listed, rows)
  shelf = listed.shelf(top_left(rows).slot.pattern.size)
  rank.best(shelf, found.words, found.rooms, [], 10).map(suggestion => {
    "{capitals_of(shelf, suggestion.id)} {suggestion.score.to_fixed(2)}"
  })
}

fn verdict(rows: Str) -> Text {
  match look(lexicon_of(ten_words), rows).verdict {
    :dead(slot) => "dead {letters.pattern_text(slot.pattern)}"
    :next(slot, surviving) => "next {letters.pattern_text(slot.pattern)} {surviving}"
    :finished => "finished"
  }
}

test "the next slot is the first of those with the fewest surviving words" {
  expect verdict("SOL/##./P..") == "next L.. 2"
  expect verdict("R../###/P..") == "next P.. 2"
  expect verdict("SOL/##U/PAZ") == "finished"
  expect verdict("MAR/##./P..") == "dead R.."
}

test "a full slot has no surviving words, and nor does any slot of a dead grid" {
  expect ranked(ten_words, each("SOL/##./P..", ".../###/X..")) == []
}

test "a score counts only the crossings' surviving words" {
  expect ranked(ten_words, ".../##./P..") == ["SOL 2.00"]
}

test "a crossing counts in a score even if the cell that it shares is filled" {
  expect ranked(ten_words, "..L/##./P..") == ["SOL 2.00"]
}

test "a word is taken from a crossing's choices only if it survives there" {
  // All three fit the down slot, but only LAR survives there.
  expect ranked(ten_words, "L../.##/.EI") == ["LUZ 1.00", "LUA 1.00", "LAR 0.00"]
}
