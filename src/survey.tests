import ./helpers { capitals_of, in_list_order, lexicon_of, rows_in, ten_words }

// Returns the words that survive in each open slot, or else the slot that ran out. The rows have
// slashes between them.
fn surveyed(words: Str, rows: Str) -> Text {
  listed = lexicon_of(words)
  var matcher = Matcher.new(listed)
  match of(listed, grid.parse(rows_in(rows)), edit matcher) {
    :dead(slot) => "dead {slot.start.row},{slot.start.column} {slot.direction.name}"
    :alive(stocks) => stocks.map(stock => words_in(listed, stock)).join(" / ")
  }
}

fn words_in(listed: Lexicon, stock: Stock) -> Text {
  shelf = listed.shelf(stock.slot.pattern.size)
  in_list_order(shelf, stock.words).map(id => capitals_of(shelf, id)).join(" ")
}

test "a loss is passed on from slot to slot" {
  expect surveyed(ten_words, ".../##./P..") == "SOL / LUZ LUA / PAZ PIA"
  expect surveyed(ten_words, ".../##./PI.") == "SOL / LUA / PIA"
}

test "a slot starts without the words that are in the grid" {
  expect surveyed(ten_words, "L../###/LUA") == "LUZ LAR"
  expect surveyed(ten_words, "S../###/SOL") == "dead 0,0 across"
}

test "a grid with no open slot is alive, whatever its words" {
  expect surveyed(ten_words, each("XYZ", "#.#")) == ""
}

test "all the slots lose their words at once" {
  // In the first round the top slot loses MAR, and the long down slot loses SOPA. In the second
  // they both run out. If the down slot saw at once that MAR was lost, it would run out first.
  expect surveyed("mar sós sé rato sopa pó", ".../É#./##./#P.") == "dead 0,0 across"
}

test "words can survive though the grid can't be finished" {
  expect surveyed("sol", ".../###/...") == "SOL / SOL"
}

test "a loss can take a round for each slot that it passes" {
  // A staircase of 77 slots, in which one A makes every cell an A.
  stairs = List.filled_by(39, row => "#".repeat(row) + ".." + "#".repeat(38 - row)).join("/")
  expect surveyed("aa bb", "A" + stairs[1..]) == List.filled(77, "AA").join(" / ")
}
