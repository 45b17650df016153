import ./helpers { capitals_of, spellings_of }
import ./letters
import ./word_list

fn shelf_of(length: Size, list: Str) -> Shelf {
  Shelf.new(length, word_list.parse(list).piles[length])
}

test "words are in alphabetical order, and remember the list's order and spellings" {
  shelf = shelf_of(3, "sol\navô\nS.O.S.\navó\nave\nsol\navô")
  expect List.filled_by(shelf.size, id => spellings_of(shelf, id))
    == ["ave", "avô/avó", "sol", "S.O.S."]
  expect shelf.is_listed_before(2, 1) and shelf.is_listed_before(3, 0)
}

// These 676 words fill eleven blocks, and have the same sort key.
fn long_words() -> List<Text> {
  List.filled_by(26 * 26, n => "A".repeat(8) + letters.text([u8(n / 26), u8(n % 26)]))
}

test "each word is found, with its own spellings, in whichever block it's in" {
  words = long_words()
  shelf = shelf_of(10, (words.reversed() + words[..100].map(word => word + ".")).join("\n"))
  for id, word in words {
    expect shelf.find(try letters.of_spelling(word)) == id and capitals_of(shelf, id) == word
    expect spellings_of(shelf, id) == if id < 100 { "{word}/{word}." } else { word }
  }

  expect shelf.find(List.filled(10, 1)) is none and shelf_of(2, "").find([0, 0]) is none
}

test "the index says how many words have a letter, and which blocks they're in" {
  shelf = shelf_of(10, long_words().join("\n"))
  expect shelf.tally(0)[0] == 676 and shelf.tally(0)[1] == 0 and shelf.tally(8)[25] == 26
  expect shelf.blocks_with(8, 2) == [0b11] and shelf.blocks_with(8, 25) == [1 << 10]
}

test "a recent word is marked, however it's spelled" {
  var shelf = shelf_of(3, "sol\navô\nmar")
  shelf.mark_recent(word_list.parse("AVÓ\nlua\ns.o.l.").piles[3])
  expect List.filled_by(3, id => shelf.is_recent(id)) == [true, false, true]
}

test "a large shelf tallies each pair of columns" {
  words = List.filled_by(5000, n => [Letter(n % 26), Letter(n / 26 % 26), Letter(n / 676)])
  shelf = shelf_of(3, words.map(word => letters.text(word)).join("\n"))
  for (at, other) in [(0, 1), (1, 0), (0, 2), (2, 0), (1, 2), (2, 1)] {
    tally = try shelf.tally_given(at, other, 7)
    for letter in 0..32 {
      expect tally[letter] == words.count(word => word[other] == 7 and word[at] == letter)
    }
  }
}

test "the check of the order finds a word that's out of place or repeated, in any lane" {
  shelf = shelf_of(10, long_words().join("\n"))
  expect check_order(shelf.columns, shelf.size)

  id = each(1, 63, 64, 65, 675)
  var last = copy shelf.column(9), columns = copy shelf.columns
  last[id / 64][id % 64] = shelf.glyph(id - 1, 9)
  columns[9] = Column.new(last)
  expect not check_order(columns, shelf.size)
}
