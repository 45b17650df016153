// What's on a shelf, in the terms that the claims use. None of this is run.
part of shelf

// The letter bits in one cell of a word. Past its end they're 0, as they are in a sort key.
pub spec fn letter_of(columns: [Column], id: Int, at: Int) -> Int {
  claim 0 <= result < 32

  if 0 <= at < columns.size { letter_in(columns[at].blocks, id) } else { 0 }
}

pub spec fn glyph_of(columns: [Column], id: Int, at: Int) -> Glyph {
  if 0 <= at < columns.size and 0 <= id < 64 * columns[at].blocks.size {
    columns[at].blocks[id / 64][id % 64]
  } else {
    no_letter
  }
}

// Whether the word with this id has these glyphs' letters.
pub spec fn Shelf.is_word(self, id: Int, word: [Glyph]) -> Bool {
  0 <= id < @size
    and word.size == @length
    and every at in 0..@length { letter_of(@columns, id, at) == word[at] & 31 }
}

// Whether the word with this id has the pattern's length and letters.
pub spec fn Shelf.fits(self, id: Int, pattern: [Letter?]) -> Bool {
  0 <= id < @size and pattern.size == @length and every at, cell in pattern {
    cell is none or (cell is some(letter) and letter == letter_of(@columns, id, at))
  }
}

// Whether the word with this id has the letters of one of the pile's rows.
pub spec fn is_row(columns: [Column], id: Int, pile: Pile, row: Int) -> Bool {
  every at in 0..columns.size {
    letter_of(columns, id, at) == letter_at(pile.glyphs, row * columns.size + at)
  }
}

// The first row of the pile that has this word.
pub spec fn Shelf.first_row(self, id: Int) -> Int { @notes.list_order.get(id) else 0 }

// Whether the shelf's words are just the pile's.
pub spec fn Shelf.holds(self, pile: Pile) -> Bool {
  rows = pile.glyphs.size / max(@length, 1)
  (every id in 0..@size {
    @first_row(id) < rows and is_row(@columns, id, pile, @first_row(id))
  })
    and every row in 0..rows {
      any id in 0..@size { is_row(@columns, id, pile, row) and @first_row(id) <= row }
    }
}

pub spec fn Shelf.is_marked_recent(self, id: Int) -> Bool { is_set(@recent, id) }

pub spec fn is_in_pile(columns: [Column], id: Int, pile: Pile) -> Bool {
  any row in 0..pile.glyphs.size / max(columns.size, 1) { is_row(columns, id, pile, row) }
}

// Whether the first lanes of each column hold this many letters, and the spare lanes hold none.
pub spec fn has_words(columns: [Column], size: Int) -> Bool {
  (every each in columns { each.blocks.size == (size + 63) / 64 }) and every at in 0..columns.size {
    every id in 0..(size + 63) / 64 * 64 {
      (letter_of(columns, id, at) < alphabet_size) == (id < size)
    }
  }
}

spec fn agree_before(columns: [Column], id: Int, other: Int, end: Int) -> Bool {
  every at in 0..end { letter_of(columns, id, at) == letter_of(columns, other, at) }
}

// Whether one word comes before another, going by the cells before `end`.
spec fn precedes(columns: [Column], id: Int, other: Int, end: Int) -> Bool {
  any at in 0..end {
    letter_of(columns, id, at) < letter_of(columns, other, at)
      and agree_before(columns, id, other, at)
  }
}

spec fn is_in_order(columns: [Column], size: Int) -> Bool {
  every id in 1..size { precedes(columns, id - 1, id, columns.size) }
}

spec fn key_at(columns: [Column], id: Int) -> Int { key_of(at => letter_of(columns, id, at)) }

spec fn are_first_keys(keys: [u64], columns: [Column], block_count: Int) -> Bool {
  keys.size == block_count and every block, key in keys { key == key_at(columns, 64 * block) }
}

spec fn are_pair_tallies(pairs: [List<PairTally>], columns: [Column]) -> Bool {
  pairs.size == columns.size and every later, row in pairs {
    row.size == later and every earlier, tally in row {
      is_pair_tally(tally, columns[earlier].blocks, columns[later].blocks)
    }
  }
}

// How many words have `own` in one column and `letter` in another.
pub spec fn Shelf.count_with(self, at: Int, own: Int, other: Int, letter: Int) -> Int {
  count_below(
    @size,
    id => letter_of(@columns, id, other) == letter and letter_of(@columns, id, at) == own,
  )
}

// No word is on a shelf twice.
pub proof fn Shelf.words_differ(self, id: Int, other: Int) {
  require 0 <= id < @size, 0 <= other < @size, id != other
  claim any at in 0..@length {
    letter_of(@columns, id, at) != letter_of(@columns, other, at)
  }

  order_is_transitive(@columns, @size, min(id, other), max(id, other))
}
