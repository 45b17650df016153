// The lemmas that shelf.stet's proofs use. None of this is run.
part of shelf

proof fn order_is_transitive(columns: [Column], size: Int, id: Int, other: Int) {
  require is_in_order(columns, size), 0 <= id < other < size
  decreases other
  claim precedes(columns, id, other, columns.size)

  if id < other - 1 { order_is_transitive(columns, size, id, other - 1) }
}

proof fn keys_rise(columns: [Column], size: Int, id: Int, other: Int) {
  require is_in_order(columns, size), 0 <= id <= other < size
  claim key_at(columns, id) <= key_at(columns, other)

  if id < other { order_is_transitive(columns, size, id, other) }
}

proof fn Shelf.spellings_are_piles(self, pile: Pile, order: Order) {
  require @length > 0, order.is_of(pile.glyphs, @length), order.rows.size == @size
  require every id in 0..@size { is_row(@columns, id, pile, order.rows[id]) }
  require every id in 0..@size {
    is_noted(@columns[0].blocks, @notes.spellings.lines, pile, @length, order, id)
  }

  require every id in 0..@size {
    every at in 0..@length {
      is_flagged_elsewhere(@columns[0].blocks, id)
        or glyph_of(@columns, id, at) == glyph_for(pile, @length, order.rows, id, at)
    }
  }

  claim @has_spellings_in(pile)

  prove every id in 0..@size {
    are_spellings(@spellings(id), pile, @length, row => is_row(@columns, id, pile, row))
  } by {
    @rows_of_word(pile, order, id)
    start = order.rows[id] * @length
    if not is_flagged_elsewhere(@columns[0].blocks, id) {
      prove range_list(0, @length).map(at => glyph_of(@columns, id, at))
        == pile.glyphs[start..start + @length]
    }

    prove are_spellings(@spellings(id), pile, @length, row => order.puts(row, id))
  }
}

proof fn Shelf.rows_of_word(self, pile: Pile, order: Order, id: Int) {
  require @length > 0, order.is_of(pile.glyphs, @length), order.rows.size == @size, 0 <= id < @size
  require every each in 0..@size { is_row(@columns, each, pile, order.rows[each]) }
  claim every row in 0..pile.glyphs.size / @length {
    is_row(@columns, id, pile, row) == order.puts(row, id)
  }

  prove every each in 0..@size {
    every row in 0..pile.glyphs.size / @length {
      not order.puts(row, each) or is_row(@columns, each, pile, row)
    }
  }

  prove every other in 0..@size {
    if other != id {
      any at in 0..@length {
        letter_of(@columns, id, at) != letter_of(@columns, other, at)
      }
    }
  } by {
    @words_differ(id, other)
  }
}

proof fn Shelf.tally_is_of_words(self, at: Int, letter: Int) {
  require 0 <= at < @length, 0 <= letter < 32
  claim @columns[at].tally[letter]
    == count_below(@size, id => letter_of(@columns, id, at) == letter)
}

proof fn Shelf.pairs_are_of_words(self, at: Int, own: Int, other: Int, letter: Int) {
  require 0 <= at < @length, 0 <= other < @length, 0 <= letter < alphabet_size

  spec blocks = @columns.get(at)?.blocks else []
  spec others = @columns.get(other)?.blocks else []
  spec end = 64 * @block_count
  claim if own >= alphabet_size { @count_with(at, own, other, letter) == 0 }
  claim @count_with(at, own, other, letter) == pair_count(others, blocks, letter, own, end)
  claim @count_with(at, own, other, letter) == pair_count(blocks, others, own, letter, end)

  skip_ids(@size, end, id => letter_in(others, id) == letter and letter_in(blocks, id) == own)
}
