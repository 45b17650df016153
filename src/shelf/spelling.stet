// Stores and finds the spellings that a word's glyphs can't give. Such a word has a flag in its
// first glyph, and a line in the shelf's notes.
part of shelf

// The word's spellings. Its glyphs give the only one, unless the first of them is flagged.
pub spec fn Shelf.spellings(self, id: Int) -> [List<u8>] {
  if @length > 0 and line_for(@columns[0].blocks, @notes.spellings.lines, id) is some(line) {
    line.parts('\t')
  } else {
    [spelled(range_list(0, @length).map(at => glyph_of(@columns, id, at)))]
  }
}

spec fn is_flagged_elsewhere(first_column: [Block], id: Int) -> Bool {
  0 <= id < 64 * first_column.size and first_column[id / 64][id % 64] >= spelled_elsewhere
}

// How many of a block's first lanes are flagged.
spec fn flags_before(block: Block, lane: Int) -> Int {
  claim result >= 0

  block[..lane.clamp(0, 64)].count(first => first >= spelled_elsewhere)
}

spec fn line_for(first_column: [Block], lines: [List<List<u8>>], id: Int) -> List<u8>? {
  if not is_flagged_elsewhere(first_column, id) or id / 64 >= lines.size { return none }
  lines[id / 64].get(flags_before(first_column[id / 64], id % 64))
}

spec fn has_lines(first_column: [Block], lines: [List<List<u8>>], size: Int) -> Bool {
  every id in 0..size {
    not is_flagged_elsewhere(first_column, id) or line_for(first_column, lines, id) is not none
  }
}

// Whether these are just the spellings of the pile's rows that pass a test.
pub spec fn are_spellings(
  spellings: [List<u8>],
  pile: Pile,
  length: Int,
  is_own: fn(Int) -> Bool,
) -> Bool {
  rows = pile.glyphs.size / max(length, 1)
  (every row in 0..rows {
    not is_own(row) or spellings.has(pile.spelling_at(row * length, length))
  })
    and every spelling in spellings {
      any row in 0..rows {
        is_own(row) and spelling == pile.spelling_at(row * length, length)
      }
    }
}

pub spec fn Shelf.has_spellings_in(self, pile: Pile) -> Bool {
  every id in 0..@size {
    are_spellings(@spellings(id), pile, @length, row => is_row(@columns, id, pile, row))
  }
}

// Whether the word has a line with the spellings of all its rows, or else they all spell it alike.
spec fn is_noted(
  first_column: [Block],
  lines: [List<List<u8>>],
  pile: Pile,
  length: Int,
  order: Order,
  id: Int,
) -> Bool {
  if is_flagged_elsewhere(first_column, id) {
    line_for(first_column, lines, id) is some(line)
      and are_spellings(line.parts('\t'), pile, length, row => order.puts(row, id))
  } else {
    are_spellings(
      [pile.spelling_at((order.rows.get(id) else 0) * length, length)],
      pile,
      length,
      row => order.puts(row, id),
    )
  }
}

// Also flags, in the first column, the words that turn out to have several spellings.
fn take_notes(edit first_column: [Block], length: Size, pile: Pile, take order: Order) -> Notes {
  require first_column.size == (order.rows.size + 63) / 64
  require every k in 1..order.duplicates.size {
    order.duplicates[k - 1].id <= order.duplicates[k].id
  }

  proved require order.is_of(pile.glyphs, length)
  claim result.list_order == order.rows and is_only_flagged(first_column, old first_column)
  claim every id in 0..order.rows.size {
    is_noted(first_column, result.spellings.lines, pile, length, order, id)
  }

  prove every k in 0..order.duplicates.size {
    every earlier in 0..k { order.duplicates[earlier].id <= order.duplicates[k].id }
  }

  var spellings = Spellings.new(), next: Size = 0
  for id in 0..order.rows.size {
    invariant is_only_flagged(first_column, old first_column)
      and spellings.lines.size == (id + 63) / 64
    invariant id % 64 == 0
      or spellings.lines[id / 64].size == flags_before(first_column[id / 64], id % 64)
    invariant every done in 0..id {
      is_noted(first_column, spellings.lines, pile, length, order, done)
    }

    spec (column_before, lines_before) = (first_column, spellings.lines)
    if id & 63 == 0 { spellings.start_block() }
    is_elsewhere = is_spelled_elsewhere(first_column[id >> 6][id & 63])
    if is_elsewhere or order.duplicates.get(next)?.id == id {
      own = gather_spellings(id, length, pile, order, edit next)
      if own.size > 1 or is_elsewhere {
        flag_elsewhere(edit first_column, id)
        spellings.add(own)
      }
    }

    prove every lane in 0..id % 64 + 1 {
      first_column[id / 64][..lane] == column_before[id / 64][..lane]
    }

    prove every done in 0..id {
      is_flagged_elsewhere(first_column, done) == is_flagged_elsewhere(column_before, done)
        and line_for(first_column, spellings.lines, done)
          == line_for(column_before, lines_before, done)
    }

    prove is_noted(first_column, spellings.lines, pile, length, order, id)
  }

  spellings.shrink_to_fit()
  Notes { list_order: take order.rows, spellings }
}

inline fn flag_elsewhere(edit first_column: [Block], id: Size) {
  claim is_only_flagged(first_column, old first_column) and is_flagged_elsewhere(first_column, id)
  claim every block in 0..first_column.size {
    every lane in 0..64 {
      64 * block + lane == id or first_column[block][lane] == (old first_column)[block][lane]
    }
  }

  first_column[id >> 6][id & 63] |= spelled_elsewhere
}

// Whether all that has changed is that some glyphs have been flagged.
spec fn is_only_flagged(column: [Block], before: [Block]) -> Bool {
  column.size == before.size and every id in 0..64 * column.size {
    letter_in(column, id) == letter_in(before, id)
      and (is_flagged_elsewhere(column, id) or column[id / 64][id % 64] == before[id / 64][id % 64])
  }
}

// Returns the spellings of a word's first row and of its duplicates, which start at `next`.
fn gather_spellings(
  id: Size,
  length: Size,
  pile: Pile,
  order: Order,
  edit next: Size,
) -> List<Text> {
  proved require order.is_of(pile.glyphs, length) and next <= order.duplicates.size
  proved require every k in 0..order.duplicates.size {
    every earlier in 0..k { order.duplicates[earlier].id <= order.duplicates[k].id }
  }

  proved require every k, duplicate in order.duplicates { (k < next) == (duplicate.id < id) }
  claim next <= order.duplicates.size
    and every k, duplicate in order.duplicates { (k < next) == (duplicate.id <= id) }
  claim result.size > 0 and result[0].bytes == pile.spelling_at(order.rows[id] * length, length)
  claim are_spellings(result.map(each => each.bytes), pile, length, row => order.puts(row, id))

  var found: List<Text> = [pile.spelling(Int(order.rows[id]) * length, length)]
  while order.duplicates.get(next) is some(duplicate) and duplicate.id == id {
    invariant every k in old next..next {
      any each in found {
        each.bytes == pile.spelling_at(order.duplicates[k].row * length, length)
      }
    }

    invariant every each in found {
      any row in 0..pile.glyphs.size / max(length, 1) {
        order.puts(row, id) and each.bytes == pile.spelling_at(row * length, length)
      }
    }

    prove order.puts(duplicate.row, id)
    found.push_unique(pile.spelling(Int(duplicate.row) * length, length))
    next += 1
  }

  found
}

// Returns a word's spellings, in the list's order and with tabs between them, or none if its glyphs
// give the only one.
pub fn Shelf.spelled_elsewhere(self, id: Size) -> Str? {
  claim if id < @size {
    @spellings(id)
      == if result is some(line) {
        line.bytes.parts('\t')
      } else {
        [spelled(range_list(0, @length).map(at => glyph_of(@columns, id, at)))]
      }
  }

  if not is_spelled_elsewhere(@glyph(id, 0)) { return none }
  lines_before = @column(0)[id >> 6][..id & 63].count(first => first >= spelled_elsewhere)
  @notes.spellings.line(id >> 6, lines_before)
}
