// Builds a shelf from a pile of entries, and marks its recent words.
part of shelf

// A smaller shelf is quick to search, and its tallies of pairs would be larger than its words.
const min_size_for_pairs = 4096

pub fn Shelf.new(length: Size, pile: Pile) -> Shelf {
  require has_only_letters(pile.glyphs), length > 0 or pile.glyphs.is_empty()
  claim result.length == length and result.holds(pile) and result.has_spellings_in(pile)
  claim every id: Int { not result.is_marked_recent(id) }

  order = alphabetical.order(pile.glyphs, max(length, 1))
  if not order.covers(pile.glyphs, max(length, 1)) { panic("the sort has lost a word") }
  size = order.rows.size
  block_count = size.ceil_div(64)
  var cells = columns_of(length, pile, order.rows)
  spec (given, unflagged) = (order, cells)
  notes = if length == 0 { Notes {} } else { take_notes(edit cells[0], length, pile, order) }
  var columns = List<Column>()
  for blocks in take cells { columns.push(Column.new(blocks)) }
  if not check_order(columns, size) { panic("the words aren't in alphabetical order") }
  first_keys = first_keys_of(columns, block_count)
  pairs = if block_count * 64 < min_size_for_pairs { [] } else { pairs_of(columns) }
  recent = List.filled(block_count, u64(0))
  shelf = Shelf { length, size, block_count, columns, notes, first_keys, pairs, recent }
  prove every id in 0..size { is_row(shelf.columns, id, pile, given.rows[id]) }
  prove every id in 0..size {
    every at in 0..length {
      is_flagged_elsewhere(shelf.columns[0].blocks, id)
        or glyph_of(shelf.columns, id, at) == glyph_for(pile, length, given.rows, id, at)
    }
  }

  proof if length > 0 { shelf.spellings_are_piles(pile, given) }
  shelf
}

simd fn has_only_letters(cells: [Glyph]) -> Bool {
  claim result == every glyph in cells { glyph & 31 < alphabet_size }

  var highest = u8(0)
  for glyph in cells { highest = max(highest, glyph & 31) }
  highest < alphabet_size
}

// What belongs in one cell of the word with this id.
spec fn glyph_for(pile: Pile, length: Int, rows: [u32], id: Int, at: Int) -> Glyph {
  if 0 <= id < rows.size { pile.glyphs.get(rows[id] * length + at) else 0 } else { no_letter }
}

fn columns_of(length: Size, pile: Pile, rows: [u32]) -> List<List<Block>> {
  claim result.size == length and every blocks in result { blocks.size == (rows.size + 63) / 64 }
  claim every at, blocks in result {
    every id in 0..64 * blocks.size {
      blocks[id / 64][id % 64] == glyph_for(pile, length, rows, id, at)
    }
  }

  block_count = rows.size.ceil_div(64)
  var cells = List.filled_by(length, _ => List.filled(block_count, [no_letter; 64]))
  var starts = [0; 64]
  for block in 0..block_count {
    invariant cells.size == length and every blocks in cells { blocks.size == block_count }
    invariant every at in 0..length {
      every number in 0..block_count {
        every lane in 0..64 {
          cells[at][number][lane]
            == if number < block {
              glyph_for(pile, length, rows, 64 * number + lane, at)
            } else {
              no_letter
            }
        }
      }
    }

    own_rows = rows.chunk_up_to(block, 64)
    for lane, row in own_rows { starts[lane] = Int(row) * length }
    prove every lane in 0..own_rows.size { starts[lane] == rows[64 * block + lane] * length }
    for at in 0..length {
      invariant cells.size == length and every blocks in cells { blocks.size == block_count }
      invariant every each in 0..length {
        every number in 0..block_count {
          every lane in 0..64 {
            cells[each][number][lane]
              == if number < block or (number == block and each < at) {
                glyph_for(pile, length, rows, 64 * number + lane, each)
              } else {
                no_letter
              }
          }
        }
      }

      gather(edit cells[at][block], pile.glyphs, starts[..own_rows.size], at)
    }
  }

  cells
}

inline fn gather(edit lanes: Block, from: [Glyph], starts: [Int], at: Size) {
  claim every lane in 0..64 {
    lanes[lane]
      == if lane < starts.size { from.get(starts[lane] + at) else 0 } else { (old lanes)[lane] }
  }

  for lane, start in starts { lanes[lane] = from[start + at] }
}

// The sort isn't proved, so each word is compared with the one before it.
simd fn check_order(columns: [Column], size: Size) -> Bool {
  proved require every each in columns { each.blocks.size == (size + 63) / 64 }
  claim if result { is_in_order(columns, size) }

  for block in 0..size.ceil_div(64) {
    invariant is_in_order(columns, min(size, 64 * block))

    var tied = u64.max_value(), later = u64(0)
    for at, each in columns {
      invariant every lane in 0..64 {
        if 64 * block + lane > 0 and has_bit(tied, lane) {
          agree_before(columns, 64 * block + lane - 1, 64 * block + lane, at)
        }
      }

      invariant every lane in 0..64 {
        if 64 * block + lane > 0 and has_bit(later, lane) {
          precedes(columns, 64 * block + lane - 1, 64 * block + lane, columns.size)
        }
      }

      (same, higher) = compare_with_previous(each.blocks, block)
      later |= tied & higher
      tied &= same
    }

    wanted = masks.bitmask_x64(lane => 0 < 64 * block + lane < size)
    if later & wanted != wanted { return false }
  }

  true
}

// Returns the lanes whose letter is the same as the previous word's, and those where it's higher.
inline fn compare_with_previous(blocks: [Block], block: Size) -> (u64, u64) {
  claim every lane in 0..64 {
    id = 64 * block + lane
    if id > 0 {
      has_bit(result.0, lane) == (letter_in(blocks, id - 1) == letter_in(blocks, id))
        and has_bit(result.1, lane) == (letter_in(blocks, id - 1) < letter_in(blocks, id))
    }
  }

  own = blocks[block]
  var previous = [blocks[max(block - 1, 0)][63]; 64]
  for lane in 1..64 { previous[lane] = own[lane - 1] }
  same = masks.bitmask_x64(lane => previous[lane] & 31 == own[lane] & 31)
  (same, masks.bitmask_x64(lane => previous[lane] & 31 < own[lane] & 31))
}

fn first_keys_of(columns: [Column], block_count: Size) -> List<u64> {
  claim are_first_keys(result, columns, block_count)

  List.filled_by(block_count, block => first_key(columns, block))
}

fn first_key(columns: [Column], block: Size) -> u64 {
  claim result == key_at(columns, 64 * block)

  var start = [u8(0); 8]
  for at in 0..min(columns.size, 8) {
    invariant every k in 0..8 {
      start[k] & 31 == if k < at { letter_of(columns, 64 * block, k) } else { 0 }
    }

    start[at] = columns[at].blocks[block][0]
  }

  sort_key(start, 0, 8)
}

fn pairs_of(columns: [Column]) -> List<List<PairTally>> {
  claim are_pair_tallies(result, columns)

  List.filled_by(columns.size, later => {
    List.filled_by(
      later,
      earlier => column.tally_pairs(columns[earlier].blocks, columns[later].blocks),
    )
  })
}

// A word that isn't on the shelf is never suggested, so it needs no mark.
pub fn Shelf.mark_recent(edit self, pile: Pile) {
  require has_only_letters(pile.glyphs)
  claim identical(self, Shelf { ..old self, recent: @recent })
  claim every id in 0..@size {
    @is_marked_recent(id) == ((old self).is_marked_recent(id) or is_in_pile(@columns, id, pile))
  }

  for row in 0..pile.glyphs.size / max(@length, 1) {
    invariant every id in 0..@size {
      @is_marked_recent(id)
        == ((old self).is_marked_recent(id)
          or any done in 0..row { is_row(@columns, id, pile, done) })
    }

    word = pile.glyphs.chunk(row, @length)
    prove every id in 0..@size { @is_word(id, word) == is_row(@columns, id, pile, row) }
    if @find(word) is some(id) { set_if(edit @recent, id, true) }
  }
}
