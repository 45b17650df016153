// The words of one length, in alphabetical order. They're stored by columns, in blocks of 64 words,
// so that one vector instruction looks at the same cell of every word in a block.
import masks
import ./alphabetical { Order, key_of, letter_at, sort_key }
import ./column {
  Block, Column, PairTally, Tally, is_index, is_set, is_pair_tally, lanes_with, letter_in, set_if,
  pair_count,
}
import ./counting { count_below, skip_ids }
import ./glyphs { Glyph, is_spelled_elsewhere, letter_bits, no_letter, spelled, spelled_elsewhere }
import ./letters { Letter, alphabet_size }
import ./spellings { Spellings }
import ./word_list { Pile }

part proofs/shelf

// Spellings with the same letters, such as avó and avô, are one word.
pub type Shelf {
  pub readonly length: Size,
  pub readonly size: Size,
  pub readonly block_count: Size,
  // Spare lanes hold `no_letter`.
  pub readonly columns: List<Column>,
  notes: Notes,
  // The sort key of each block's first word.
  first_keys: List<u64>,
  // For each column and each earlier one, how many words have each pair of letters there.
  pairs: List<List<PairTally>>,
  // For each block, the lanes of its recent words.
  recent: List<u64>,
}
  claim @block_count == (@size + 63) / 64 and @recent.size == @block_count
  claim @columns.size == @length and has_words(@columns, @size)
  claim is_in_order(@columns, @size)
  claim @length == 0 or has_lines(@columns[0].blocks, @notes.spellings.lines, @size)
  claim are_first_keys(@first_keys, @columns, @block_count)
  claim @pairs.is_empty() or are_pair_tallies(@pairs, @columns)

// What the columns don't say about the words.
data Notes {
  // For each word, a number that's lower if it came earlier in the list.
  list_order: List<u32> = [],
  spellings: Spellings = Spellings.new(),
}

// A smaller shelf is quick to search, and its tallies of pairs would be larger than its words.
const min_size_for_pairs = 4096

// The letter bits in one cell of a word. Past its end they're 0, as they are in a sort key.
pub spec fn letter_of(columns: [Column], id: Int, at: Int) -> Int {
  claim 0 <= result < 32

  if 0 <= at < columns.size { letter_in(columns[at].blocks, id) } else { 0 }
}

pub spec fn glyph_of(columns: [Column], id: Int, at: Int) -> Glyph {
  if 0 <= at < columns.size and 0 <= id < 64 * columns[at].blocks.size {
    columns[at].blocks[id / 64][id % 64]
  } else {
    no_letter
  }
}

// Whether the word with this id has these glyphs' letters.
pub spec fn Shelf.is_word(self, id: Int, word: [Glyph]) -> Bool {
  0 <= id < @size
    and word.size == @length
    and every at in 0..@length { letter_of(@columns, id, at) == word[at] & 31 }
}

// Whether the word with this id has the pattern's length and letters.
pub spec fn Shelf.fits(self, id: Int, pattern: [Letter?]) -> Bool {
  0 <= id < @size and pattern.size == @length and every at, cell in pattern {
    cell is none or (cell is some(letter) and letter == letter_of(@columns, id, at))
  }
}

// Whether the word with this id has the letters of one of the pile's rows.
pub spec fn is_row(columns: [Column], id: Int, pile: Pile, row: Int) -> Bool {
  every at in 0..columns.size {
    letter_of(columns, id, at) == letter_at(pile.glyphs, row * columns.size + at)
  }
}

// The first row of the pile that has this word.
pub spec fn Shelf.first_row(self, id: Int) -> Int { @notes.list_order.get(id) else 0 }

// The word's spellings. Its glyphs give the only one, unless the first of them is flagged.
pub spec fn Shelf.spellings(self, id: Int) -> [List<u8>] {
  if @length > 0 and line_for(@columns[0].blocks, @notes.spellings.lines, id) is some(line) {
    line.parts('\t')
  } else {
    [spelled(range_list(0, @length).map(at => glyph_of(@columns, id, at)))]
  }
}

spec fn is_flagged_elsewhere(first_column: [Block], id: Int) -> Bool {
  0 <= id < 64 * first_column.size and first_column[id / 64][id % 64] >= spelled_elsewhere
}

// How many of a block's first lanes are flagged.
spec fn flags_before(block: Block, lane: Int) -> Int {
  claim result >= 0

  block[..lane.clamp(0, 64)].count(first => first >= spelled_elsewhere)
}

spec fn line_for(first_column: [Block], lines: [List<List<u8>>], id: Int) -> List<u8>? {
  if not is_flagged_elsewhere(first_column, id) or id / 64 >= lines.size { return none }
  lines[id / 64].get(flags_before(first_column[id / 64], id % 64))
}

spec fn has_lines(first_column: [Block], lines: [List<List<u8>>], size: Int) -> Bool {
  every id in 0..size {
    not is_flagged_elsewhere(first_column, id) or line_for(first_column, lines, id) is not none
  }
}

// Whether these are just the spellings of the pile's rows that pass a test.
pub spec fn are_spellings(
  spellings: [List<u8>],
  pile: Pile,
  length: Int,
  is_own: fn(Int) -> Bool,
) -> Bool {
  rows = pile.glyphs.size / max(length, 1)
  (every row in 0..rows {
    not is_own(row) or spellings.has(pile.spelling_at(row * length, length))
  })
    and every spelling in spellings {
      any row in 0..rows {
        is_own(row) and spelling == pile.spelling_at(row * length, length)
      }
    }
}

pub spec fn Shelf.has_spellings_in(self, pile: Pile) -> Bool {
  every id in 0..@size {
    are_spellings(@spellings(id), pile, @length, row => is_row(@columns, id, pile, row))
  }
}

// Whether the shelf's words are just the pile's.
pub spec fn Shelf.holds(self, pile: Pile) -> Bool {
  rows = pile.glyphs.size / max(@length, 1)
  (every id in 0..@size {
    @first_row(id) < rows and is_row(@columns, id, pile, @first_row(id))
  })
    and every row in 0..rows {
      any id in 0..@size { is_row(@columns, id, pile, row) and @first_row(id) <= row }
    }
}

pub spec fn Shelf.is_marked_recent(self, id: Int) -> Bool { is_set(@recent, id) }

pub spec fn is_in_pile(columns: [Column], id: Int, pile: Pile) -> Bool {
  any row in 0..pile.glyphs.size / max(columns.size, 1) { is_row(columns, id, pile, row) }
}

// Whether the first lanes of each column hold this many letters, and the spare lanes hold none.
pub spec fn has_words(columns: [Column], size: Int) -> Bool {
  (every each in columns { each.blocks.size == (size + 63) / 64 }) and every at in 0..columns.size {
    every id in 0..(size + 63) / 64 * 64 {
      (letter_of(columns, id, at) < alphabet_size) == (id < size)
    }
  }
}

spec fn agree_before(columns: [Column], id: Int, other: Int, end: Int) -> Bool {
  every at in 0..end { letter_of(columns, id, at) == letter_of(columns, other, at) }
}

// Whether one word comes before another, going by the cells before `end`.
spec fn precedes(columns: [Column], id: Int, other: Int, end: Int) -> Bool {
  any at in 0..end {
    letter_of(columns, id, at) < letter_of(columns, other, at)
      and agree_before(columns, id, other, at)
  }
}

spec fn is_in_order(columns: [Column], size: Int) -> Bool {
  every id in 1..size { precedes(columns, id - 1, id, columns.size) }
}

spec fn key_at(columns: [Column], id: Int) -> Int { key_of(at => letter_of(columns, id, at)) }

spec fn are_first_keys(keys: [u64], columns: [Column], block_count: Int) -> Bool {
  keys.size == block_count and every block, key in keys { key == key_at(columns, 64 * block) }
}

spec fn are_pair_tallies(pairs: [List<PairTally>], columns: [Column]) -> Bool {
  pairs.size == columns.size and every later, row in pairs {
    row.size == later and every earlier, tally in row {
      is_pair_tally(tally, columns[earlier].blocks, columns[later].blocks)
    }
  }
}

// No word is on a shelf twice.
pub proof fn Shelf.words_differ(self, id: Int, other: Int) {
  require 0 <= id < @size, 0 <= other < @size, id != other
  claim any at in 0..@length {
    letter_of(@columns, id, at) != letter_of(@columns, other, at)
  }

  order_is_transitive(@columns, @size, min(id, other), max(id, other))
}

pub fn Shelf.new(length: Size, pile: Pile) -> Shelf {
  require has_only_letters(pile.glyphs), length > 0 or pile.glyphs.is_empty()
  claim result.length == length and result.holds(pile) and result.has_spellings_in(pile)
  claim every id: Int { not result.is_marked_recent(id) }

  order = alphabetical.order(pile.glyphs, max(length, 1))
  if not order.covers(pile.glyphs, max(length, 1)) { panic("the sort has lost a word") }
  size = order.rows.size
  block_count = size.ceil_div(64)
  var cells = columns_of(length, pile, order.rows)
  spec (given, unflagged) = (order, cells)
  notes = if length == 0 { Notes {} } else { take_notes(edit cells[0], length, pile, order) }
  var columns = List<Column>()
  for blocks in take cells { columns.push(Column.new(blocks)) }
  if not check_order(columns, size) { panic("the words aren't in alphabetical order") }
  first_keys = first_keys_of(columns, block_count)
  pairs = if block_count * 64 < min_size_for_pairs { [] } else { pairs_of(columns) }
  recent = List.filled(block_count, u64(0))
  shelf = Shelf { length, size, block_count, columns, notes, first_keys, pairs, recent }
  prove every id in 0..size { is_row(shelf.columns, id, pile, given.rows[id]) }
  prove every id in 0..size {
    every at in 0..length {
      is_flagged_elsewhere(shelf.columns[0].blocks, id)
        or glyph_of(shelf.columns, id, at) == glyph_for(pile, length, given.rows, id, at)
    }
  }

  proof if length > 0 { shelf.spellings_are_piles(pile, given) }
  shelf
}

simd fn has_only_letters(cells: [Glyph]) -> Bool {
  claim result == every glyph in cells { glyph & 31 < alphabet_size }

  var highest = u8(0)
  for glyph in cells { highest = max(highest, glyph & 31) }
  highest < alphabet_size
}

// What belongs in one cell of the word with this id.
spec fn glyph_for(pile: Pile, length: Int, rows: [u32], id: Int, at: Int) -> Glyph {
  if 0 <= id < rows.size { pile.glyphs.get(rows[id] * length + at) else 0 } else { no_letter }
}

fn columns_of(length: Size, pile: Pile, rows: [u32]) -> List<List<Block>> {
  claim result.size == length and every blocks in result { blocks.size == (rows.size + 63) / 64 }
  claim every at, blocks in result {
    every id in 0..64 * blocks.size {
      blocks[id / 64][id % 64] == glyph_for(pile, length, rows, id, at)
    }
  }

  block_count = rows.size.ceil_div(64)
  var cells = List.filled_by(length, _ => List.filled(block_count, [no_letter; 64]))
  var starts = [0; 64]
  for block in 0..block_count {
    invariant cells.size == length and every blocks in cells { blocks.size == block_count }
    invariant every at in 0..length {
      every number in 0..block_count {
        every lane in 0..64 {
          cells[at][number][lane]
            == if number < block {
              glyph_for(pile, length, rows, 64 * number + lane, at)
            } else {
              no_letter
            }
        }
      }
    }

    own_rows = rows.chunk_up_to(block, 64)
    for lane, row in own_rows { starts[lane] = Int(row) * length }
    prove every lane in 0..own_rows.size { starts[lane] == rows[64 * block + lane] * length }
    for at in 0..length {
      invariant cells.size == length and every blocks in cells { blocks.size == block_count }
      invariant every each in 0..length {
        every number in 0..block_count {
          every lane in 0..64 {
            cells[each][number][lane]
              == if number < block or (number == block and each < at) {
                glyph_for(pile, length, rows, 64 * number + lane, each)
              } else {
                no_letter
              }
          }
        }
      }

      gather(edit cells[at][block], pile.glyphs, starts[..own_rows.size], at)
    }
  }

  cells
}

inline fn gather(edit lanes: Block, from: [Glyph], starts: [Int], at: Size) {
  claim every lane in 0..64 {
    lanes[lane]
      == if lane < starts.size { from.get(starts[lane] + at) else 0 } else { (old lanes)[lane] }
  }

  for lane, start in starts { lanes[lane] = from[start + at] }
}

// Whether the word has a line with the spellings of all its rows, or else they all spell it alike.
spec fn is_noted(
  first_column: [Block],
  lines: [List<List<u8>>],
  pile: Pile,
  length: Int,
  order: Order,
  id: Int,
) -> Bool {
  if is_flagged_elsewhere(first_column, id) {
    line_for(first_column, lines, id) is some(line)
      and are_spellings(line.parts('\t'), pile, length, row => order.puts(row, id))
  } else {
    are_spellings(
      [pile.spelling_at((order.rows.get(id) else 0) * length, length)],
      pile,
      length,
      row => order.puts(row, id),
    )
  }
}

// Also flags, in the first column, the words that turn out to have several spellings.
fn take_notes(edit first_column: [Block], length: Size, pile: Pile, take order: Order) -> Notes {
  require first_column.size == (order.rows.size + 63) / 64
  require every k in 1..order.duplicates.size {
    order.duplicates[k - 1].id <= order.duplicates[k].id
  }

  proved require order.is_of(pile.glyphs, length)
  claim result.list_order == order.rows and is_only_flagged(first_column, old first_column)
  claim every id in 0..order.rows.size {
    is_noted(first_column, result.spellings.lines, pile, length, order, id)
  }

  prove every k in 0..order.duplicates.size {
    every earlier in 0..k { order.duplicates[earlier].id <= order.duplicates[k].id }
  }

  var spellings = Spellings.new(), next: Size = 0
  for id in 0..order.rows.size {
    invariant is_only_flagged(first_column, old first_column)
      and spellings.lines.size == (id + 63) / 64
    invariant id % 64 == 0
      or spellings.lines[id / 64].size == flags_before(first_column[id / 64], id % 64)
    invariant every done in 0..id {
      is_noted(first_column, spellings.lines, pile, length, order, done)
    }

    spec (column_before, lines_before) = (first_column, spellings.lines)
    if id & 63 == 0 { spellings.start_block() }
    is_elsewhere = is_spelled_elsewhere(first_column[id >> 6][id & 63])
    if is_elsewhere or order.duplicates.get(next)?.id == id {
      own = gather_spellings(id, length, pile, order, edit next)
      if own.size > 1 or is_elsewhere {
        flag_elsewhere(edit first_column, id)
        spellings.add(own)
      }
    }

    prove every lane in 0..id % 64 + 1 {
      first_column[id / 64][..lane] == column_before[id / 64][..lane]
    }

    prove every done in 0..id {
      is_flagged_elsewhere(first_column, done) == is_flagged_elsewhere(column_before, done)
        and line_for(first_column, spellings.lines, done)
          == line_for(column_before, lines_before, done)
    }

    prove is_noted(first_column, spellings.lines, pile, length, order, id)
  }

  spellings.shrink_to_fit()
  Notes { list_order: take order.rows, spellings }
}

inline fn flag_elsewhere(edit first_column: [Block], id: Size) {
  claim is_only_flagged(first_column, old first_column) and is_flagged_elsewhere(first_column, id)
  claim every block in 0..first_column.size {
    every lane in 0..64 {
      64 * block + lane == id or first_column[block][lane] == (old first_column)[block][lane]
    }
  }

  first_column[id >> 6][id & 63] |= spelled_elsewhere
}

// Whether all that has changed is that some glyphs have been flagged.
spec fn is_only_flagged(column: [Block], before: [Block]) -> Bool {
  column.size == before.size and every id in 0..64 * column.size {
    letter_in(column, id) == letter_in(before, id)
      and (is_flagged_elsewhere(column, id) or column[id / 64][id % 64] == before[id / 64][id % 64])
  }
}

// Returns the spellings of a word's first row and of its duplicates, which start at `next`.
fn gather_spellings(
  id: Size,
  length: Size,
  pile: Pile,
  order: Order,
  edit next: Size,
) -> List<Text> {
  proved require order.is_of(pile.glyphs, length) and next <= order.duplicates.size
  proved require every k in 0..order.duplicates.size {
    every earlier in 0..k { order.duplicates[earlier].id <= order.duplicates[k].id }
  }

  proved require every k, duplicate in order.duplicates { (k < next) == (duplicate.id < id) }
  claim next <= order.duplicates.size
    and every k, duplicate in order.duplicates { (k < next) == (duplicate.id <= id) }
  claim result.size > 0 and result[0].bytes == pile.spelling_at(order.rows[id] * length, length)
  claim are_spellings(result.map(each => each.bytes), pile, length, row => order.puts(row, id))

  var found: List<Text> = [pile.spelling(Int(order.rows[id]) * length, length)]
  while order.duplicates.get(next) is some(duplicate) and duplicate.id == id {
    invariant every k in old next..next {
      any each in found {
        each.bytes == pile.spelling_at(order.duplicates[k].row * length, length)
      }
    }

    invariant every each in found {
      any row in 0..pile.glyphs.size / max(length, 1) {
        order.puts(row, id) and each.bytes == pile.spelling_at(row * length, length)
      }
    }

    prove order.puts(duplicate.row, id)
    found.push_unique(pile.spelling(Int(duplicate.row) * length, length))
    next += 1
  }

  found
}

// The sort isn't proved, so each word is compared with the one before it.
simd fn check_order(columns: [Column], size: Size) -> Bool {
  proved require every each in columns { each.blocks.size == (size + 63) / 64 }
  claim if result { is_in_order(columns, size) }

  for block in 0..size.ceil_div(64) {
    invariant is_in_order(columns, min(size, 64 * block))

    var tied = u64.max_value(), later = u64(0)
    for at, each in columns {
      invariant every lane in 0..64 {
        if 64 * block + lane > 0 and has_bit(tied, lane) {
          agree_before(columns, 64 * block + lane - 1, 64 * block + lane, at)
        }
      }

      invariant every lane in 0..64 {
        if 64 * block + lane > 0 and has_bit(later, lane) {
          precedes(columns, 64 * block + lane - 1, 64 * block + lane, columns.size)
        }
      }

      (same, higher) = compare_with_previous(each.blocks, block)
      later |= tied & higher
      tied &= same
    }

    wanted = masks.bitmask_x64(lane => 0 < 64 * block + lane < size)
    if later & wanted != wanted { return false }
  }

  true
}

// Returns the lanes whose letter is the same as the previous word's, and those where it's higher.
inline fn compare_with_previous(blocks: [Block], block: Size) -> (u64, u64) {
  claim every lane in 0..64 {
    id = 64 * block + lane
    if id > 0 {
      has_bit(result.0, lane) == (letter_in(blocks, id - 1) == letter_in(blocks, id))
        and has_bit(result.1, lane) == (letter_in(blocks, id - 1) < letter_in(blocks, id))
    }
  }

  own = blocks[block]
  var previous = [blocks[max(block - 1, 0)][63]; 64]
  for lane in 1..64 { previous[lane] = own[lane - 1] }
  same = masks.bitmask_x64(lane => previous[lane] & 31 == own[lane] & 31)
  (same, masks.bitmask_x64(lane => previous[lane] & 31 < own[lane] & 31))
}

fn first_keys_of(columns: [Column], block_count: Size) -> List<u64> {
  claim are_first_keys(result, columns, block_count)

  List.filled_by(block_count, block => first_key(columns, block))
}

fn first_key(columns: [Column], block: Size) -> u64 {
  claim result == key_at(columns, 64 * block)

  var start = [u8(0); 8]
  for at in 0..min(columns.size, 8) {
    invariant every k in 0..8 {
      start[k] & 31 == if k < at { letter_of(columns, 64 * block, k) } else { 0 }
    }

    start[at] = columns[at].blocks[block][0]
  }

  sort_key(start, 0, 8)
}

fn pairs_of(columns: [Column]) -> List<List<PairTally>> {
  claim are_pair_tallies(result, columns)

  List.filled_by(columns.size, later => {
    List.filled_by(
      later,
      earlier => column.tally_pairs(columns[earlier].blocks, columns[later].blocks),
    )
  })
}

pub inline fn Shelf.column(self, at: Size) -> [Block] { @columns[at].blocks }

pub inline fn Shelf.glyph(self, id: Size, at: Size) -> Glyph {
  @columns[at].blocks[id >> 6][id & 63]
}

pub inline fn Shelf.letter(self, id: Size, at: Size) -> Int { letter_bits(@glyph(id, at)) }

pub fn Shelf.word(self, id: Size) -> List<Letter> {
  List.filled_by(@length, at => u8(@letter(id, at)))
}

pub fn Shelf.tally(self, at: Size) -> Tally {
  claim at < @length
  claim every letter in 0..32 {
    result[letter] == count_below(@size, id => letter_of(@columns, id, at) == letter)
  } by {
    @tally_is_of_words(at, letter)
  }

  @columns[at].tally
}

// How many words have `own` in one column and `letter` in another.
pub spec fn Shelf.count_with(self, at: Int, own: Int, other: Int, letter: Int) -> Int {
  count_below(
    @size,
    id => letter_of(@columns, id, other) == letter and letter_of(@columns, id, at) == own,
  )
}

// Tallies a column over the words that have a letter in another. Returns none for a small shelf.
pub fn Shelf.tally_given(self, at: Size, other: Size, letter: Letter) -> Tally? {
  require at != other
  claim if result is some(tally) {
    every own in 0..32 { tally[own] == @count_with(at, own, other, letter) }
  }

  if @pairs.is_empty() { return none }
  pair = @pairs[max(at, other)][min(at, other)]
  var tally: Tally = [0; 32]
  for own in 0..alphabet_size {
    tally[own] = if other < at { pair[letter][own] } else { pair[own][letter] }
  }

  prove every own in 0..32 { tally[own] == @count_with(at, own, other, letter) } by {
    @pairs_are_of_words(at, own, other, letter)
  }

  tally
}

// Returns a bit for each block, which is set if some word of the block has this letter there.
pub fn Shelf.blocks_with(self, at: Size, letter: Letter) -> [u64] {
  claim at < @length and is_index(result, @columns[at].blocks, letter)

  @columns[at].blocks_by_letter[letter]
}

// Returns the id of the word that has these letters, whatever their forms.
pub simd fn Shelf.find(self, word: [Glyph]) -> Size? {
  require word.size == @length
  proved require every glyph in word { glyph & 31 < alphabet_size }
  claim every id in 0..@size { @is_word(id, word) == (result == id) }
  claim if result is some(id) { id < @size }

  // Words with the same key may fill several blocks, and start in the one before those.
  key = sort_key(word, 0, @length)
  start = max(@first_keys.partition_point(first => first < key) - 1, 0)
  prove every id in 0..@size {
    if @is_word(id, word) { key_at(@columns, id) == key }
  }

  prove every id in 0..64 * start { not @is_word(id, word) } by {
    keys_rise(@columns, @size, id, 64 * start)
  }

  for block in start..@block_count {
    invariant every id in 0..64 * block { not @is_word(id, word) }

    if @first_keys[block] > key {
      prove every id in 64 * block..@size { not @is_word(id, word) } by {
        keys_rise(@columns, @size, 64 * block, id)
      }

      return none
    }

    var lanes = u64.max_value()
    for at, glyph in word {
      invariant every lane in 0..64 {
        has_bit(lanes, lane)
          == every k in 0..at { letter_of(@columns, 64 * block + lane, k) == word[k] & 31 }
      }

      lanes &= lanes_with(@columns[at].blocks[block], glyph & 31)
    }

    if lanes != 0 {
      found = block * 64 + masks.first_set_bit(lanes)
      prove @is_word(found, word)
      prove every id in 0..@size {
        if id != found { not @is_word(id, word) }
      } by {
        @words_differ(id, found)
      }

      return found
    }
  }

  none
}

// A word that isn't on the shelf is never suggested, so it needs no mark.
pub fn Shelf.mark_recent(edit self, pile: Pile) {
  require has_only_letters(pile.glyphs)
  claim identical(self, Shelf { ..old self, recent: @recent })
  claim every id in 0..@size {
    @is_marked_recent(id) == ((old self).is_marked_recent(id) or is_in_pile(@columns, id, pile))
  }

  for row in 0..pile.glyphs.size / max(@length, 1) {
    invariant every id in 0..@size {
      @is_marked_recent(id)
        == ((old self).is_marked_recent(id)
          or any done in 0..row { is_row(@columns, id, pile, done) })
    }

    word = pile.glyphs.chunk(row, @length)
    prove every id in 0..@size { @is_word(id, word) == is_row(@columns, id, pile, row) }
    if @find(word) is some(id) { set_if(edit @recent, id, true) }
  }
}

pub fn Shelf.is_recent(self, id: Size) -> Bool {
  claim result == @is_marked_recent(id)

  (@recent[id >> 6] >> (id & 63)) & 1 == 1
}

pub fn Shelf.is_listed_before(self, id: Size, other: Size) -> Bool {
  claim result == (@first_row(id) < @first_row(other))

  @notes.list_order[id] < @notes.list_order[other]
}

// Returns a word's spellings, in the list's order and with tabs between them, or none if its glyphs
// give the only one.
pub fn Shelf.spelled_elsewhere(self, id: Size) -> Str? {
  claim if id < @size {
    @spellings(id)
      == if result is some(line) {
        line.bytes.parts('\t')
      } else {
        [spelled(range_list(0, @length).map(at => glyph_of(@columns, id, at)))]
      }
  }

  if not is_spelled_elsewhere(@glyph(id, 0)) { return none }
  lines_before = @column(0)[id >> 6][..id & 63].count(first => first >= spelled_elsewhere)
  @notes.spellings.line(id >> 6, lines_before)
}
