// The words of one length, in alphabetical order. They're stored by columns, in blocks of 64 words,
// so that one vector instruction looks at the same cell of every word in a block.
import masks
import ./alphabetical { Order, sort_key }
import ./column { Block, Column, PairTally, Tally, lanes_with }
import ./glyphs { Glyph, is_spelled_elsewhere, letter_bits, no_letter, spelled_elsewhere }
import ./letters { Letter, alphabet_size }
import ./word_list { Pile }

// Spellings with the same letters, such as avó and avô, are one word.
pub type Shelf {
  pub readonly length: Size,
  pub readonly size: Size,
  pub readonly block_count: Size,
  // Spare lanes hold `no_letter`.
  columns: List<Column>,
  notes: Notes,
  // The sort key of each block's first word.
  first_keys: List<u64>,
  // For each column and each earlier one, how many words have each pair of letters there.
  pairs: List<List<PairTally>>,
  // For each block, the lanes of its recent words.
  recent: List<u64>,
}
  claim @block_count == (@size + 63) / 64 and @recent.size == @block_count
  claim @columns.size == @length
  claim every each in @columns {
    each.blocks.size == @block_count and each.blocks_by_letter.size == alphabet_size
  }
  tested claim @is_in_order() and @is_indexed()

// What the columns don't say about the words.
data Notes {
  // For each word, a number that's lower if it came earlier in the list.
  list_order: List<u32> = [],
  // A line for each word that's spelled elsewhere, with tabs between its spellings, and where each
  // block's lines start.
  texts: Text = "",
  text_starts: List<Size> = [],
}

// A smaller shelf is quick to search, and its tallies of pairs would be larger than its words.
const min_size_for_pairs = 4096

spec fn Shelf.is_in_order(self) -> Bool {
  (every id in 0..@size {
    every at in 0..@length { @letter(id, at) < alphabet_size }
  })
    and (every id in 1..@size { @word(id - 1) < @word(id) })
    and (every id in @size..@block_count * 64 {
      every at in 0..@length { @glyph(id, at) == no_letter }
    })
}

spec fn Shelf.is_indexed(self) -> Bool {
  every at in 0..@length {
    every letter in 0..alphabet_size {
      @tally(at)[letter] == @column(at).sum(block => block.count(glyph => glyph & 31 == letter))
        and every number, block in @column(at) {
          ((@blocks_with(at, Letter(letter))[number / 64] >> (number % 64)) & 1 == 1)
            == (any glyph in block { glyph & 31 == letter })
        }
    }
  }
}

pub fn Shelf.new(length: Size, pile: Pile) -> Shelf {
  require has_only_letters(pile.glyphs), length > 0 or pile.glyphs.is_empty()

  order = alphabetical.order(pile.glyphs, max(length, 1))
  size = order.rows.size
  block_count = size.ceil_div(64)
  var cells = columns_of(length, pile, order.rows)
  notes = if length == 0 { Notes {} } else { take_notes(edit cells[0], length, pile, order) }
  first_keys = first_keys_of(cells, block_count)
  pairs = if block_count * 64 < min_size_for_pairs { [] } else { pairs_of(cells) }
  var columns = List<Column>()
  for blocks in take cells { columns.push(Column.new(blocks)) }
  recent = List.filled(block_count, u64(0))
  Shelf { length, size, block_count, columns, notes, first_keys, pairs, recent }
}

simd fn has_only_letters(cells: [Glyph]) -> Bool {
  var highest = u8(0)
  for glyph in cells { highest = max(highest, glyph & 31) }
  highest < alphabet_size
}

fn columns_of(length: Size, pile: Pile, rows: [u32]) -> List<List<Block>> {
  block_count = rows.size.ceil_div(64)
  var cells = List.filled_by(length, _ => List.filled(block_count, [no_letter; 64]))
  var starts = [0; 64]
  for block in 0..block_count {
    own_rows = rows.chunk_up_to(block, 64)
    for lane, row in own_rows { starts[lane] = Int(row) * length }
    for at in 0..length {
      edit lanes = cells[at][block]
      for lane in 0..own_rows.size { lanes[lane] = pile.glyphs[starts[lane] + at] }
    }
  }

  cells
}

// Also marks, in the first column, the words that turn out to have several spellings.
fn take_notes(edit first_column: [Block], length: Size, pile: Pile, take order: Order) -> Notes {
  Order { rows, repeats } = take order
  var texts = "", text_starts = List<Size>(), next = 0
  for id, row in rows {
    if id & 63 == 0 { text_starts.push(texts.size) }
    edit first = first_column[id >> 6][id & 63]
    if not is_spelled_elsewhere(first) and repeats.get(next)?.id != id { continue }

    var spellings: List<Text> = [pile.spelling(Int(row) * length, length)]
    while next < repeats.size and repeats[next].id == id {
      spellings.push_unique(pile.spelling(Int(repeats[next].row) * length, length))
      next += 1
    }

    if spellings.size > 1 or is_spelled_elsewhere(first) {
      first |= spelled_elsewhere
      texts.add(spellings.join("\t"))
      texts.push('\n')
    }
  }

  texts.shrink_to_fit()
  Notes { list_order: rows, texts, text_starts }
}

fn first_keys_of(cells: [List<Block>], block_count: Size) -> List<u64> {
  List.filled_by(block_count, block => {
    var start = [u8(0); 8]
    for at in 0..min(cells.size, 8) { start[at] = cells[at][block][0] }
    sort_key(start, 0, 8)
  })
}

fn pairs_of(cells: [List<Block>]) -> List<List<PairTally>> {
  List.filled_by(cells.size, later => {
    List.filled_by(later, earlier => column.tally_pairs(cells[earlier], cells[later]))
  })
}

pub inline fn Shelf.column(self, at: Size) -> [Block] { @columns[at].blocks }

pub inline fn Shelf.glyph(self, id: Size, at: Size) -> Glyph {
  @columns[at].blocks[id >> 6][id & 63]
}

pub inline fn Shelf.letter(self, id: Size, at: Size) -> Int { letter_bits(@glyph(id, at)) }

pub fn Shelf.word(self, id: Size) -> List<Letter> {
  List.filled_by(@length, at => u8(@letter(id, at)))
}

pub fn Shelf.tally(self, at: Size) -> Tally { @columns[at].tally }

// Tallies a column over the words that have a letter in another. Returns none for a small shelf.
pub fn Shelf.tally_given(self, at: Size, other: Size, letter: Letter) -> Tally? {
  require at != other

  if @pairs.is_empty() { return none }
  pair = @pairs[max(at, other)][min(at, other)]
  var tally: Tally = [0; 32]
  for own in 0..alphabet_size {
    tally[own] = if other < at { pair[letter][own] } else { pair[own][letter] }
  }

  tally
}

// Returns a bit for each block, which is set if some word of the block has this letter there.
pub fn Shelf.blocks_with(self, at: Size, letter: Letter) -> [u64] {
  @columns[at].blocks_by_letter[letter]
}

// Returns the id of the word that has these letters, whatever their forms.
pub simd fn Shelf.find(self, word: [Glyph]) -> Size? {
  require word.size == @length

  // Words with the same key may fill several blocks, and start in the one before those.
  key = sort_key(word, 0, @length)
  for block in max(@first_keys.partition_point(first => first < key) - 1, 0)..@block_count {
    if @first_keys[block] > key { break }
    var lanes = u64.max_value()
    for at, glyph in word { lanes &= lanes_with(@columns[at].blocks[block], glyph & 31) }

    if lanes != 0 { return block * 64 + masks.first_set_bit(lanes) }
  }

  none
}

// A word that isn't on the shelf is never suggested, so it needs no mark.
pub fn Shelf.mark_recent(edit self, pile: Pile) {
  for word in pile.glyphs.chunks(max(@length, 1)) {
    if @find(word) is some(id) { @recent[id >> 6] |= u64(1) << (id & 63) }
  }
}

pub fn Shelf.is_recent(self, id: Size) -> Bool { (@recent[id >> 6] >> (id & 63)) & 1 == 1 }

pub fn Shelf.is_listed_before(self, id: Size, other: Size) -> Bool {
  @notes.list_order[id] < @notes.list_order[other]
}

// Returns a word's spellings, in the list's order and with tabs between them, or none if its glyphs
// give the only one.
pub fn Shelf.spelled_elsewhere(self, id: Size) -> Str? {
  if not is_spelled_elsewhere(@glyph(id, 0)) { return none }
  lines_before = @column(0)[id >> 6][..id & 63].count(first => is_spelled_elsewhere(first))
  @notes.texts[@notes.text_starts[id >> 6]..].split('\n').get(lines_before)
}
