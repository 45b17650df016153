// The words of one length, in alphabetical order. They're stored by columns, in blocks of 64 words,
// so that one vector instruction looks at the same cell of every word in a block.
import masks
import ./alphabetical { Order, sort_key }
import ./glyphs { Glyph, is_spelled_elsewhere, letter_bits, no_letter, spelled_elsewhere }
import ./letters { Letter, alphabet_size }
import ./word_list { Pile }

// A word's id is its place in the order. It's in block `id / 64`, at lane `id % 64`.
pub type Block = [Glyph; 64]

// A number for each letter. The six past Z are 0, so that any glyph's letter bits are an index.
pub type Tally = [u32; 32]

// Spellings with the same letters, such as avó and avô, are one word.
pub type Shelf {
  pub readonly length: Size,
  pub readonly size: Size,
  pub readonly block_count: Size,
  // The columns, end to end. Spare lanes hold `no_letter`.
  cells: List<Block>,
  notes: Notes,
  index: Index,
  // For each block, the lanes of its recent words.
  recent: List<u64>,
}
  claim @block_count == (@size + 63) / 64 and @cells.size == @length * @block_count
  claim @index.tallies.size == @length
    and @recent.size == @block_count
    and @index.blocks_by_letter.size == @length * alphabet_size * ((@block_count + 63) / 64)
  tested claim @is_in_order() and @is_indexed()

// What the columns don't say about the words.
data Notes {
  // For each word, a number that's lower if it came earlier in the list.
  list_order: List<u32>,
  // A line for each word that's spelled elsewhere, with tabs between its spellings, and where each
  // block's lines start.
  texts: Text,
  text_starts: List<Size>,
}

data Index {
  // The sort key of each block's first word.
  first_keys: List<u64>,
  // For each column, how many words have each letter there.
  tallies: List<Tally>,
  // For each column and letter, a bit for each block, which is set if the letter is in it.
  blocks_by_letter: List<u64>,
  // For each pair of columns, how many words have each pair of letters there.
  pairs: List<PairTally>,
}

type PairTally = [[u32; alphabet_size]; alphabet_size]

// A smaller shelf is quick to search, and its tallies of pairs would be larger than its words.
const min_size_for_pairs = 4096

spec fn Shelf.is_in_order(self) -> Bool {
  (every id in 0..@size {
    every at in 0..@length { @letter(id, at) < alphabet_size }
  })
    and (every id in 1..@size { @word(id - 1) < @word(id) })
    and (every id in @size..@block_count * 64 {
      every at in 0..@length { @glyph(id, at) == no_letter }
    })
}

spec fn Shelf.is_indexed(self) -> Bool {
  every at in 0..@length {
    every letter in 0..alphabet_size {
      @tally(at)[letter] == @column(at).sum(block => block.count(glyph => glyph & 31 == letter))
        and every number, block in @column(at) {
          ((@blocks_with(at, Letter(letter))[number / 64] >> (number % 64)) & 1 == 1)
            == (any glyph in block { glyph & 31 == letter })
        }
    }
  }
}

pub fn Shelf.new(length: Size, pile: Pile) -> Shelf {
  require has_only_letters(pile.glyphs)

  order = alphabetical.order(pile.glyphs, max(length, 1))
  size = order.rows.size
  block_count = size.ceil_div(64)
  var cells = List.filled(length * block_count, [no_letter; 64])
  fill_columns(edit cells, length, pile, order.rows)
  notes = take_notes(edit cells[..min(length, 1) * block_count], length, pile, order)
  index = index_of(cells, length, block_count)
  recent = List.filled(block_count, u64(0))
  Shelf { length, size, block_count, cells, notes, index, recent }
}

simd fn has_only_letters(cells: [Glyph]) -> Bool {
  var highest = u8(0)
  for glyph in cells { highest = max(highest, glyph & 31) }
  highest < alphabet_size
}

fn fill_columns(edit cells: [Block], length: Size, pile: Pile, rows: [u32]) {
  block_count = rows.size.ceil_div(64)
  var starts = [0; 64]
  for block in 0..block_count {
    own_rows = rows.chunk_up_to(block, 64)
    for lane, row in own_rows { starts[lane] = Int(row) * length }
    for at in 0..length {
      edit lanes = cells[at * block_count + block]
      for lane in 0..own_rows.size { lanes[lane] = pile.glyphs[starts[lane] + at] }
    }
  }
}

// Also marks, in the first column, the words that turn out to have several spellings.
fn take_notes(edit first_column: [Block], length: Size, pile: Pile, take order: Order) -> Notes {
  Order { rows, repeats } = take order
  var texts = "", text_starts = List<Size>(), next = 0
  for id, row in rows {
    if id & 63 == 0 { text_starts.push(texts.size) }
    edit first = first_column[id >> 6][id & 63]
    if not is_spelled_elsewhere(first) and repeats.get(next)?.id != id { continue }

    var spellings: List<Text> = [pile.spelling(Int(row) * length, length)]
    while next < repeats.size and repeats[next].id == id {
      spellings.push_unique(pile.spelling(Int(repeats[next].row) * length, length))
      next += 1
    }

    if spellings.size > 1 or is_spelled_elsewhere(first) {
      first |= spelled_elsewhere
      texts.add(spellings.join("\t"))
      texts.push('\n')
    }
  }

  texts.shrink_to_fit()
  Notes { list_order: rows, texts, text_starts }
}

simd fn index_of(cells: [Block], length: Size, block_count: Size) -> Index {
  groups = block_count.ceil_div(64)
  var blocks_by_letter = List.filled(length * alphabet_size * groups, u64(0))
  var tallies = List<Tally>.filled(length, [0; 32])
  for at in 0..length {
    for group in 0..groups {
      blocks = cells.chunk(at, block_count).chunk_up_to(group, 64)
      for letter in 0..alphabet_size {
        var count = 0, found = u64(0)
        for k, block in blocks {
          lanes = lanes_with(block, u8(letter))
          count += lanes.count_ones()
          found |= u64(lanes != 0) << k
        }

        tallies[at][letter] += u32(count)
        blocks_by_letter[(at * alphabet_size + letter) * groups + group] = found
      }
    }
  }

  first_keys = List.filled_by(block_count, block => {
    var start = [u8(0); 8]
    for at in 0..min(length, 8) { start[at] = cells[at * block_count + block][0] }
    sort_key(start, 0, 8)
  })

  pairs = if block_count * 64 < min_size_for_pairs {
    []
  } else {
    pairs_of(cells, length, block_count)
  }

  Index { first_keys, tallies, blocks_by_letter, pairs }
}

fn pairs_of(cells: [Block], length: Size, block_count: Size) -> List<PairTally> {
  var pairs = List<PairTally>()
  pairs.reserve_exact(pair_number(0, length))
  for later in 0..length {
    for earlier in 0..later {
      pairs.push(tally_pairs(cells.chunk(earlier, block_count), cells.chunk(later, block_count)))
    }
  }

  pairs
}

fn pair_number(earlier: Size, later: Size) -> Size { later * (later - 1) / 2 + earlier }

// Returns how many of the first blocks have this letter in every lane.
inline fn run_of(letter: u8, blocks: [Block]) -> Size {
  blocks.find_where(block => lanes_with(block, letter) != u64.max_value()) else blocks.size
}

simd fn tally_pairs(earlier: [Block], later: [Block]) -> PairTally {
  require earlier.size == later.size

  // Neighbors often have the same letters. With two sets of counts, they don't wait for each other.
  var counts = [u32(0); 2048]
  var block = 0
  while block < earlier.size {
    // In the first columns, long runs of blocks have one letter.
    first = earlier[block][0] & 31
    run = run_of(first, earlier[block..].first_items(64))
    if run > 0 {
      for second in 0..alphabet_size {
        var count = 0
        for lanes in later[block..block + run] {
          count += lanes_with(lanes, u8(second)).count_ones()
        }

        counts[Int(first) * 32 + second] += u32(count)
      }

      block += run
      continue
    }

    var slots = [u16(0); 64]
    for k in 0..64 {
      slots[k] = u16(earlier[block][k] & 31) * 32 + u16(later[block][k] & 31)
    }

    for k in 0..64 by 2 {
      counts[slots[k] & 1023] += 1
      counts[1024 + (slots[k + 1] & 1023)] += 1
    }

    block += 1
  }

  var tally: PairTally = [[0; alphabet_size]; alphabet_size]
  for first in 0..alphabet_size {
    for second in 0..alphabet_size {
      tally[first][second] = counts[first * 32 + second] + counts[1024 + first * 32 + second]
    }
  }

  tally
}

pub inline fn lanes_with(block: Block, letter: u8) -> u64 {
  masks.bitmask_x64(k => block[k] & 31 == letter)
}

pub inline fn Shelf.column(self, at: Size) -> [Block] { @cells.chunk(at, @block_count) }

pub inline fn Shelf.glyph(self, id: Size, at: Size) -> Glyph {
  @cells[at * @block_count + (id >> 6)][id & 63]
}

pub inline fn Shelf.letter(self, id: Size, at: Size) -> Int { letter_bits(@glyph(id, at)) }

pub fn Shelf.word(self, id: Size) -> List<Letter> {
  List.filled_by(@length, at => u8(@letter(id, at)))
}

pub fn Shelf.tally(self, at: Size) -> Tally { @index.tallies[at] }

// Tallies a column over the words that have a letter in another. Returns none for a small shelf.
pub fn Shelf.tally_given(self, at: Size, other: Size, letter: Letter) -> Tally? {
  require at != other

  pair = try @index.pairs.get(pair_number(min(at, other), max(at, other)))
  var tally: Tally = [0; 32]
  for own in 0..alphabet_size {
    tally[own] = if other < at { pair[letter][own] } else { pair[own][letter] }
  }

  tally
}

// Returns a bit for each block, which is set if some word of the block has this letter there.
pub fn Shelf.blocks_with(self, at: Size, letter: Letter) -> [u64] {
  @index.blocks_by_letter.chunk(at * alphabet_size + letter, @block_count.ceil_div(64))
}

// Returns the id of the word that has these letters, whatever their forms.
pub simd fn Shelf.find(self, word: [Glyph]) -> Size? {
  require word.size == @length

  // Words with the same key may fill several blocks, and start in the one before those.
  key = sort_key(word, 0, @length)
  for block in max(@index.first_keys.partition_point(first => first < key) - 1, 0)..@block_count {
    if @index.first_keys[block] > key { break }
    var lanes = u64.max_value()
    for at, glyph in word {
      lanes &= lanes_with(@cells[at * @block_count + block], glyph & 31)
    }

    if lanes != 0 { return block * 64 + masks.first_set_bit(lanes) }
  }

  none
}

// A word that isn't on the shelf is never suggested, so it needs no mark.
pub fn Shelf.mark_recent(edit self, pile: Pile) {
  for word in pile.glyphs.chunks(max(@length, 1)) {
    if @find(word) is some(id) { @recent[id >> 6] |= u64(1) << (id & 63) }
  }
}

pub fn Shelf.is_recent(self, id: Size) -> Bool { (@recent[id >> 6] >> (id & 63)) & 1 == 1 }

pub fn Shelf.is_listed_before(self, id: Size, other: Size) -> Bool {
  @notes.list_order[id] < @notes.list_order[other]
}

// Returns a word's spellings, in the list's order and with tabs between them, or none if its glyphs
// give the only one.
pub fn Shelf.spelled_elsewhere(self, id: Size) -> Str? {
  if not is_spelled_elsewhere(@glyph(id, 0)) { return none }
  lines_before = @cells[id >> 6][..id & 63].count(first => is_spelled_elsewhere(first))
  @notes.texts[@notes.text_starts[id >> 6]..].split('\n').get(lines_before)
}
