// The same cell of each of a shelf's words, in blocks of 64, with an index of its letters.
import masks
import ./counting { count_below, count_block }
import ./glyphs { Glyph, no_letter }
import ./letters { alphabet_size }

// A word's id is its place on the shelf. It's in block `id / 64`, at lane `id % 64`.
pub type Block = [Glyph; 64]

// A number for each letter. The six past Z are 0, so that any glyph's letter bits are an index.
pub type Tally = [u32; 32]

pub type PairTally = [[u32; alphabet_size]; alphabet_size]

pub type Column {
  pub readonly blocks: List<Block>,
  // How many words have each letter here.
  pub readonly tally: Tally,
  // For each letter, a bit for each block, which is set if the letter is in it.
  pub readonly blocks_by_letter: List<List<u64>>,
}
  claim every letter in 0..32 {
    @tally[letter]
      == if letter < alphabet_size { count_of(@blocks, letter, @blocks.size) } else { 0 }
  }
  claim @blocks_by_letter.size == alphabet_size
  claim every letter, bits in @blocks_by_letter { is_index(bits, @blocks, letter) }

// The letter bits of the word with this id.
pub spec fn letter_in(blocks: [Block], id: Int) -> Int {
  claim 0 <= result < 32

  if 0 <= id < 64 * blocks.size { blocks[id / 64][id % 64] & 31 } else { no_letter }
}

// How often a letter is in the blocks before `end`.
pub spec fn count_of(blocks: [Block], letter: Int, end: Int) -> Int {
  count_below(64 * end, id => letter_in(blocks, id) == letter)
}

// Whether bit `number` of a list of bits is set.
pub spec fn is_set(bits: [u64], number: Int) -> Bool {
  0 <= number < 64 * bits.size and has_bit(bits[number / 64], number % 64)
}

pub spec fn has_letter(block: Block, letter: Int) -> Bool {
  any lane in 0..64 { block[lane] & 31 == letter }
}

// Whether the blocks whose bits are set are just those that have the letter.
pub spec fn is_index(bits: [u64], blocks: [Block], letter: Int) -> Bool {
  bits.size == (blocks.size + 63) / 64
    and every number, block in blocks { is_set(bits, number) == has_letter(block, letter) }
}

pub simd fn Column.new(take blocks: List<Block>) -> Column {
  claim result.blocks == blocks

  groups = blocks.size.ceil_div(64)
  var blocks_by_letter = List.filled(alphabet_size, List.filled(groups, u64(0)))
  var tally: Tally = [0; 32]
  for letter in 0..alphabet_size {
    (count, found) = index_letter(blocks, u8(letter))
    tally[letter] = u32(count)
    blocks_by_letter[letter] = found
  }

  Column { blocks, tally, blocks_by_letter }
}

// Returns how often a letter is in some blocks, and a bit for each block that has it.
inline fn index_letter(blocks: [Block], letter: u8) -> (Int, List<u64>) {
  claim result.0 == count_of(blocks, letter, blocks.size)
  claim is_index(result.1, blocks, letter)

  var count = 0, found = List.filled(blocks.size.ceil_div(64), u64(0))
  for number, block in blocks {
    lanes = lanes_with(block, letter)
    proof count_block(number, lanes, id => letter_in(blocks, id) == letter)
    count += lanes.count_ones()
    set_if(edit found, number, lanes != 0)
  }

  (count, found)
}

pub inline fn set_if(edit bits: [u64], number: Size, is_wanted: Bool) {
  claim bits.size == old bits.size
  claim every each in 0..64 * bits.size {
    is_set(bits, each) == (is_set(old bits, each) or (each == number and is_wanted))
  }

  bits[number >> 6] |= u64(is_wanted) << (number & 63)
}

// Returns how many of the first blocks have this letter in every lane.
inline fn run_of(letter: u8, blocks: [Block]) -> Size {
  claim result <= blocks.size
  claim every number in 0..result {
    every lane in 0..64 { blocks[number][lane] & 31 == letter }
  }

  blocks.find_where(block => lanes_with(block, letter) != u64.max_value()) else blocks.size
}

// How many of the ids below `end` have `first` in one column and `second` in the other.
pub spec fn pair_count(earlier: [Block], later: [Block], first: Int, second: Int, end: Int) -> Int {
  count_below(end, id => letter_in(earlier, id) == first and letter_in(later, id) == second)
}

pub spec fn is_pair_tally(tally: PairTally, earlier: [Block], later: [Block]) -> Bool {
  every first in 0..alphabet_size {
    every second in 0..alphabet_size {
      tally[first][second] == pair_count(earlier, later, first, second, 64 * earlier.size)
    }
  }
}

// Neighbors often have the same letters. With two sets of counts, they don't wait for each other.
type PairCounts = [u32; 2048]

spec fn has_counted(counts: PairCounts, earlier: [Block], later: [Block], end: Int) -> Bool {
  every slot in 0..1024 {
    slot % 32 >= alphabet_size
      or counts[slot] + counts[1024 + slot] == pair_count(earlier, later, slot / 32, slot % 32, end)
  }
}

// Counts the words that have each pair of letters in two columns.
pub simd fn tally_pairs(earlier: [Block], later: [Block]) -> PairTally {
  require earlier.size == later.size
  claim is_pair_tally(result, earlier, later)

  var counts: PairCounts = [0; 2048]
  var block: Size = 0
  while block < earlier.size {
    // The counts are exact for the blocks that are done, whichever way each was counted.
    invariant block <= earlier.size and has_counted(counts, earlier, later, 64 * block)

    // In the first columns, long runs of blocks have one letter.
    first = earlier[block][0] & 31
    run = run_of(first, earlier[block..].first_items(64))
    if run > 0 {
      count_run(edit counts, earlier, later, first, block, block + run)
      block += run
    } else {
      count_lanes(edit counts, earlier, later, block)
      block += 1
    }
  }

  var tally: PairTally = [[0; alphabet_size]; alphabet_size]
  for first in 0..alphabet_size {
    for second in 0..alphabet_size {
      tally[first][second] = counts[first * 32 + second] + counts[1024 + first * 32 + second]
    }
  }

  tally
}

// Counts the pairs in some blocks that all have `first` in the earlier column.
inline fn count_run(
  edit counts: PairCounts,
  earlier: [Block],
  later: [Block],
  first: u8,
  start: Size,
  end: Size,
) {
  proved require first < 32 and start <= end <= earlier.size and earlier.size == later.size
  proved require every id in 64 * start..64 * end { letter_in(earlier, id) == first }
  proved require has_counted(counts, earlier, later, 64 * start)
  claim has_counted(counts, earlier, later, 64 * end)

  for second in 0..alphabet_size {
    var count = 0
    for block in start..end {
      invariant pair_count(earlier, later, first, second, 64 * block)
        == pair_count(earlier, later, first, second, 64 * start) + count

      lanes = lanes_with(later[block], u8(second))
      proof count_block(
        block,
        lanes,
        id => letter_in(earlier, id) == first and letter_in(later, id) == second,
      )
      count += lanes.count_ones()
    }

    counts[Int(first) * 32 + second] += u32(count)
  }
}

// Counts the pairs in one block.
inline fn count_lanes(edit counts: PairCounts, earlier: [Block], later: [Block], block: Size) {
  proved require block < earlier.size and earlier.size == later.size
  proved require has_counted(counts, earlier, later, 64 * block)
  claim has_counted(counts, earlier, later, 64 * block + 64)

  var slots = [u16(0); 64]
  for k in 0..64 {
    slots[k] = u16(earlier[block][k] & 31) * 32 + u16(later[block][k] & 31)
  }

  // With `by 2` the loop isn't unrolled, which makes it twice as fast.
  for k in 0..64 by 2 {
    invariant has_counted(counts, earlier, later, 64 * block + k)

    counts[slots[k] & 1023] += 1
    counts[1024 + (slots[k + 1] & 1023)] += 1
  }
}

pub inline fn lanes_with(block: Block, letter: u8) -> u64 {
  claim every lane in 0..64 { has_bit(result, lane) == (block[lane] & 31 == letter) }
  claim (result != 0) == has_letter(block, letter)

  masks.bitmask_x64(k => block[k] & 31 == letter)
}
