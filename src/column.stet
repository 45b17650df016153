// The same cell of each of a shelf's words, in blocks of 64, with an index of its letters.
import masks
import ./glyphs { Glyph }
import ./letters { alphabet_size }

// A word's id is its place on the shelf. It's in block `id / 64`, at lane `id % 64`.
pub type Block = [Glyph; 64]

// A number for each letter. The six past Z are 0, so that any glyph's letter bits are an index.
pub type Tally = [u32; 32]

pub type PairTally = [[u32; alphabet_size]; alphabet_size]

pub type Column {
  pub readonly blocks: List<Block>,
  // How many words have each letter here.
  pub readonly tally: Tally,
  // For each letter, a bit for each block, which is set if the letter is in it.
  pub readonly blocks_by_letter: List<List<u64>>,
}

pub simd fn Column.new(take blocks: List<Block>) -> Column {
  groups = blocks.size.ceil_div(64)
  var blocks_by_letter = List.filled(alphabet_size, List.filled(groups, u64(0)))
  var tally: Tally = [0; 32]
  for group in 0..groups {
    for letter in 0..alphabet_size {
      (count, found) = scan(blocks.chunk_up_to(group, 64), u8(letter))
      tally[letter] += u32(count)
      blocks_by_letter[letter][group] = found
    }
  }

  Column { blocks, tally, blocks_by_letter }
}

// Returns how often a letter is in up to 64 blocks, and a bit for each block that has it.
inline fn scan(blocks: [Block], letter: u8) -> (Int, u64) {
  var count = 0, found = u64(0)
  for k, block in blocks {
    lanes = lanes_with(block, letter)
    count += lanes.count_ones()
    found |= u64(lanes != 0) << k
  }

  (count, found)
}

// Returns how many of the first blocks have this letter in every lane.
inline fn run_of(letter: u8, blocks: [Block]) -> Size {
  blocks.find_where(block => lanes_with(block, letter) != u64.max_value()) else blocks.size
}

// Counts the words that have each pair of letters in two columns.
pub simd fn tally_pairs(earlier: [Block], later: [Block]) -> PairTally {
  require earlier.size == later.size

  // Neighbors often have the same letters. With two sets of counts, they don't wait for each other.
  var counts = [u32(0); 2048]
  var block = 0
  while block < earlier.size {
    // In the first columns, long runs of blocks have one letter.
    first = earlier[block][0] & 31
    run = run_of(first, earlier[block..].first_items(64))
    if run > 0 {
      for second in 0..alphabet_size {
        var count = 0
        for lanes in later[block..block + run] {
          count += lanes_with(lanes, u8(second)).count_ones()
        }

        counts[Int(first) * 32 + second] += u32(count)
      }

      block += run
      continue
    }

    var slots = [u16(0); 64]
    for k in 0..64 {
      slots[k] = u16(earlier[block][k] & 31) * 32 + u16(later[block][k] & 31)
    }

    for k in 0..64 by 2 {
      counts[slots[k] & 1023] += 1
      counts[1024 + (slots[k + 1] & 1023)] += 1
    }

    block += 1
  }

  var tally: PairTally = [[0; alphabet_size]; alphabet_size]
  for first in 0..alphabet_size {
    for second in 0..alphabet_size {
      tally[first][second] = counts[first * 32 + second] + counts[1024 + first * 32 + second]
    }
  }

  tally
}

pub inline fn lanes_with(block: Block, letter: u8) -> u64 {
  masks.bitmask_x64(k => block[k] & 31 == letter)
}
