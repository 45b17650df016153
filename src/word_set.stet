// Some of a shelf's words, kept as a bit for each lane of the blocks that have any.
import masks
import cpu/simd512
import ./glyphs { letter_bits }
import ./letters { Letter, LetterSet, alphabet_size, fits }
import ./column { Block, Tally, lanes_with }
import ./shelf { Shelf }

// Reading blocks is mostly waiting for memory, so each is asked for this many blocks early.
pub const look_ahead = 24

pub data Part { block: u32, lanes: u64 }

pub type WordSet { pub readonly parts: List<Part> }
  tested claim every k, part in @parts {
    part.lanes != 0 and (k == 0 or @parts[k - 1].block < part.block)
  }

// Returns the words that fit a pattern.
pub simd fn matching(shelf: Shelf, pattern: [Letter?]) -> WordSet {
  require pattern.size == shelf.length
  tested claim every id in -64..shelf.size + 64 {
    result.has(id) == (0 <= id < shelf.size and fits(shelf.word(id), pattern))
  }

  // First the index rules out the blocks that lack one of the letters.
  var blocks = List.filled(shelf.block_count.ceil_div(64), u64.max_value())
  if edit blocks.last() is some(last) { last = low_bits(shelf.block_count) }
  var filled = List<(u32, u8, Letter)>()
  for at, cell in pattern {
    letter = cell else continue
    having = shelf.blocks_with(at, letter)[..blocks.size]
    for k in 0..blocks.size { blocks[k] &= having[k] }
    filled.push((shelf.tally(at)[letter], u8(at), letter))
  }

  var parts = List<Part>()
  parts.reserve(blocks.sum(bits => bits.count_ones()))
  for group, bits in blocks {
    var rest = bits
    while rest != 0 {
      parts.push(Part {
        block: u32(group * 64 + masks.first_set_bit(rest)),
        lanes: u64.max_value(),
      })

      rest = masks.clear_first_set_bit(rest)
    }
  }

  if edit parts.last() is some(last) and last.block == shelf.block_count - 1 {
    last.lanes = low_bits(shelf.size)
  }

  // The rarest letter goes first, as it leaves the fewest blocks to read for the others.
  var words = WordSet { parts }
  filled.sort()
  for (_, at, letter) in filled {
    words.keep(shelf.column(at), block => lanes_with(block, letter))
  }

  words
}

// Returns the bits that are in use in the last of the u64s that hold this many.
fn low_bits(count: Size) -> u64 { u64.max_value() >> (-count & 63) }

// The first loop's branches and addresses don't depend on what it reads from the column, so the
// processor can fetch many blocks at once.
inline fn WordSet.keep(edit self, column: [Block], lanes_of: fn(Block) -> u64) {
  for k in 0..@parts.size {
    if @parts.get(k + look_ahead) is some(ahead) { column.prefetch(ahead.block) }
    @parts[k].lanes &= lanes_of(column[@parts[k].block])
  }

  drop_empty(edit @parts)
}

inline fn drop_empty(edit parts: List<Part>) {
  var kept = 0
  for k in 0..parts.size {
    part = parts[k]
    parts[kept] = part
    kept += Int(part.lanes != 0)
  }

  parts.truncate(kept)
}

// Returns the words that have this letter at `at`.
pub simd fn WordSet.with_letter(self, shelf: Shelf, at: Size, letter: Letter) -> WordSet {
  simd512.enable()
  having = shelf.blocks_with(at, letter)
  var parts = List.filled(@parts.size, Part { block: 0, lanes: 0 }), kept = 0
  for part in @parts {
    parts[kept] = part
    kept += Int(bit_for(part.block, having))
  }

  parts.truncate(kept)
  var words = WordSet { parts }
  words.keep(shelf.column(at), block => lanes_with(block, letter))
  words
}

// Keeps the words that have one of these letters at `at`.
pub simd fn WordSet.keep_letters(edit self, shelf: Shelf, at: Size, allowed: LetterSet) {
  simd512.enable()
  column = shelf.column(at)
  is_allowed = allowed.lookup_table()

  // The index takes a sixteenth of the column's space, so a few blocks are quicker to read.
  if @parts.size < 16 + shelf.block_count / 8 {
    return @keep(column, block => lanes_in(block, is_allowed))
  }

  // A block has to be read only if it has both letters that are allowed and letters that aren't.
  var with_allowed = List.filled(shelf.block_count.ceil_div(64), u64(0))
  var with_others = List.filled(with_allowed.size, u64(0))
  for letter in 0..alphabet_size {
    edit union = if allowed.has(letter) { with_allowed } else { with_others }
    blocks = shelf.blocks_with(at, Letter(letter))[..union.size]
    for k in 0..union.size { union[k] |= blocks[k] }
  }

  var mixed = List.filled(@parts.size, u32(0)), mixed_count = 0
  for k, edit part in @parts {
    has_allowed = bit_for(part.block, with_allowed)
    part.lanes &= 0 -% has_allowed
    mixed[mixed_count] = u32(k)
    mixed_count += Int(has_allowed & bit_for(part.block, with_others))
  }

  mixed.truncate(mixed_count)
  for place, k in mixed {
    if mixed.get(place + look_ahead) is some(ahead) { column.prefetch(@parts[ahead].block) }
    @parts[k].lanes &= lanes_in(column[@parts[k].block], is_allowed)
  }

  drop_empty(edit @parts)
}

inline fn bit_for(block: u32, blocks: [u64]) -> u64 { (blocks[block >> 6] >> Int(block & 63)) & 1 }

// Whether some word has one of these letters in a column.
pub simd fn WordSet.has_letter_in(self, column: [Block], allowed: LetterSet) -> Bool {
  is_allowed = allowed.lookup_table()
  for part in @parts {
    if part.lanes & lanes_in(column[part.block], is_allowed) != 0 { return true }
  }

  false
}

inline fn lanes_in(block: Block, is_allowed: [u8; 32]) -> u64 {
  var found = [u8(0); 64]
  for k in 0..64 { found[k] = is_allowed[Int(block[k] & 31)] }
  masks.bitmask_x64(k => found[k] != 0)
}

// Counts the words that have each letter in a column.
pub simd fn WordSet.tally(self, column: [Block]) -> Tally {
  var tally: Tally = [0; 32]
  for part in @parts.first_items(look_ahead) { column.prefetch(part.block) }
  for k, part in @parts {
    if @parts.get(k + look_ahead) is some(ahead) { column.prefetch(ahead.block) }
    var lanes = part.lanes
    while lanes != 0 {
      tally[letter_bits(column[part.block][masks.first_set_bit(lanes)])] += 1
      lanes = masks.clear_first_set_bit(lanes)
    }
  }

  tally
}

pub fn WordSet.shrink_to_fit(edit self) { @parts.shrink_to_fit() }

pub fn WordSet.is_empty(self) -> Bool { @parts.is_empty() }

pub simd fn WordSet.count(self) -> Size { @parts.sum(part => part.lanes.count_ones()) }

pub fn WordSet.has(self, id: Int) -> Bool {
  part = @parts.get(@parts.partition_point(each => each.block < id >> 6)) else return false
  part.block == id >> 6 and (part.lanes >> (id & 63)) & 1 == 1
}

// The word has to be in the set.
pub fn WordSet.remove(edit self, id: Size) {
  k = @parts.partition_point(part => part.block < id >> 6)
  @parts[k].lanes &= ~(u64(1) << (id & 63))
  if @parts[k].lanes == 0 { @parts.remove(k) }
}

pub inline fn Part.each_id(self, visit: fn(Size)) {
  var lanes = @lanes
  while lanes != 0 {
    visit(Int(@block) * 64 + masks.first_set_bit(lanes))
    lanes = masks.clear_first_set_bit(lanes)
  }
}
