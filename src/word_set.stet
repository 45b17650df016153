// Some of a shelf's words, kept as a bit for each lane of the blocks that have any.
import masks
import cpu/simd512
import ./glyphs { letter_bits }
import ./letters { Letter, LetterSet, alphabet_size }
import ./column { Block, Tally, is_set, lanes_with, letter_in }
import ./counting { count_below, count_block, same_tests, skip_ids }
import ./shelf { Shelf, letter_of }

part proofs/word_set

// Reading blocks is mostly waiting for memory, so each is asked for this many blocks early.
pub const prefetch_distance = 24

pub data Part { block: u32, lanes: u64 }

pub type WordSet { pub readonly parts: List<Part> }
  claim are_in_order(@parts) and every part in @parts { part.lanes != 0 }

pub spec fn Part.has(self, id: Int) -> Bool {
  id >= 0 and id / 64 == @block and has_bit(@lanes, id % 64)
}

pub spec fn is_in(parts: [Part], id: Int) -> Bool {
  any part in parts { part.has(id) }
}

pub spec fn are_in_order(parts: [Part]) -> Bool {
  every k in 0..parts.size {
    every earlier in 0..k { parts[earlier].block < parts[k].block }
  }
}

pub spec fn WordSet.has(self, id: Int) -> Bool { is_in(@parts, id) }

pub spec fn WordSet.size(self) -> Int { @parts.sum(part => part.lanes.count_ones()) }

// Whether these are just the words that fit the pattern.
pub spec fn WordSet.is_all_fitting(self, shelf: Shelf, pattern: [Letter?]) -> Bool {
  every id: Int { @has(id) == shelf.fits(id, pattern) }
}

// Whether all of these words are on the shelf.
pub spec fn WordSet.is_on(self, shelf: Shelf) -> Bool {
  every id: Int {
    if @has(id) { id < shelf.size }
  }
}

pub fn WordSet.new() -> WordSet {
  claim result.parts.is_empty()

  WordSet { parts: [] }
}

// Returns the words that fit a pattern.
pub simd fn matching(shelf: Shelf, pattern: [Letter?]) -> WordSet {
  require pattern.size == shelf.length
  claim result.is_all_fitting(shelf, pattern)

  // First the index rules out the blocks that lack one of the letters.
  var words = words_in(blocks_for(shelf, pattern), shelf.size)
  var filled = List<(u32, Size, Letter)>()
  for at, cell in pattern {
    invariant every each in filled { each.1 < at and pattern[each.1] == each.2 }
    invariant every done in 0..at {
      pattern[done] is none or any each in filled { each.1 == done }
    }

    if cell is some(letter) { filled.push((shelf.tally(at)[letter], at, letter)) }
  }

  // The rarest letter goes first, as it leaves the fewest blocks to read for the others.
  filled.sort()
  for k, (_, at, letter) in filled {
    invariant every id: Int {
      if shelf.fits(id, pattern) { words.has(id) }
    }

    invariant every id: Int {
      if words.has(id) {
        id < shelf.size and every done in 0..k {
          letter_of(shelf.columns, id, filled[done].1) == filled[done].2
        }
      }
    }

    words.keep_letter(shelf.column(at), letter)
  }

  words
}

// Returns a bit for each block, which is set if it has each of the pattern's letters in its column.
inline fn blocks_for(shelf: Shelf, pattern: [Letter?]) -> List<u64> {
  claim every id: Int {
    if shelf.fits(id, pattern) { is_set(result, id / 64) }
  }

  claim every block: Int {
    if is_set(result, block) { block < shelf.block_count }
  }

  var blocks = List.filled(shelf.block_count.ceil_div(64), u64.max_value())
  if edit blocks.last() is some(last) { last = low_bits(shelf.block_count) }
  for at, cell in pattern {
    letter = cell else continue
    having = shelf.blocks_with(at, letter)

    keep_shared(edit blocks, having)
  }

  blocks
}

inline fn keep_shared(edit blocks: [u64], others: [u64]) {
  require others.size == blocks.size
  claim every block: Int {
    is_set(blocks, block) == (is_set(old blocks, block) and is_set(others, block))
  }

  for k in 0..blocks.size { blocks[k] &= others[k] }
}

inline fn add_blocks(edit blocks: [u64], others: [u64]) {
  require others.size == blocks.size
  claim every block: Int {
    is_set(blocks, block) == (is_set(old blocks, block) or is_set(others, block))
  }

  for k in 0..blocks.size { blocks[k] |= others[k] }
}

// Returns all the words in the blocks whose bits are set, on a shelf of this size.
inline fn words_in(blocks: [u64], size: Size) -> WordSet {
  proved require every block: Int {
    if is_set(blocks, block) { 64 * block < size }
  }

  claim every id: Int {
    result.has(id) == (0 <= id < size and is_set(blocks, id / 64))
  }

  var parts = List<Part>()
  parts.reserve(blocks.sum(bits => bits.count_ones()))
  for group, bits in blocks {
    invariant lists_blocks(parts, blocks, 64 * group)

    var rest = bits
    spec var from = 0
    while rest != 0 {
      invariant 0 <= from <= 64 and lists_blocks(parts, blocks, 64 * group + from)
      invariant every k in 0..64 { has_bit(rest, k) == (k >= from and has_bit(bits, k)) }

      spec from = masks.first_set_bit(rest) + 1
      parts.push(Part {
        block: u32(group * 64 + masks.first_set_bit(rest)),
        lanes: u64.max_value(),
      })

      rest = masks.clear_first_set_bit(rest)
    }
  }

  if edit parts.last() is some(last) and last.block == (size - 1) / 64 {
    last.lanes = low_bits(size)
  }

  WordSet { parts }
}

// Returns the bits that are in use in the last of the u64s that hold this many.
fn low_bits(count: Size) -> u64 {
  claim result != 0
  claim every k in 0..64 { has_bit(result, k) == (k <= (count + 63) % 64) }

  u64.max_value() >> (-count & 63)
}

inline fn WordSet.keep_letter(edit self, column: [Block], letter: Letter) {
  claim every id: Int {
    @has(id) == ((old self).has(id) and letter_in(column, id) == letter)
  }

  narrow(edit @parts, column, block => lanes_with(block, letter))
  drop_empty(edit @parts)
}

// The branches and addresses don't depend on what's read from the column, so the processor can
// fetch many blocks at once.
inline fn narrow(edit parts: [Part], column: [Block], lanes_of: fn(Block) -> u64) {
  claim every k, part in old parts {
    part.block < column.size
      and parts[k] == Part { ..part, lanes: part.lanes & lanes_of(column[part.block]) }
  }

  for k in 0..parts.size {
    if parts.get(k + prefetch_distance) is some(ahead) { column.prefetch(ahead.block) }
    parts[k].lanes &= lanes_of(column[parts[k].block])
  }
}

inline fn drop_empty(edit parts: List<Part>) {
  proved require are_in_order(parts)
  claim are_in_order(parts) and every part in parts { part.lanes != 0 }
  claim every id: Int { is_in(parts, id) == is_in(old parts, id) }

  spec given = parts
  var kept = 0
  for k in 0..parts.size {
    invariant 0 <= kept <= k
      and parts.size == given.size
      and every rest in k..parts.size { parts[rest] == given[rest] }
    invariant parts[..kept] == given[..k].filter(each => each.lanes != 0)

    part = parts[k]
    parts[kept] = part
    kept += Int(part.lanes != 0)
  }

  parts.truncate(kept)
}

// Returns the words that have this letter at `at`.
pub simd fn WordSet.with_letter(self, shelf: Shelf, at: Size, letter: Letter) -> WordSet {
  claim every id: Int {
    result.has(id) == (@has(id) and letter_of(shelf.columns, id, at) == letter)
  }

  simd512.enable()
  having = shelf.blocks_with(at, letter)
  var parts = List.filled(@parts.size, Part { block: 0, lanes: 0 }), kept = 0
  for k, part in @parts {
    invariant parts[..kept] == @parts[..k].filter(each => is_set(having, each.block))

    parts[kept] = part
    kept += Int(bit_for(part.block, having))
  }

  parts.truncate(kept)
  var words = WordSet { parts }

  words.keep_letter(shelf.column(at), letter)
  words
}

// Keeps the words that have one of these letters at `at`.
pub simd fn WordSet.keep_letters(edit self, shelf: Shelf, at: Size, allowed: LetterSet) {
  claim if (old self).is_on(shelf) {
    every id: Int {
      @has(id) == ((old self).has(id) and allowed.has(letter_of(shelf.columns, id, at)))
    }
  }

  simd512.enable()
  column = shelf.column(at)
  is_allowed = allowed.lookup_table()

  // The index takes a sixteenth of the column's space, so a few blocks are quicker to read.
  if @parts.size < 16 + shelf.block_count / 8 {
    narrow(edit @parts, column, block => lanes_in(block, is_allowed))
  } else {
    narrow_by_index(edit @parts, shelf, at, allowed)
  }

  drop_empty(edit @parts)
}

// A block has to be read only if it has both letters that are allowed and letters that aren't.
inline fn narrow_by_index(edit parts: [Part], shelf: Shelf, at: Size, allowed: LetterSet) {
  proved require at < shelf.length
  claim every k, part in old parts { parts[k].block == part.block }
  claim every k, part in old parts {
    every id in 0..shelf.size {
      parts[k].has(id) == (part.has(id) and allowed.has(letter_of(shelf.columns, id, at)))
    }
  }

  claim every k, part in old parts {
    every id: Int {
      if parts[k].has(id) { part.has(id) }
    }
  }

  (with_allowed, with_others) = blocks_by_kind(shelf, at, allowed)
  spec given = parts
  var mixed = List.filled(parts.size, u32(0)), mixed_count = 0
  for k in 0..parts.size {
    invariant 0 <= mixed_count <= k and mixed.size == parts.size
    invariant every i, part in given {
      parts[i]
        == if i < k and not is_set(with_allowed, part.block) {
          Part { ..part, lanes: 0 }
        } else {
          part
        }
    }

    invariant every i in 0..k {
      if is_set(with_allowed, given[i].block) and is_set(with_others, given[i].block) {
        any place in 0..mixed_count { mixed[place] == i }
      }
    }

    block = parts[k].block
    has_allowed = bit_for(block, with_allowed)
    parts[k].lanes &= 0 -% has_allowed
    mixed[mixed_count] = u32(k)
    mixed_count += Int(has_allowed & bit_for(block, with_others))
  }

  mixed.truncate(mixed_count)
  column = shelf.column(at)
  is_allowed = allowed.lookup_table()
  spec sifted = parts
  for place, k in mixed {
    invariant every i, part in sifted {
      parts[i].block == part.block and every lane in 0..64 {
        has_bit(parts[i].lanes, lane)
          == (has_bit(part.lanes, lane)
            and (allowed.has(letter_in(column, 64 * part.block + lane))
              or every done in 0..place { mixed[done] != i }))
      }
    }

    if mixed.get(place + prefetch_distance) is some(ahead) { column.prefetch(parts[ahead].block) }
    parts[k].lanes &= lanes_in(column[parts[k].block], is_allowed)
  }
}

// Returns the blocks that have an allowed letter at `at`, and those that have another.
inline fn blocks_by_kind(shelf: Shelf, at: Size, allowed: LetterSet) -> (List<u64>, List<u64>) {
  proved require at < shelf.length
  claim every id in 0..shelf.size {
    is_set(if allowed.has(letter_of(shelf.columns, id, at)) { result.0 } else { result.1 }, id / 64)
  }

  var with_allowed = List.filled(shelf.block_count.ceil_div(64), u64(0))
  var with_others = List.filled(with_allowed.size, u64(0))
  for letter in 0..alphabet_size {
    invariant every id in 0..shelf.size {
      own = letter_of(shelf.columns, id, at)
      if own < letter {
        if allowed.has(own) { is_set(with_allowed, id / 64) } else { is_set(with_others, id / 64) }
      }
    }

    having = shelf.blocks_with(at, Letter(letter))
    if allowed.has(letter) {
      add_blocks(edit with_allowed, having)
    } else {
      add_blocks(edit with_others, having)
    }
  }

  (with_allowed, with_others)
}

inline fn bit_for(block: u32, blocks: [u64]) -> u64 {
  claim result == u64(is_set(blocks, block))

  (blocks[block >> 6] >> Int(block & 63)) & 1
}

// Whether some word has one of these letters in a column.
pub simd fn WordSet.has_letter_in(self, column: [Block], allowed: LetterSet) -> Bool {
  claim result == any id: Int { @has(id) and allowed.has(letter_in(column, id)) }

  is_allowed = allowed.lookup_table()
  for part in @parts {
    lanes = part.lanes & lanes_in(column[part.block], is_allowed)
    if lanes != 0 {
      spec found = 64 * part.block + masks.first_set_bit(lanes)
      prove @has(found) and allowed.has(letter_in(column, found))
      return true
    }
  }

  false
}

pub spec fn WordSet.has_letter(self, column: [Block], letter: Int) -> Bool {
  any id: Int { @has(id) and letter_in(column, id) == letter }
}

// Returns those of the wanted letters that some word has in a column. It stops once it has them
// all.
pub simd fn WordSet.letters_in(self, column: [Block], wanted: LetterSet) -> LetterSet {
  claim every letter in 0..32 {
    result.has(letter) == (wanted.has(letter) and @has_letter(column, letter))
  }

  simd512.enable()
  var missing = wanted, is_missing = wanted.lookup_table()
  for k, part in @parts {
    if @parts.get(k + prefetch_distance) is some(ahead) { column.prefetch(ahead.block) }
    loop {
      invariant @is_search(column, wanted, missing, k)
      invariant every letter in 0..32 { (is_missing[letter] != 0) == missing.has(letter) }

      lanes = part.lanes & lanes_in(column[part.block], is_missing)
      if lanes == 0 { break }
      spec found = 64 * part.block + masks.first_set_bit(lanes)
      prove @has(found)
        and letter_in(column, found) == column[part.block][masks.first_set_bit(lanes)] & 31
      missing.remove(letter_bits(column[part.block][masks.first_set_bit(lanes)]))
      if missing.is_empty() { return wanted }
      is_missing = missing.lookup_table()
    }
  }

  wanted.without(missing)
}

inline fn lanes_in(block: Block, is_allowed: [u8; 32]) -> u64 {
  claim every lane in 0..64 { has_bit(result, lane) == (is_allowed[block[lane] & 31] != 0) }

  var found = [u8(0); 64]
  for k in 0..64 { found[k] = is_allowed[Int(block[k] & 31)] }
  masks.bitmask_x64(k => found[k] != 0)
}

// Whether the tally is of the set's words that are below `end`.
pub spec fn WordSet.is_tallied(self, tally: Tally, column: [Block], end: Int) -> Bool {
  every letter in 0..32 {
    tally[letter] == count_below(end, id => @has(id) and letter_in(column, id) == letter)
  }
}

pub proof fn WordSet.tally_skips(self, tally: Tally, column: [Block], start: Int, end: Int) {
  require 0 <= min(start, end), @is_tallied(tally, column, start)
  require every id in min(start, end)..max(start, end) { not @has(id) }
  claim @is_tallied(tally, column, end)
}

// Counts the words that have each letter in a column.
pub simd fn WordSet.tally(self, column: [Block]) -> Tally {
  claim @is_tallied(result, column, 64 * column.size)

  var tally: Tally = [0; 32]
  for part in @parts.first_items(prefetch_distance) { column.prefetch(part.block) }
  spec var next = 0
  for k, part in @parts {
    invariant 0 <= next <= 64 * column.size and @is_tallied(tally, column, next)
    invariant next == if k == 0 { 0 } else { 64 * @parts[k - 1].block + 64 }

    if @parts.get(k + prefetch_distance) is some(ahead) { column.prefetch(ahead.block) }
    prove every lane in 0..64 { @has(64 * part.block + lane) == has_bit(part.lanes, lane) }
    spec next = 64 * part.block
    var lanes = part.lanes
    while lanes != 0 {
      invariant next == 64 * part.block or part.block < column.size
      invariant 64 * part.block <= next <= 64 * part.block + 64 and @is_tallied(tally, column, next)
      invariant every lane in 0..64 {
        has_bit(lanes, lane) == (64 * part.block + lane >= next and has_bit(part.lanes, lane))
      }

      lane = masks.first_set_bit(lanes)
      proof @tally_skips(tally, column, next, 64 * part.block + lane)
      spec next = 64 * part.block + lane + 1
      tally[letter_bits(column[part.block][lane])] += 1
      lanes = masks.clear_first_set_bit(lanes)
    }

    proof @tally_skips(tally, column, next, 64 * part.block + 64)
    spec next = 64 * part.block + 64
  }

  tally
}

pub fn WordSet.shrink_to_fit(edit self) {
  claim @parts == old @parts

  @parts.shrink_to_fit()
}

pub fn WordSet.is_empty(self) -> Bool {
  claim result == every id: Int { not @has(id) }

  proof if @parts.first() is some(part) {
    prove @has(64 * part.block + masks.first_set_bit(part.lanes))
  }

  @parts.is_empty()
}

pub simd fn WordSet.count(self) -> Size {
  claim result == @size()

  @parts.sum(part => part.lanes.count_ones())
}

// A set's size is the number of ids that it has.
pub proof fn WordSet.size_is_count(self, end: Int, test: fn(Int) -> Bool) {
  require 0 <= end <= 1 << 56, every id: Int { @has(id) == (0 <= id < end and test(id)) }
  claim @size() == count_below(end, test)

  last = if @parts.is_empty() { 0 } else { 64 * @parts[@parts.size - 1].block + 64 }
  @count_parts(@parts.size)
  skip_ids(min(last, end), max(last, end), id => @has(id))
  same_tests(end, id => @has(id), test)
}

// If a set is split in two, the sizes of the parts add up to its own.
pub proof fn WordSet.sizes_add_up(self, one: WordSet, other: WordSet, end: Size) {
  require every id: Int { Int(@has(id)) == Int(one.has(id)) + Int(other.has(id)) }
  require every id: Int {
    if @has(id) { id < end }
  }

  claim one.size() + other.size() == @size()

  @size_is_count(end, id => @has(id))
  one.size_is_count(end, id => one.has(id))
  other.size_is_count(end, id => other.has(id))
}

pub fn WordSet.contains(self, id: Size) -> Bool {
  claim result == @has(id)

  part = @parts.get(@parts.partition_point(each => each.block < id >> 6)) else return false
  part.block == id >> 6 and (part.lanes >> (id & 63)) & 1 == 1
}

// The word has to be in the set.
pub fn WordSet.remove(edit self, id: Size) {
  claim if (old self).has(id) {
    every each: Int { @has(each) == ((old self).has(each) and each != id) }
  }

  k = @parts.partition_point(part => part.block < id >> 6)
  @parts[k].lanes &= ~(u64(1) << (id & 63))

  if @parts[k].lanes == 0 { @parts.remove(k) }
}

pub fn WordSet.add(edit self, id: Size) {
  claim every each: Int { @has(each) == ((old self).has(each) or each == id) }

  part = Part { block: u32(id >> 6), lanes: u64(1) << (id & 63) }
  k = @parts.partition_point(each => each.block < part.block)
  if k < @parts.size and @parts[k].block == part.block {
    @parts[k].lanes |= part.lanes
  } else {
    @parts.insert(k, part)
  }
}

// Removes the word with the lowest id, and returns that id.
pub inline fn Part.take_first(edit self) -> Size {
  require @lanes != 0
  claim (old self).has(result)
  claim every id: Int { @has(id) == ((old self).has(id) and id != result) }

  id = Int(@block) * 64 + masks.first_set_bit(@lanes)
  @lanes = masks.clear_first_set_bit(@lanes)
  id
}
