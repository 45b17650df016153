// The words of one length, in alphabetical order. They're stored by columns, in blocks of 64 words,
// so that one vector instruction looks at the same cell of every word in a block.
import masks
import ./alphabetical { repeat_flag, sort_key }
import ./glyphs { Glyph, is_spelled_elsewhere, letter_bits, no_letter, spelled_elsewhere }
import ./letters { Letter, alphabet_size }
import ./word_list { Pile }

// A word's id is its place in the order. It's in block `id / 64`, at lane `id % 64`.
pub type Block = [Glyph; 64]

// A number for each letter. The six past Z are 0, so that any glyph's letter bits are an index.
pub type Tally = [u32; 32]

// Spellings with the same letters, such as avó and avô, are one word.
pub type Shelf {
  pub readonly length: Size,
  pub readonly size: Size,
  pub readonly block_count: Size,
  // The columns, end to end. Spare lanes hold `no_letter`.
  cells: List<Block>,
  // For each word, a number that's lower if it came earlier in the list.
  list_order: List<u32> = [],
  // For each block, the lanes of its recent words, and the sort key of its first word.
  recent: List<u64>,
  first_keys: List<u64> = [],
  // A line for each word that's spelled elsewhere, with tabs between its spellings, and where each
  // block's lines start.
  texts: Text = "",
  text_starts: List<Size> = [],
  // For each column, how many words have each letter there.
  tallies: List<Tally> = [],
  // For each column and letter, a bit for each block, which is set if the letter is in it.
  blocks_by_letter: List<u64> = [],
}

pub fn Shelf.new(length: Size, pile: Pile) -> Shelf {
  order = alphabetical.order(pile.glyphs, max(length, 1))
  block_count = order.distinct.ceil_div(64)
  var shelf = Shelf {
    length,
    size: order.distinct,
    block_count,
    cells: List.filled(length * block_count, [no_letter; 64]),
    recent: List.filled(block_count, 0),
  }

  shelf.fill(pile, order.entries)
  shelf.index_letters()
  shelf
}

fn Shelf.fill(edit self, pile: Pile, entries: [u64]) {
  @list_order.reserve_exact(@size)
  var next = 0
  for id in 0..@size {
    (block, lane, first) = (id >> 6, id & 63, next)
    next += 1
    while next < entries.size and entries[next] >= repeat_flag { next += 1 }
    row = Int(entries[first])
    word = pile.glyphs.chunk(row, @length)
    for at, glyph in word { @cells[at * @block_count + block][lane] = glyph }
    @list_order.push(u32(row))
    if lane == 0 {
      @first_keys.push(sort_key(word, 0, @length))
      @text_starts.push(@texts.size)
    }

    if next - first > 1 or is_spelled_elsewhere(word[0]) {
      var spellings = List<Text>()
      for entry in entries[first..next] {
        spellings.push_unique(pile.spelling(Int(entry & ~repeat_flag) * @length, @length))
      }

      if spellings.size > 1 or is_spelled_elsewhere(word[0]) {
        @cells[block][lane] |= spelled_elsewhere
        @texts.add("{spellings.join("\t")}\n")
      }
    }
  }

  @texts.shrink_to_fit()
}

simd fn Shelf.index_letters(edit self) {
  groups = @block_count.ceil_div(64)
  @blocks_by_letter = List.filled(@length * alphabet_size * groups, 0)
  for at in 0..@length {
    var tally: Tally = [0; 32]
    for group in 0..groups {
      blocks = @cells.chunk(at, @block_count).chunk_up_to(group, 64)
      for letter in 0..alphabet_size {
        var count = 0, found = u64(0)
        for k, block in blocks {
          lanes = lanes_with(block, u8(letter))
          count += lanes.count_ones()
          found |= u64(lanes != 0) << k
        }

        tally[letter] += u32(count)
        @blocks_by_letter[(at * alphabet_size + letter) * groups + group] = found
      }
    }

    @tallies.push(tally)
  }
}

pub inline fn lanes_with(block: Block, letter: u8) -> u64 {
  masks.bitmask_x64(k => block[k] & 31 == letter)
}

pub inline fn Shelf.column(self, at: Size) -> [Block] { @cells.chunk(at, @block_count) }

pub inline fn Shelf.glyph(self, id: Size, at: Size) -> Glyph {
  @cells[at * @block_count + (id >> 6)][id & 63]
}

pub fn Shelf.word(self, id: Size) -> List<Letter> {
  List.filled_by(@length, at => u8(letter_bits(@glyph(id, at))))
}

pub fn Shelf.tally(self, at: Size) -> read Tally { @tallies[at] }

// Returns a bit for each block, which is set if some word of the block has this letter there.
pub fn Shelf.blocks_with(self, at: Size, letter: Letter) -> [u64] {
  @blocks_by_letter.chunk(at * alphabet_size + letter, @block_count.ceil_div(64))
}

// Returns the id of the word that has these letters, whatever their forms.
pub simd fn Shelf.find(self, word: [Glyph]) -> Size? {
  require word.size == @length

  // Words with the same key may fill several blocks, and start in the one before those.
  key = sort_key(word, 0, @length)
  for block in max(@first_keys.partition_point(first => first < key) - 1, 0)..@block_count {
    if @first_keys[block] > key { break }
    var lanes = u64.max_value()
    for at, glyph in word {
      lanes &= lanes_with(@cells[at * @block_count + block], glyph & 31)
    }

    if lanes != 0 { return block * 64 + masks.first_set_bit(lanes) }
  }

  none
}

// A word that isn't on the shelf is never suggested, so it needs no mark.
pub fn Shelf.mark_recent(edit self, pile: Pile) {
  for word in pile.glyphs.chunks(max(@length, 1)) {
    if @find(word) is some(id) { @recent[id >> 6] |= u64(1) << (id & 63) }
  }
}

pub fn Shelf.is_recent(self, id: Size) -> Bool { (@recent[id >> 6] >> (id & 63)) & 1 == 1 }

pub fn Shelf.is_listed_before(self, id: Size, other: Size) -> Bool {
  @list_order[id] < @list_order[other]
}

// Returns a word's spellings, in the list's order.
pub fn Shelf.spellings(self, id: Size) -> List<Text> {
  if @spelled_elsewhere(id) is some(line) { return line.split('\t').map(each => "{each}") }
  [glyphs.decode(List.filled_by(@length, at => @glyph(id, at)))]
}

// Returns a word's spellings with tabs between them, or none if its glyphs give the only one.
pub fn Shelf.spelled_elsewhere(self, id: Size) -> Str? {
  if not is_spelled_elsewhere(@glyph(id, 0)) { return none }
  lines_before = @cells[id >> 6][..id & 63].count(first => is_spelled_elsewhere(first))
  @texts[@text_starts[id >> 6]..].split('\n').get(lines_before)
}
