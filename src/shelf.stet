// The words of one length, in alphabetical order. They're stored by columns, in blocks of 64 words,
// so that one vector instruction looks at the same cell of every word in a block. This file has the
// type, and looks words up.
import masks
import ./alphabetical { Order, key_of, letter_at, sort_key }
import ./column {
  Block, Column, PairTally, Tally, is_index, is_pair_tally, is_set, lanes_with, letter_in,
  pair_count, set_if,
}
import ./counting { count_below, skip_ids }
import ./glyphs { Glyph, is_spelled_elsewhere, letter_bits, no_letter, spelled, spelled_elsewhere }
import ./letters { Letter, alphabet_size }
import ./spellings { Spellings }
import ./word_list { Pile }

part shelf/building, shelf/spelling, shelf/terms, proofs/shelf

// Spellings with the same letters, such as avó and avô, are one word.
pub type Shelf {
  pub readonly length: Size,
  pub readonly size: Size,
  pub readonly block_count: Size,
  // Spare lanes hold `no_letter`.
  pub readonly columns: List<Column>,
  notes: Notes,
  // The sort key of each block's first word.
  first_keys: List<u64>,
  // For each column and each earlier one, how many words have each pair of letters there.
  pairs: List<List<PairTally>>,
  // For each block, the lanes of its recent words.
  recent: List<u64>,
}
  claim @block_count == (@size + 63) / 64 and @recent.size == @block_count
  claim @columns.size == @length and has_words(@columns, @size)
  claim is_in_order(@columns, @size)
  claim @length == 0 or has_lines(@columns[0].blocks, @notes.spellings.lines, @size)
  claim are_first_keys(@first_keys, @columns, @block_count)
  claim @pairs.is_empty() or are_pair_tallies(@pairs, @columns)

// What the columns don't say about the words.
data Notes {
  // For each word, a number that's lower if it came earlier in the list.
  list_order: List<u32> = [],
  spellings: Spellings = Spellings.new(),
}

pub inline fn Shelf.column(self, at: Size) -> [Block] { @columns[at].blocks }

pub inline fn Shelf.glyph(self, id: Size, at: Size) -> Glyph {
  @columns[at].blocks[id >> 6][id & 63]
}

pub inline fn Shelf.letter(self, id: Size, at: Size) -> Int { letter_bits(@glyph(id, at)) }

pub fn Shelf.tally(self, at: Size) -> Tally {
  claim at < @length
  claim every letter in 0..32 {
    result[letter] == count_below(@size, id => letter_of(@columns, id, at) == letter)
  } by {
    @tally_is_of_words(at, letter)
  }

  @columns[at].tally
}

// Tallies a column over the words that have a letter in another. Returns none for a small shelf.
pub fn Shelf.tally_given(self, at: Size, other: Size, letter: Letter) -> Tally? {
  require at != other
  claim if result is some(tally) {
    every own in 0..32 { tally[own] == @count_with(at, own, other, letter) }
  }

  if @pairs.is_empty() { return none }
  pair = @pairs[max(at, other)][min(at, other)]
  var tally: Tally = [0; 32]
  for own in 0..alphabet_size {
    tally[own] = if other < at { pair[letter][own] } else { pair[own][letter] }
  }

  prove every own in 0..32 { tally[own] == @count_with(at, own, other, letter) } by {
    @pairs_are_of_words(at, own, other, letter)
  }

  tally
}

// Returns a bit for each block, which is set if some word of the block has this letter there.
pub fn Shelf.blocks_with(self, at: Size, letter: Letter) -> [u64] {
  claim at < @length and is_index(result, @columns[at].blocks, letter)

  @columns[at].blocks_by_letter[letter]
}

// Returns the id of the word that has these letters, whatever their forms.
pub simd fn Shelf.find(self, word: [Glyph]) -> Size? {
  require word.size == @length
  proved require every glyph in word { glyph & 31 < alphabet_size }
  claim every id in 0..@size { @is_word(id, word) == (result == id) }
  claim if result is some(id) { id < @size }

  // Words with the same key may fill several blocks, and start in the one before those.
  key = sort_key(word, 0, @length)
  start = max(@first_keys.partition_point(first => first < key) - 1, 0)
  prove every id in 0..@size {
    if @is_word(id, word) { key_at(@columns, id) == key }
  }

  prove every id in 0..64 * start { not @is_word(id, word) } by {
    keys_rise(@columns, @size, id, 64 * start)
  }

  for block in start..@block_count {
    invariant every id in 0..64 * block { not @is_word(id, word) }

    if @first_keys[block] > key {
      prove every id in 64 * block..@size { not @is_word(id, word) } by {
        keys_rise(@columns, @size, 64 * block, id)
      }

      return none
    }

    var lanes = u64.max_value()
    for at, glyph in word {
      invariant every lane in 0..64 {
        has_bit(lanes, lane)
          == every k in 0..at { letter_of(@columns, 64 * block + lane, k) == word[k] & 31 }
      }

      lanes &= lanes_with(@columns[at].blocks[block], glyph & 31)
    }

    if lanes != 0 {
      found = block * 64 + masks.first_set_bit(lanes)
      prove @is_word(found, word)
      prove every id in 0..@size {
        if id != found { not @is_word(id, word) }
      } by {
        @words_differ(id, found)
      }

      return found
    }
  }

  none
}

pub fn Shelf.is_recent(self, id: Size) -> Bool {
  claim result == @is_marked_recent(id)

  (@recent[id >> 6] >> (id & 63)) & 1 == 1
}

pub fn Shelf.is_listed_before(self, id: Size, other: Size) -> Bool {
  claim result == (@first_row(id) < @first_row(other))

  @notes.list_order[id] < @notes.list_order[other]
}
