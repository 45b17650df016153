// Puts a pile's entries in alphabetical order, and finds those that have the same letters.
import sorted/numbers
import ./glyphs { Glyph }

// Returns a word's first eight letters as one number of 40 bits, which sorts as they do. A shorter
// word is followed by zeros.
pub inline fn sort_key(cells: [Glyph], start: Size, end: Size) -> u64 {
  bytes = if start + 8 <= cells.size {
    cells.load_be64(start)
  } else {
    cells[start..].load_le64_padded().swap_bytes()
  }

  ones = bytes & 0x1f1f_1f1f_1f1f_1f1f
  twos = (ones & 0x001f_001f_001f_001f) | ((ones & 0x1f00_1f00_1f00_1f00) >> 3)
  fours = (twos & 0x0000_03ff_0000_03ff) | ((twos & 0x03ff_0000_03ff_0000) >> 6)
  eight = (fours & 0xf_ffff) | ((fours >> 32) << 20)
  unused = 5 * max(8 - (end - start), 0)
  (eight >> unused) << unused
}

// Each entry is the number of a row. It has `repeat_flag` too if its letters are those of the entry
// before it. Entries with the same letters stay in the list's order.
pub data Order { entries: List<u64>, distinct: Size }

pub const repeat_flag = u64(1) << 63

pub fn order(cells: [Glyph], length: Size) -> Order {
  require length > 0

  var entries = List.filled_by(cells.size / length, row => u64(row))
  repeats = sort_from(0, Rows { cells, length, bits: u64(entries.size).bit_width() }, edit entries)
  distinct = entries.size - repeats
  Order { entries, distinct }
}

// A row's number fits in `bits` bits.
data Rows { cells: [Glyph], length: Size, bits: Size }

// Sorts entries that agree before the cell `from`, and returns how many are repeats. As many
// letters as will fit go above each row's number, so that it's plain numbers that are sorted.
fn sort_from(from: Size, rows: Rows, edit entries: [u64]) -> Size {
  if from >= rows.length {
    for edit entry in entries[1..] { entry |= repeat_flag }
    return entries.size - 1
  }

  taken = min((64 - rows.bits) / 5, 8)
  for edit entry in entries {
    start = Int(entry) * rows.length
    key = sort_key(rows.cells, start + from, start + rows.length) >> (5 * (8 - taken))
    entry |= key << rows.bits
  }

  numbers.sort_u64s(edit entries)
  row_mask = (u64(1) << rows.bits) - 1
  var start = 0, repeats = 0
  while start < entries.size {
    key = entries[start] >> rows.bits
    var end = start
    while end < entries.size and entries[end] >> rows.bits == key {
      entries[end] &= row_mask
      end += 1
    }

    if end - start > 1 {
      repeats += sort_from(from + taken, rows, edit entries[start..end])
    }

    start = end
  }

  repeats
}
