// Puts a pile's entries in alphabetical order, and finds those that have the same letters.
import sorted/numbers
import ./glyphs { Glyph, letter_bits }

// Returns a word's first eight letters as one number of 40 bits, which sorts as they do. A shorter
// word is followed by zeros.
pub inline fn sort_key(cells: [Glyph], start: Size, end: Size) -> u64 {
  bytes = if start + 8 <= cells.size {
    cells.load_be64(start)
  } else {
    cells[start..].load_le64_padded().swap_bytes()
  }

  ones = bytes & 0x1f1f_1f1f_1f1f_1f1f
  twos = (ones & 0x001f_001f_001f_001f) | ((ones & 0x1f00_1f00_1f00_1f00) >> 3)
  fours = (twos & 0x0000_03ff_0000_03ff) | ((twos & 0x03ff_0000_03ff_0000) >> 6)
  eight = (fours & 0xf_ffff) | ((fours >> 32) << 20)
  unused = 5 * max(8 - (end - start), 0)
  (eight >> unused) << unused
}

pub data Order {
  // For each word, the number of the first row that has its letters.
  rows: List<u32>,
  // The other rows, by word and then in the list's order.
  repeats: List<Repeat> = [],
}

pub data Repeat { id: u32, row: u32 }

pub fn order(cells: [Glyph], length: Size) -> Order {
  require length > 0

  // The rows are first dealt into buckets by two letters, so the sort needs little scratch space.
  count = cells.size / length
  var ends = [u32(0); 1025]
  for row in 0..count { ends[bucket_of(cells, row, length) + 1] += 1 }
  for bucket in 0..1024 { ends[bucket + 1] += ends[bucket] }
  var rows = List.filled(count, u32(0))
  for row in 0..count {
    edit end = ends[bucket_of(cells, row, length)]
    rows[end] = u32(row)
    end += 1
  }

  pile = Rows { cells, length, bits: u64(count).bit_width() }
  var entries = List<u64>(), repeats = List<Repeat>(), start = 0, distinct = 0
  for end in ends[..1024] {
    if end == start { continue }
    entries.clear()
    for row in rows[start..end] { entries.push(u64(row)) }
    sort_from(2, pile, edit entries)
    for entry in entries {
      if entry >= repeat_flag {
        repeats.push(Repeat { id: u32(distinct - 1), row: u32(entry - repeat_flag) })
      } else {
        rows[distinct] = u32(entry)
        distinct += 1
      }
    }

    start = end
  }

  rows.truncate(distinct)
  Order { rows, repeats }
}

inline fn bucket_of(cells: [Glyph], row: Size, length: Size) -> Int {
  second = if length > 1 { letter_bits(cells[row * length + 1]) } else { 0 }
  letter_bits(cells[row * length]) * 32 + second
}

// A row's number fits in `bits` bits.
data Rows { cells: [Glyph], length: Size, bits: Size }

// An entry is a row's number, with this added if it has the same letters as the entry before.
const repeat_flag = u64(1) << 63

// Sorts entries that agree before the cell `from`. As many letters as will fit go above each row's
// number, so that it's plain numbers that are sorted, and equal words keep their order.
// allow(may-not-terminate): each call starts further along the word.
fn sort_from(from: Size, rows: Rows, edit entries: [u64]) {
  if from >= rows.length {
    for edit entry in entries[1..] { entry |= repeat_flag }
    return
  }

  taken = min((64 - rows.bits) / 5, 8)
  for edit entry in entries {
    start = Int(entry) * rows.length
    key = sort_key(rows.cells, start + from, start + rows.length) >> (5 * (8 - taken))
    entry |= key << rows.bits
  }

  numbers.sort_u64s(edit entries)
  row_mask = (u64(1) << rows.bits) - 1
  var start = 0, key = entries[0] >> rows.bits
  for k in 0..entries.size {
    if entries[k] >> rows.bits != key {
      if k - start > 1 { sort_from(from + taken, rows, edit entries[start..k]) }
      (start, key) = (k, entries[k] >> rows.bits)
    }

    entries[k] &= row_mask
  }

  if entries.size - start > 1 { sort_from(from + taken, rows, edit entries[start..]) }
}
