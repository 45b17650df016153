// Puts a pile's entries in alphabetical order, and finds those that have the same letters.
import sorted/numbers
import ./glyphs { Glyph, letter_bits }

// The letter bits of the glyph at this place.
pub spec fn letter_at(cells: [Glyph], at: Int) -> Int {
  claim 0 <= result < 32

  if 0 <= at < cells.size { cells[at] & 31 } else { 0 }
}

pub spec fn key_of(letter: fn(Int) -> Int) -> Int {
  first_four = ((letter(0) * 32 + letter(1)) * 32 + letter(2)) * 32 + letter(3)
  (((first_four * 32 + letter(4)) * 32 + letter(5)) * 32 + letter(6)) * 32 + letter(7)
}

// Returns a word's first eight letters as one number of 40 bits, which sorts as they do. A shorter
// word is followed by zeros.
pub inline fn sort_key(cells: [Glyph], start: Size, end: Size) -> u64 {
  claim if start <= end <= cells.size {
    result == key_of(at => if at < end - start { letter_at(cells, start + at) } else { 0 })
  }

  first_letters(pack(load_eight(cells, start)), min(end - start, 8))
}

// Past the last glyph there are zeros.
inline fn load_eight(cells: [Glyph], start: Size) -> u64 {
  claim every at in 0..8 {
    (result >> (56 - 8 * at)) & 31 == letter_at(cells, start + at)
  }

  if start + 8 <= cells.size {
    cells.load_be64(start)
  } else {
    cells[start..].load_le64_padded().swap_bytes()
  }
}

// Joins the letter bits of eight glyphs.
inline fn pack(bytes: u64) -> u64 {
  claim result < 1 << 40
  claim every at in 0..8 {
    (result >> (35 - 5 * at)) & 31 == (bytes >> (56 - 8 * at)) & 31
  }

  ones = bytes & 0x1f1f_1f1f_1f1f_1f1f
  twos = (ones & 0x001f_001f_001f_001f) | ((ones & 0x1f00_1f00_1f00_1f00) >> 3)
  fours = (twos & 0x0000_03ff_0000_03ff) | ((twos & 0x03ff_0000_03ff_0000) >> 6)
  (fours & 0xf_ffff) | ((fours >> 32) << 20)
}

inline fn first_letters(eight: u64, count: Int) -> u64 {
  proved require eight < 1 << 40 and count <= 8
  claim if count >= 0 {
    result == key_of(at => if 0 <= at < count { Int((eight >> (35 - 5 * at)) & 31) } else { 0 })
  }

  unused = 5 * (8 - count)
  (eight >> unused) << unused
}

pub data Order {
  // For each word, the number of the first row that has its letters.
  rows: List<u32>,
  // The other rows, by word and then in the list's order.
  duplicates: List<Duplicate> = [],
}

pub data Duplicate { id: u32, row: u32 }

pub fn order(cells: [Glyph], length: Size) -> Order {
  require length > 0

  // The rows are first dealt into buckets by two letters, so the sort needs little scratch space.
  count = cells.size / length
  var ends = [u32(0); 1025]
  for row in 0..count { ends[bucket_of(cells, row, length) + 1] += 1 }
  for bucket in 0..1024 { ends[bucket + 1] += ends[bucket] }
  var rows = List.filled(count, u32(0))
  for row in 0..count {
    edit end = ends[bucket_of(cells, row, length)]
    rows[end] = u32(row)
    end += 1
  }

  pile = Rows { cells, length, bits: u64(count).bit_width() }
  var entries = List<u64>(), duplicates = List<Duplicate>(), start = 0, distinct = 0
  for end in ends[..1024] {
    if end == start { continue }
    entries.clear()
    for row in rows[start..end] { entries.push(u64(row)) }
    sort_from(2, pile, edit entries)
    for entry in entries {
      if entry >= duplicate_flag {
        duplicates.push(Duplicate { id: u32(distinct - 1), row: u32(entry - duplicate_flag) })
      } else {
        rows[distinct] = u32(entry)
        distinct += 1
      }
    }

    start = end
  }

  rows.truncate(distinct)
  Order { rows, duplicates }
}

pub spec fn have_same_letters(cells: [Glyph], length: Int, row: Int, other: Int) -> Bool {
  every at in 0..length {
    letter_at(cells, row * length + at) == letter_at(cells, other * length + at)
  }
}

// Whether the order says that this row has the word with this id.
pub spec fn Order.puts(self, row: Int, id: Int) -> Bool {
  0 <= id < @rows.size
    and (@rows[id] == row
      or any duplicate in @duplicates { duplicate.id == id and duplicate.row == row })
}

// Whether each row is with a word that has its letters, and the word's first row is in `rows`.
pub spec fn Order.is_of(self, cells: [Glyph], length: Int) -> Bool {
  count = cells.size / max(length, 1)
  (every row in @rows { row < count })
    and (every duplicate in @duplicates { @is_duplicate(duplicate, cells, length) })
    and every row in 0..count { @has_row(row) }
}

pub spec fn Order.has_row(self, row: Int) -> Bool {
  any id in 0..@rows.size { @puts(row, id) }
}

pub spec fn Order.is_duplicate(self, duplicate: Duplicate, cells: [Glyph], length: Int) -> Bool {
  duplicate.id < @rows.size
    and @rows[duplicate.id] <= duplicate.row < cells.size / max(length, 1)
    and have_same_letters(cells, length, @rows[duplicate.id], duplicate.row)
}

// `order` isn't proved, so this checks that it has lost no row, and made none up.
pub fn Order.covers(self, cells: [Glyph], length: Size) -> Bool {
  require length > 0
  claim if result { @is_of(cells, length) }

  var is_seen = List.filled(cells.size / length, false)
  for id, row in @rows {
    invariant is_seen.size == cells.size / length
      and every done in 0..id { @rows[done] < is_seen.size }

    if row >= is_seen.size { return false }
    is_seen[row] = true
  }

  for duplicate in @duplicates {
    invariant every each in 0..is_seen.size {
      if is_seen[each] { @has_row(each) }
    }

    first = @rows[duplicate.id]
    if duplicate.row < first or not rows_match(cells, length, first, duplicate.row) { return false }
    is_seen[duplicate.row] = true
  }

  not is_seen.has(false)
}

fn rows_match(cells: [Glyph], length: Size, row: Size, other: Size) -> Bool {
  claim if result { have_same_letters(cells, length, row, other) }

  for at in 0..length {
    if letter_bits(cells[row * length + at]) != letter_bits(cells[other * length + at]) {
      return false
    }
  }

  true
}

inline fn bucket_of(cells: [Glyph], row: Size, length: Size) -> Int {
  second = if length > 1 { letter_bits(cells[row * length + 1]) } else { 0 }
  letter_bits(cells[row * length]) * 32 + second
}

// A row's number fits in `bits` bits.
data Rows { cells: [Glyph], length: Size, bits: Size }

// An entry is a row's number, with this added if it has the same letters as the entry before.
const duplicate_flag = u64(1) << 63

// Sorts entries that agree before the cell `from`. As many letters as will fit go above each row's
// number, so that it's plain numbers that are sorted, and equal words keep their order.
// allow(may-not-terminate): each call starts further along the word.
fn sort_from(from: Size, rows: Rows, edit entries: [u64]) {
  if from >= rows.length {
    for edit entry in entries[1..] { entry |= duplicate_flag }
    return
  }

  taken = min((64 - rows.bits) / 5, 8)
  for edit entry in entries {
    start = Int(entry) * rows.length
    key = sort_key(rows.cells, start + from, start + rows.length) >> (5 * (8 - taken))
    entry |= key << rows.bits
  }

  numbers.sort_u64s(edit entries)
  row_mask = (u64(1) << rows.bits) - 1
  var start = 0, key = entries[0] >> rows.bits
  for k in 0..entries.size {
    if entries[k] >> rows.bits != key {
      if k - start > 1 { sort_from(from + taken, rows, edit entries[start..k]) }
      (start, key) = (k, entries[k] >> rows.bits)
    }

    entries[k] &= row_mask
  }

  if entries.size - start > 1 { sort_from(from + taken, rows, edit entries[start..]) }
}
