import random

test "the order is that of a stable sort by letters, and sets each duplicate aside" {
  length = each(1, 3, 8, 9, 17, 40)
  var rng = random.new(length)

  // The words differ in few cells, so that many have long beginnings in common.
  words = List.filled_by(each(0, 1, 300), _ => {
    var word = List.filled_by(length, _ => u8(25 + 32 * rng.below(8)))
    for _ in 0..2 { word[rng.below(length)] = u8(rng.below(2)) }
    word
  })

  plain = words.map(word => word.map(glyph => glyph & 31))
  rows = List.filled_by(words.size, row => row).sorted_by(row => plain[row][..])
  var expected = Order { rows: [] }
  for k, row in rows {
    if k > 0 and plain[row] == plain[rows[k - 1]] {
      expected.duplicates.push(Duplicate { id: u32(expected.rows.size - 1), row: u32(row) })
    } else {
      expected.rows.push(u32(row))
    }
  }

  expect order(words.flatten(), length) == expected
}

test "the check of an order finds a row that's lost, made up or taken for another word" {
  cells: List<Glyph> = [1, 1, 0, 0, 1, 1]
  duplicates = [Duplicate { id: 1, row: 2 }]
  expect Order { rows: [1, 0], duplicates }.covers(cells, 2)
  expect not Order { rows: [1, 0] }.covers(cells, 2)
  expect not Order { rows: [1, 0, 3], duplicates }.covers(cells, 2)
  expect not Order { rows: [0, 1], duplicates }.covers(cells, 2)
  expect not Order { rows: [1, 2], duplicates: [Duplicate { id: 1, row: 0 }] }.covers(cells, 2)
}
