import random

test "the order is that of a stable sort by letters, and marks each repeat" {
  length = each(1, 3, 8, 9, 17, 40)
  var rng = random.new(length)

  // The words differ in few cells, so that many have long beginnings in common.
  words = List.filled_by(each(0, 1, 300), _ => {
    var word = List.filled_by(length, _ => u8(25 + 32 * rng.below(8)))
    for _ in 0..2 { word[rng.below(length)] = u8(rng.below(2)) }
    word
  })

  plain = words.map(word => word.map(glyph => glyph & 31))
  rows = List.filled_by(words.size, row => row).sorted_by(row => plain[row][..])
  expected = List.filled_by(rows.size, k => {
    u64(rows[k]) | if k > 0 and plain[rows[k]] == plain[rows[k - 1]] { repeat_flag } else { 0 }
  })

  expect order(words.flatten(), length) == Order { entries: expected, distinct: Set.of(plain).size }
}
