// Terms and lemmas for proofs that count words 64 at a time.

// How many of the ids below `end` pass a test.
pub spec fn count_below(end: Int, test: fn(Int) -> Bool) -> Int {
  claim 0 <= result <= max(end, 0)

  if end <= 0 { 0 } else { count_below(end - 1, test) + Int(test(end - 1)) }
}

pub proof fn none_pass(end: Int, test: fn(Int) -> Bool) {
  claim (count_below(end, test) == 0) == every id in 0..end { not test(id) }
}

pub proof fn same_tests(end: Int, test: fn(Int) -> Bool, other: fn(Int) -> Bool) {
  require every id in 0..end { test(id) == other(id) }
  claim count_below(end, test) == count_below(end, other)
}

pub proof fn skip_ids(start: Int, end: Int, test: fn(Int) -> Bool) {
  require 0 <= start <= end, every id in start..end { not test(id) }
  claim count_below(end, test) == count_below(start, test)
}

pub proof fn one_fewer(end: Int, test: fn(Int) -> Bool, other: fn(Int) -> Bool, gone: Int) {
  require every id in 0..end { other(id) == (test(id) and id != gone) }
  claim count_below(end, other) == count_below(end, test) - Int(0 <= gone < end and test(gone))

  if end > 0 { one_fewer(end - 1, test, other, gone) }
}

proof fn count_lanes(start: Int, lanes: u64, n: Int, test: fn(Int) -> Bool) {
  require start >= 0, 0 <= n <= 64
  require every lane in 0..64 { has_bit(lanes, lane) == test(start + lane) }
  claim count_below(start + n, test)
    == count_below(start, test) + range_list(0, n).count(lane => has_bit(lanes, lane))

  if n > 0 { count_lanes(start, lanes, n - 1, test) }
}

proof fn ones_are_bits(lanes: u64) {
  claim lanes.count_ones() == range_list(0, 64).count(lane => has_bit(lanes, lane))
}

pub proof fn count_block(block: Int, lanes: u64, test: fn(Int) -> Bool) {
  require block >= 0
  require every lane in 0..64 { has_bit(lanes, lane) == test(64 * block + lane) }
  claim count_below(64 * block + 64, test) == count_below(64 * block, test) + lanes.count_ones()

  count_lanes(64 * block, lanes, 64, test)
  ones_are_bits(lanes)
}

// Whether the id is one of the first `count`.
pub spec fn is_among(ids: [Size], count: Int, id: Int) -> Bool {
  any k in 0..min(count, ids.size) { ids[k] == id }
}

pub spec fn are_distinct(ids: [Size]) -> Bool {
  every k in 0..ids.size { not is_among(ids, k, ids[k]) }
}

pub proof fn count_distinct(end: Int, ids: [Size], count: Int) {
  require are_distinct(ids), 0 <= count <= ids.size, every id in ids { id < end }
  claim count_below(end, id => is_among(ids, count, id)) == count

  if count > 0 {
    count_distinct(end, ids, count - 1)
    one_fewer(
      end,
      id => is_among(ids, count, id),
      id => is_among(ids, count - 1, id),
      ids[count - 1],
    )
  }
}
