// The lemmas that price_list.stet's proofs use. None of this is run.
part of price_list

proof fn one_room_more(shelf: Shelf, rooms: [Room], id: Int, k: Int, level: Int, more: Int) {
  require 0 <= k < rooms.size, is_under(freedom_of(shelf, rooms, id, k), level)

  spec choices = rooms[k].choices[letter_of(shelf.columns, id, rooms[k].crossing.at)]

  require is_under(choices, more)

  claim is_under(freedom_of(shelf, rooms, id, k + 1), level + more)

  left = left_by(shelf, rooms[k], id)
  levels.stays_under(choices, more, left, more)
  levels.levels_add(freedom_of(shelf, rooms, id, k), level, left, more)
}

// Whether all the priced words are from these parts, and none has been charged too much.
spec fn has_only(
  priced: [Priced],
  parts: [Part],
  shelf: Shelf,
  first: [Prices],
  last: [Prices],
) -> Bool {
  every each in priced {
    every id: Int {
      if each.part.has(id) {
        is_in(parts, id)
          and each.cost_of(id) <= cost_in(first, shelf, id) + cost_in(last, shelf, id)
      }
    }
  }
}

// Whether the word is still there, has been charged at most `spent`, and can afford `needed`.
spec fn is_kept(priced: [Priced], id: Int, spent: Int, needed: Int) -> Bool {
  any each in priced {
    each.part.has(id) and each.cost_of(id) <= spent and min(needed, 255) <= each.allowance
  }
}

proof fn one_column_more(columns: [Prices], k: Int, shelf: Shelf) {
  require 0 <= k < columns.size
  claim every id: Int {
    cost_in(columns[..k + 1], shelf, id)
        == cost_in(columns[..k], shelf, id) + columns[k].of(shelf, id)
      and cost_in(columns[..k + 1], shelf, id) <= cost_in(columns, shelf, id)
  }
}
