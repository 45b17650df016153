// The lemmas that outlook.stet's proofs use. None of this is run.
part of outlook

proof fn sizes_are_counts(stocks: [Stock], listed: Lexicon, puzzle: Grid) {
  require are_survivors(stocks, listed, puzzle)
  claim every stock in stocks {
    stock.words.size() == surviving_count(listed, puzzle, stock.slot)
  } by {
    stock.words.size_is_count(
      shelf_for(listed, stock.slot).size,
      id => survives(listed, puzzle, stock.slot, id),
    )
  }
}

spec fn is_tally_of(room: Room, listed: Lexicon) -> Bool {
  shelf = shelf_for(listed, room.crossing.slot)
  room.survivors is some(words)
    and words.is_tallied(
      room.choices,
      shelf.columns[room.crossing.own_at].blocks,
      64 * shelf.block_count,
    )
}

proof fn tally_is_of_survivors(room: Room, stocks: [Stock], listed: Lexicon, puzzle: Grid) {
  require are_survivors(stocks, listed, puzzle), is_tally_of(room, listed)
  require any stock in stocks {
    stock.slot == room.crossing.slot and room.survivors == stock.words
  }

  claim counts_survivors(room, listed, puzzle)

  shelf = shelf_for(listed, room.crossing.slot)
  if room.survivors is some(words) {
    words.tally_skips(
      room.choices,
      shelf.columns[room.crossing.own_at].blocks,
      64 * shelf.block_count,
      shelf.size,
    )
  }
}
