// The lemmas that matcher.stet's proofs use. None of this is run.
part of matcher

proof fn one_letter_more(shelf: Shelf, pattern: [Letter?], at: Int, letter: Letter) {
  require 0 <= at < pattern.size, pattern[at] == letter
  claim every id: Int {
    shelf.fits(id, pattern)
      == (shelf.fits(id, pattern.with_item_at(at, none))
        and letter_of(shelf.columns, id, at) == letter)
  }
}

proof fn filled_cell(shelf: Shelf, pattern: [Letter?], at: Int, letter: Letter) {
  require 0 <= at < pattern.size, pattern[at] == letter
  claim every own in 0..32 {
    if own != letter { count_fitting(shelf, pattern, at, own) == 0 }
  }
}

proof fn tally_of_fitting(
  shelf: Shelf,
  fitting: WordSet,
  pattern: [Letter?],
  at: Int,
  tally: Tally,
) {
  require 0 <= at < shelf.length, fitting.is_all_fitting(shelf, pattern)
  require fitting.is_tallied(tally, shelf.columns[at].blocks, 64 * shelf.block_count)
  claim is_tally(tally, shelf, pattern, at)

  blocks = shelf.columns[at].blocks
  fitting.tally_skips(tally, blocks, 64 * shelf.block_count, shelf.size)
}
