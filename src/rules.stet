// SPEC.md's rules for a candidate, in the terms that the claims use. None of this is run.
//
// A word is named by its id on the shelf for its length.
import ./counting { count_below }
import ./grid { Crossing, Grid, Selection, Slot }
import ./letters { Letter }
import ./lexicon { Lexicon }
import ./shelf { Shelf, letter_of }

pub spec fn shelf_for(listed: Lexicon, slot: Slot) -> Shelf { listed.shelves[slot.pattern.size] }

// Whether this is the id of a listed word that has the slot's length and letters.
pub spec fn fits_slot(listed: Lexicon, slot: Slot, id: Int) -> Bool {
  shelf_for(listed, slot).fits(id, slot.pattern)
}

// The letter that the word would put in one of the slot's cells.
pub spec fn letter_put(listed: Lexicon, slot: Slot, id: Int, at: Int) -> Int {
  letter_of(shelf_for(listed, slot).columns, id, at)
}

pub spec fn is_placed(shelf: Shelf, placed: [List<Letter>], id: Int) -> Bool {
  any word in placed { shelf.is_word(id, word) }
}

// Whether the word fits the slot, and isn't in the grid yet.
pub spec fn is_unused(listed: Lexicon, selection: Selection, id: Int) -> Bool {
  fits_slot(listed, selection.slot, id)
    and not is_placed(shelf_for(listed, selection.slot), selection.placed, id)
}

// Whether the word fits the crossing, and has this letter in the shared cell.
pub spec fn completes(listed: Lexicon, crossing: Crossing, letter: Int, id: Int) -> Bool {
  fits_slot(listed, crossing.slot, id)
    and letter_put(listed, crossing.slot, id, crossing.own_at) == letter
}

// Whether this letter, in the shared cell, leaves the crossing a listed word.
pub spec fn can_take(listed: Lexicon, crossing: Crossing, letter: Int) -> Bool {
  any id in 0..shelf_for(listed, crossing.slot).size { completes(listed, crossing, letter, id) }
}

// How many words it leaves, apart from those that are already in the grid.
pub spec fn choices_left(
  listed: Lexicon,
  placed: [List<Letter>],
  crossing: Crossing,
  letter: Int,
) -> Int {
  shelf = shelf_for(listed, crossing.slot)
  count_below(
    shelf.size,
    id => completes(listed, crossing, letter, id) and not is_placed(shelf, placed, id),
  )
}

// Whether the word, put in the slot, would leave the crossing with no listed word.
pub spec fn leaves_no_word(listed: Lexicon, slot: Slot, crossing: Crossing, id: Int) -> Bool {
  not can_take(listed, crossing, letter_put(listed, slot, id, crossing.at))
}

pub spec fn is_valid(listed: Lexicon, selection: Selection, id: Int) -> Bool {
  is_unused(listed, selection, id) and every crossing in selection.crossings {
    not leaves_no_word(listed, selection.slot, crossing, id)
  }
}

pub spec fn valid_count(listed: Lexicon, selection: Selection) -> Int {
  count_below(shelf_for(listed, selection.slot).size, id => is_valid(listed, selection, id))
}

// Whether this crossing alone rules out every unused word.
pub spec fn blocks_alone(listed: Lexicon, selection: Selection, crossing: Crossing) -> Bool {
  every id: Int {
    if is_unused(listed, selection, id) { leaves_no_word(listed, selection.slot, crossing, id) }
  }
}

// Whether the word fills a whole slot anywhere in the grid.
pub spec fn is_in_grid(puzzle: Grid, shelf: Shelf, id: Int) -> Bool {
  any word: List<Letter> { puzzle.has_word(word) and shelf.is_word(id, word) }
}

// A selection has only some of the grid's words, but that loses nothing. These are SPEC.md's rules
// in terms of the whole grid.
pub proof fn selection_is_enough(listed: Lexicon, puzzle: Grid, selection: Selection, id: Int) {
  require puzzle.has_selection(selection)

  spec slot = selection.slot
  claim is_unused(listed, selection, id)
    == (fits_slot(listed, slot, id) and not is_in_grid(puzzle, shelf_for(listed, slot), id))
  claim is_valid(listed, selection, id)
    == (is_unused(listed, selection, id) and every crossing: Crossing {
      if puzzle.has_unfinished_crossing(slot, crossing) {
        not leaves_no_word(listed, slot, crossing, id)
      }
    })

  // The same goes for the words that a score leaves out of a crossing's choices.
  claim every crossing in selection.crossings {
    shelf = shelf_for(listed, crossing.slot)
    if fits_slot(listed, crossing.slot, id) {
      is_placed(shelf, selection.placed, id) == is_in_grid(puzzle, shelf, id)
    }
  } by {
    placed_is_enough(listed, puzzle, selection, crossing.slot, id)
  }
}

proof fn placed_is_enough(
  listed: Lexicon,
  puzzle: Grid,
  selection: Selection,
  slot: Slot,
  id: Int,
) {
  require puzzle.has_selection(selection)
  require slot == selection.slot or any crossing in selection.crossings { crossing.slot == slot }

  spec shelf = shelf_for(listed, slot)
  claim if fits_slot(listed, slot, id) {
    is_placed(shelf, selection.placed, id) == is_in_grid(puzzle, shelf, id)
  }

  prove every word: List<Letter> {
    if fits_slot(listed, slot, id) and shelf.is_word(id, word) { letters.fits(word, slot.pattern) }
  }
}
