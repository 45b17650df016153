// SPEC.md's rules for a candidate, in the terms that the claims use. Only tests run this.
import ./grid { Crossing, Selection }
import ./letters { Letter, fits }
import ./lexicon { Lexicon }
import ./shelf { Shelf }

// Whether some listed word fits the crossing, and has this letter in the shared cell.
pub spec fn can_take(listed: Lexicon, crossing: Crossing, letter: Int) -> Bool {
  shelf = listed.shelves[crossing.slot.pattern.size]
  any id in 0..shelf.size {
    fits(shelf.word(id), crossing.slot.pattern) and shelf.word(id)[crossing.own_at] == letter
  }
}

// Whether this is the id of a listed word that has the slot's length and letters.
pub spec fn fits_slot(listed: Lexicon, selection: Selection, id: Int) -> Bool {
  shelf = listed.shelves[selection.slot.pattern.size]
  0 <= id < shelf.size and fits(shelf.word(id), selection.slot.pattern)
}

// Whether it also isn't in the grid yet.
pub spec fn is_unused(listed: Lexicon, selection: Selection, id: Int) -> Bool {
  shelf = listed.shelves[selection.slot.pattern.size]
  fits_slot(listed, selection, id) and not selection.placed.has(shelf.word(id))
}

// Whether the word with this id would leave the crossing with no listed word.
pub spec fn is_dead_end(listed: Lexicon, shelf: Shelf, crossing: Crossing, id: Int) -> Bool {
  0 <= id < shelf.size
    and crossing.at < shelf.length
    and not can_take(listed, crossing, shelf.word(id)[crossing.at])
}

pub spec fn is_valid(listed: Lexicon, selection: Selection, id: Int) -> Bool {
  shelf = listed.shelves[selection.slot.pattern.size]
  is_unused(listed, selection, id)
    and every crossing in selection.crossings { not is_dead_end(listed, shelf, crossing, id) }
}
