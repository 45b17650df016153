// SPEC.md's rules for a candidate, in the terms that the claims use. None of this is run.
import ./grid { Crossing, Selection }
import ../letters { Letter, fits }
import ./lexicon { Lexicon, Shelf }

// Whether some listed word fits the crossing, and has this letter in the shared cell.
pub spec fn can_take(listed: Lexicon, crossing: Crossing, letter: Int) -> Bool {
  words = listed.shelves[crossing.slot.pattern.size].words
  any id in 0..words.size {
    fits(words.key_at(id), crossing.slot.pattern) and words.key_at(id)[crossing.own_at] == letter
  }
}

// Whether this is the id of a listed word that has the slot's length and letters.
pub spec fn fits_slot(listed: Lexicon, selection: Selection, id: Int) -> Bool {
  words = listed.shelves[selection.slot.pattern.size].words
  0 <= id < words.size and fits(words.key_at(id), selection.slot.pattern)
}

// Whether it also isn't in the grid yet.
pub spec fn is_unused(listed: Lexicon, selection: Selection, id: Int) -> Bool {
  words = listed.shelves[selection.slot.pattern.size].words
  fits_slot(listed, selection, id) and not selection.placed.has(words.key_at(id))
}

// Whether the word with this id would leave the crossing with no listed word.
pub spec fn leaves_no_word(listed: Lexicon, shelf: Shelf, crossing: Crossing, id: Int) -> Bool {
  0 <= id < shelf.words.size
    and crossing.at < shelf.length
    and not can_take(listed, crossing, shelf.words.key_at(id)[crossing.at])
}

pub spec fn is_valid(listed: Lexicon, selection: Selection, id: Int) -> Bool {
  shelf = listed.shelves[selection.slot.pattern.size]
  is_unused(listed, selection, id)
    and every crossing in selection.crossings { not leaves_no_word(listed, shelf, crossing, id) }
}
