// When a suggestion puts a word in the grid again, in the terms that the claims use. None of this
// is run.
import ./grid { Crossing, Direction, Grid, Position, Selection, Slot, block, empty }
import ./letters { Letter }
import ./rules { is_in_grid }
import ./shelf { Shelf, letter_of }

part proofs/repeat_terms

// Whether the word would fill the crossing's last empty cell, and leave it with these letters.
pub spec fn finishes_as(shelf: Shelf, id: Int, crossing: Crossing, made: [Letter]) -> Bool {
  made.size == crossing.slot.pattern.size and every at, cell in crossing.slot.pattern {
    if at == crossing.own_at {
      cell is none and made[at] == letter_of(shelf.columns, id, crossing.at)
    } else {
      cell == made[at]
    }
  }
}

// Whether those letters are a word in the grid, the word itself, or what it makes of another
// crossing.
pub spec fn repeats_at(
  shelf: Shelf,
  selection: Selection,
  id: Int,
  crossing: Crossing,
  made: List<Letter>,
) -> Bool {
  finishes_as(shelf, id, crossing, made)
    and (selection.placed.has(made) or shelf.is_word(id, made) or any other in selection.crossings {
      other.at != crossing.at and finishes_as(shelf, id, other, made)
    })
}

pub spec fn is_repeat(shelf: Shelf, selection: Selection, id: Int) -> Bool {
  any crossing in selection.crossings {
    any made: List<Letter> { repeats_at(shelf, selection, id, crossing, made) }
  }
}

// Whether `after` is the grid with the word written in the slot.
pub spec fn is_written(after: Grid, before: Grid, slot: Slot, shelf: Shelf, id: Int) -> Bool {
  every row: Int {
    every column: Int {
      at = row - slot.start.row + column - slot.start.column
      after.cell_at(row, column)
        == if slot.is_at(at, row, column) {
          letter_of(shelf.columns, id, at)
        } else {
          before.cell_at(row, column)
        }
    }
  }
}

pub spec data Place { start: Position, direction: Direction }

spec fn is_at(puzzle: Grid, word: [Letter], place: Place) -> Bool {
  puzzle.has_word_at(word, place.start, place.direction)
}

// Whether the word fills two slots, one of which it didn't fill before.
spec fn is_again(after: Grid, before: Grid, word: [Letter], new: Place, other: Place) -> Bool {
  new != other
    and is_at(after, word, new)
    and is_at(after, word, other)
    and not is_at(before, word, new)
}

pub spec fn has_word_again(after: Grid, before: Grid) -> Bool {
  any word: List<Letter> {
    any new: Place {
      any other: Place { is_again(after, before, word, new, other) }
    }
  }
}

// Of the words that may be suggested, the repeats are just those that would put a word in the grid
// again, wherever that is.
pub proof fn repeat_is_word_again(
  after: Grid,
  before: Grid,
  selection: Selection,
  shelf: Shelf,
  id: Int,
) {
  require before.has_selection(selection), is_written(after, before, selection.slot, shelf, id)
  require shelf.fits(id, selection.slot.pattern), not is_in_grid(before, shelf, id)
  claim is_repeat(shelf, selection, id) == has_word_again(after, before)

  move = Move { before, after, selection, shelf, id }
  prove every crossing in selection.crossings {
    every made: List<Letter> {
      if repeats_at(shelf, selection, id, crossing, made) { has_word_again(after, before) }
    }
  } by {
    move.repeat_does_harm(crossing, made)
  }

  prove every word: List<Letter> {
    every new: Place {
      every other: Place {
        if is_again(after, before, word, new, other) { is_repeat(shelf, selection, id) }
      }
    }
  } by {
    move.harm_is_repeat(word, new, other)
  }
}
