// Finds whether a suggestion would put a word in the grid again, by finishing a crossing.
import ./grid { Crossing, Selection }
import ./letters { Letter }
import ./repeat_terms { finishes_as, is_repeat }
import ./shelf { Shelf }

pub fn would_repeat(shelf: Shelf, selection: Selection, id: Size) -> Bool {
  proved require id < shelf.size
  claim result == is_repeat(shelf, selection, id)

  // Two crossings that are finished alike are found from the earlier one.
  for crossing in selection.crossings {
    if not lacks_only_shared_cell(crossing) { continue }
    letter = Letter(shelf.letter(id, crossing.at))
    made = crossing.slot.pattern.map(cell => cell else letter)
    if selection.placed.has(made)
        or is_word(shelf, id, made)
        or selection.crossings.any(
          other => other.at > crossing.at and finishes(shelf, id, other, made)
        ) {
      return true
    }
  }

  false
}

inline fn lacks_only_shared_cell(crossing: Crossing) -> Bool {
  for at, cell in crossing.slot.pattern {
    if (cell is none) != (at == crossing.own_at) { return false }
  }

  true
}

fn is_word(shelf: Shelf, id: Size, word: [Letter]) -> Bool {
  proved require id < shelf.size
  claim result == shelf.is_word(id, word)

  if word.size != shelf.length { return false }
  for at, letter in word {
    if letter != shelf.letter(id, at) { return false }
  }

  true
}

fn finishes(shelf: Shelf, id: Size, crossing: Crossing, word: [Letter]) -> Bool {
  proved require id < shelf.size
  claim result == finishes_as(shelf, id, crossing, word)

  letters.is_match(word, crossing.slot.pattern)
    and word[crossing.own_at] == shelf.letter(id, crossing.at)
    and lacks_only_shared_cell(crossing)
}
