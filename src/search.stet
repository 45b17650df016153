// Finds the words that may go in a slot.
import bitset { BitSet }
import ./grid { Crossing, Selection }
import ./letters { alphabet_size }
import ./lexicon { Lexicon, Shelf }
import ./rank { Suggestion }

// `count` is the number of valid candidates, of which `best` may hold only some.
pub data Answer { count: Size, best: List<Suggestion> }

pub fn suggest(listed: Lexicon, selection: Selection, limit: Size) -> Answer {
  shelf = listed.shelf(selection.slot.pattern.size)
  var unused = shelf.matching(selection.slot.pattern)
  unused.remove_all(shelf.ids_of(selection.placed))
  for crossing in selection.crossings { unused.remove_all(ruled_out_by(listed, shelf, crossing)) }
  valid = unused.list()
  Answer { count: valid.size, best: rank.best(listed, selection, valid, limit) }
}

// Returns the ids of the words on the selected slot's shelf that would leave this crossing with no
// listed word.
fn ruled_out_by(listed: Lexicon, shelf: Shelf, crossing: Crossing) -> BitSet {
  crossing_shelf = listed.shelf(crossing.slot.pattern.size)
  fitting = crossing_shelf.matching(crossing.slot.pattern)
  var ids = BitSet.new()
  for number in 0..alphabet_size {
    letter = u8(number)
    if not fitting.has_any(crossing_shelf.with_letter(crossing.own_at, letter)) {
      ids.add_all(shelf.with_letter(crossing.at, letter))
    }
  }

  ids
}
