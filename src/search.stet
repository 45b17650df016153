// Finds the words that may go in a slot.
import ./grid { Slot }
import ./letters { Letter }
import ./lexicon { Entry, Lexicon }

pub data Suggestion { word: List<Letter>, entry: Entry }

// `count` is the number of valid candidates, of which `best` may hold only some.
pub data Answer { count: Size, best: List<Suggestion> }

pub fn suggest(listed: Lexicon, slot: Slot, placed: [List<Letter>], limit: Size) -> Answer {
  shelf = listed.shelf(slot.pattern.size)
  var unused = shelf.matching(slot.pattern)
  unused.remove_all(shelf.ids_of(placed))
  valid = unused.list()
  best = valid.first_items(limit).map(id => {
    Suggestion { word: shelf.words.key_at(id), entry: shelf.words.value_at(id) }
  })

  Answer { count: valid.size, best }
}
