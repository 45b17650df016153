// Finds the words that may go in a slot.
import ./grid { Slot }
import ./letters { Letter }
import ./lexicon { Entry, Lexicon }

pub data Suggestion { word: List<Letter>, entry: Entry }

// `count` is the number of valid candidates, of which `best` may hold only some.
pub data Answer { count: Size, best: List<Suggestion> }

pub fn suggest(listed: Lexicon, slot: Slot, limit: Size) -> Answer {
  shelf = listed.shelf(slot.pattern.size)
  valid = shelf.matching(slot.pattern).list()
  best = valid.first_items(limit).map(id => {
    Suggestion { word: shelf.words.key_at(id), entry: shelf.words.value_at(id) }
  })

  Answer { count: valid.size, best }
}
