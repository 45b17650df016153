// Finds the words that may go in a slot, or else the reason that none may.
import ./grid { Crossing, Selection }
import ./letters { Letter, LetterSet }
import ./lexicon { Lexicon }
import ./matcher { Matcher }
import ./rules { can_take, fits_slot, is_dead_end, is_unused, is_valid }
import ./column { Tally }
import ./shelf { Shelf }
import ./word_set { WordSet }

pub type Finding =
  // The words are on the slot's shelf, and there's at least one. Each crossing has a room.
  | valid(words: WordSet, rooms: List<Room>)
  | no_word_fits
  | already_in_grid
  | blocked(by: List<Room>)

// What a crossing can still take.
pub data Room {
  crossing: Crossing,
  // The letters that, in the shared cell, leave the crossing a listed word.
  accepts: LetterSet,
  // How many listed words each letter leaves it, apart from those that are already in the grid.
  choices: Tally,
}

pub fn find(listed: Lexicon, selection: Selection, edit matcher: Matcher) -> Finding {
  proved require identical(matcher.listed, listed)
  claim identical(matcher.listed, listed)

  // The words are all the valid candidates, so their number is the exact count.
  tested claim if result is :valid(words, _) {
    not words.is_empty()
      and every id in -64..listed.shelves[selection.slot.pattern.size].size + 64 {
        words.has(id) == is_valid(listed, selection, id)
      }
  }

  // Nobody is told to give up on a slot that has a valid candidate.
  tested claim if result is not :valid(_, _) {
    every id in 0..listed.shelves[selection.slot.pattern.size].size {
      not is_valid(listed, selection, id)
    }
  }

  tested claim if result is :no_word_fits {
    every id in 0..listed.shelves[selection.slot.pattern.size].size {
      not fits_slot(listed, selection, id)
    }
  }

  tested claim if result is :already_in_grid {
    every id in 0..listed.shelves[selection.slot.pattern.size].size {
      not is_unused(listed, selection, id)
    }
  }

  // The crossings that are blamed are the slot's, and between them they rule out every unused word.
  tested claim if result is :blocked(by) {
    by.size > 0 and every each in by { selection.crossings.has(each.crossing) }
  }

  tested claim if result is :blocked(by) {
    every id in 0..listed.shelves[selection.slot.pattern.size].size {
      if is_unused(listed, selection, id) {
        any each in by {
          is_dead_end(listed, listed.shelves[selection.slot.pattern.size], each.crossing, id)
        }
      }
    }
  }

  shelf = listed.shelf(selection.slot.pattern.size)
  var unused = matcher.matching(shelf, selection.slot.pattern)
  if unused.is_empty() { return :no_word_fits }

  for id in placed_ids(shelf, selection, selection.slot.pattern) { unused.remove(id) }
  if unused.is_empty() { return :already_in_grid }

  var rooms = List<Room>()
  for crossing in selection.crossings {
    room = room_in(listed, selection, crossing, edit matcher)
    if not unused.has_letter_in(shelf.column(crossing.at), room.accepts) { return :blocked([room]) }
    rooms.push(room)
  }

  valid = survivors(shelf, copy unused, rooms)
  if valid.is_empty() { :blocked(blockers(shelf, unused, rooms)) } else { :valid(valid, rooms) }
}

// Returns the ids of the listed words that fit a pattern and are already in the grid, each once.
fn placed_ids(shelf: Shelf, selection: Selection, pattern: [Letter?]) -> List<Size> {
  var ids = List<Size>()
  for word in selection.placed {
    if letters.is_match(word, pattern) and shelf.find(word) is some(id) { ids.push_unique(id) }
  }

  ids
}

fn room_in(
  listed: Lexicon,
  selection: Selection,
  crossing: Crossing,
  edit matcher: Matcher,
) -> Room {
  proved require identical(matcher.listed, listed)
  claim identical(matcher.listed, listed)
  claim result.crossing == crossing
  tested claim every letter in 0..letters.alphabet_size {
    result.accepts.has(letter) == can_take(listed, crossing, letter)
  }

  Crossing { slot, own_at, .. } = crossing
  shelf = listed.shelf(slot.pattern.size)
  var choices = matcher.tally(shelf, slot.pattern, own_at)
  accepts = LetterSet.of_tally(choices)
  for id in placed_ids(shelf, selection, slot.pattern) { choices[shelf.letter(id, own_at)] -= 1 }
  Room { crossing, accepts, choices }
}

// Keeps the words that every one of these crossings accepts.
fn survivors(shelf: Shelf, take words: WordSet, rooms: [Room]) -> WordSet {
  // The first columns go first, because they're sorted, and so drop whole blocks. Then the tightest
  // crossing leaves the least to read for the others.
  var order = List<(Int, Size)>()
  for k, room in rooms {
    at = room.crossing.at
    passing = room.accepts.total_in(shelf.tally(at))
    if passing < shelf.size {
      order.push((if at < 3 { 0 } else { passing }, k))
    }
  }

  order.sort()
  for (_, k) in order {
    words.keep_letters(shelf, rooms[k].crossing.at, rooms[k].accepts)
  }

  words
}

// These crossings together rule out all the words. Returns some that do, of which each is needed.
fn blockers(shelf: Shelf, take words: WordSet, take rooms: List<Room>) -> List<Room> {
  var needed = List<Room>()
  for k, room in rooms {
    if not survivors(shelf, copy words, rooms[k + 1..]).is_empty() {
      words = survivors(shelf, words, rooms[k..k + 1])
      needed.push(room)
    }
  }

  needed
}
