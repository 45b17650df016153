// Finds the words that may go in a slot, or else the reason that none may.
import ./counting { are_distinct, count_below, is_among, none_pass, one_fewer, same_tests }
import ./grid { Crossing, Selection }
import ./letters { Letter, LetterSet }
import ./lexicon { Lexicon }
import ./matcher { Matcher }
import ./rules {
  blocks_alone, can_take, choices_left, completes, fits_slot, leaves_no_word, is_placed, is_unused,
  is_valid, shelf_for, valid_count,
}
import ./column { Tally }
import ./shelf { Shelf, letter_of }
import ./word_set { WordSet }

pub type Finding =
  // The words are on the slot's shelf, and there's at least one. Each crossing has a room.
  | valid(words: WordSet, rooms: List<Room>)
  | no_word_fits
  | already_in_grid
  | blocked(by: List<Room>)

// What a crossing can still take.
pub data Room {
  crossing: Crossing,
  // The letters that, in the shared cell, leave the crossing a listed word.
  accepts: LetterSet,
  // How many listed words each letter leaves it, apart from those that are already in the grid.
  choices: Tally,
  // When the whole grid is looked at, these are the crossing's only words, and just they are
  // counted.
  survivors: WordSet? = none,
}

pub spec fn Finding.is_right(self, listed: Lexicon, selection: Selection) -> Bool {
  match self {
    // The words are all the valid candidates, so their number is the exact count.
    :valid(words, rooms) => (every id: Int { words.has(id) == is_valid(listed, selection, id) })
      and 0 < words.size() == valid_count(listed, selection)
      and are_rooms(rooms, listed, selection, selection.crossings.size)
    :no_word_fits => every id: Int { not fits_slot(listed, selection.slot, id) }
    :already_in_grid => (any id: Int { fits_slot(listed, selection.slot, id) })
      and every id: Int { not is_unused(listed, selection, id) }
    :blocked(by) => (any id: Int { is_unused(listed, selection, id) })
      and (every room in by {
        selection.crossings.has(room.crossing) and room.is_right(listed, selection)
      })
      and are_to_blame(by, listed, selection)
  }
}

pub spec fn Room.is_right(self, listed: Lexicon, selection: Selection) -> Bool {
  @survivors is none and every letter in 0..32 {
    @accepts.has(letter) == can_take(listed, @crossing, letter)
      and @choices[letter] == choices_left(listed, selection.placed, @crossing, letter)
  }
}

// Whether these are the rooms of the selection's first crossings.
pub spec fn are_rooms(rooms: [Room], listed: Lexicon, selection: Selection, count: Int) -> Bool {
  rooms.size == count <= selection.crossings.size and every k, room in rooms {
    room.crossing == selection.crossings[k] and room.is_right(listed, selection)
  }
}

pub spec fn are_to_blame(by: [Room], listed: Lexicon, selection: Selection) -> Bool {
  slot = selection.slot

  // Between them they rule out every unused word, and without any one of them they wouldn't.
  (every id: Int {
    if is_unused(listed, selection, id) {
      any room in by { leaves_no_word(listed, slot, room.crossing, id) }
    }
  })
    and (every spared in 0..by.size {
      any id: Int {
        is_unused(listed, selection, id) and every k, room in by {
          k == spared or not leaves_no_word(listed, slot, room.crossing, id)
        }
      }
    })
    // If a crossing blocks everything by itself, just the first such one is named.
    and every k, crossing in selection.crossings {
      if blocks_alone(listed, selection, crossing) {
        by.size == 1 and any first in 0..k + 1 { by[0].crossing == selection.crossings[first] }
      }
    }
}

pub fn find(listed: Lexicon, selection: Selection, edit matcher: Matcher) -> Finding {
  proved require identical(matcher.listed, listed)
  claim identical(matcher.listed, listed)
  claim result.is_right(listed, selection)

  shelf = listed.shelf(selection.slot.pattern.size)
  fitting = matcher.matching(shelf, selection.slot.pattern)
  if fitting.is_empty() { return :no_word_fits }

  unused = without(fitting, placed_ids(shelf, selection, selection.slot.pattern))
  prove every id: Int { unused.has(id) == is_unused(listed, selection, id) }
  if unused.is_empty() { return :already_in_grid }

  var rooms = List<Room>()
  for k, crossing in selection.crossings {
    invariant identical(matcher.listed, listed) and are_rooms(rooms, listed, selection, k)
    invariant every done in 0..k {
      not blocks_alone(listed, selection, selection.crossings[done])
    }

    room = room_in(listed, selection, crossing, edit matcher)
    prove every id: Int {
      room.passes(shelf, id) == not leaves_no_word(listed, selection.slot, crossing, id)
    }

    if not unused.has_letter_in(shelf.column(crossing.at), room.accepts) {
      prove blocks_alone(listed, selection, crossing)
      prove are_to_blame([room], listed, selection)
      return :blocked([room])
    }

    prove any id: Int { unused.has(id) and room.passes(shelf, id) }
    rooms.push(room)
  }

  prove every room in rooms {
    every id: Int {
      room.passes(shelf, id) == not leaves_no_word(listed, selection.slot, room.crossing, id)
    }
  }

  valid = keep_accepted(shelf, copy unused, rooms)
  prove every id: Int { valid.has(id) == is_valid(listed, selection, id) }
  if valid.is_empty() {
    by = blockers(shelf, unused, rooms)
    prove every room in by {
      selection.crossings.has(room.crossing) and room.is_right(listed, selection)
    }

    prove every room in by {
      every id: Int {
        room.passes(shelf, id) == not leaves_no_word(listed, selection.slot, room.crossing, id)
      }
    }

    prove are_to_blame(by, listed, selection)
    return :blocked(by)
  }

  proof valid.size_is_count(shelf.size, id => is_valid(listed, selection, id))
  proof none_pass(shelf.size, id => is_valid(listed, selection, id))
  :valid(valid, rooms)
}

// Returns the words that fit the slot and aren't in the grid yet.
pub fn unused_words(listed: Lexicon, selection: Selection, edit matcher: Matcher) -> WordSet {
  proved require identical(matcher.listed, listed)
  claim identical(matcher.listed, listed)
  claim every id: Int { result.has(id) == is_unused(listed, selection, id) }

  pattern = selection.slot.pattern
  shelf = listed.shelf(pattern.size)
  without(matcher.matching(shelf, pattern), placed_ids(shelf, selection, pattern))
}

fn without(take words: WordSet, ids: [Size]) -> WordSet {
  proved require are_distinct(ids) and every id in ids { words.has(id) }
  claim every id: Int {
    result.has(id) == (words.has(id) and not is_among(ids, ids.size, id))
  }

  for gone in ids { words.remove(gone) }

  words
}

// Returns the ids of the listed words that fit a pattern and are already in the grid, each once.
fn placed_ids(shelf: Shelf, selection: Selection, pattern: [Letter?]) -> List<Size> {
  proved require pattern.size == shelf.length
  claim are_distinct(result)
  claim every id: Int {
    is_among(result, result.size, id)
      == (shelf.fits(id, pattern) and is_placed(shelf, selection.placed, id))
  }

  var ids = List<Size>()
  for word in selection.placed {
    if letters.is_match(word, pattern) and shelf.find(word) is some(id) { ids.push_unique(id) }
  }

  ids
}

fn room_in(
  listed: Lexicon,
  selection: Selection,
  crossing: Crossing,
  edit matcher: Matcher,
) -> Room {
  proved require identical(matcher.listed, listed)
  claim identical(matcher.listed, listed)
  claim result.crossing == crossing and result.is_right(listed, selection)

  Crossing { slot, own_at, .. } = crossing
  shelf = listed.shelf(slot.pattern.size)
  var choices = matcher.tally(shelf, slot.pattern, own_at)
  accepts = LetterSet.of_tally(choices)
  ids = placed_ids(shelf, selection, slot.pattern)
  prove every letter in 0..32 {
    choices[letter] == count_apart_from(listed, crossing, letter, ids, 0)
  } by {
    same_tests(
      shelf.size,
      id => shelf.fits(id, slot.pattern) and letter_of(shelf.columns, id, own_at) == letter,
      id => completes(listed, crossing, letter, id) and not is_among(ids, 0, id),
    )
  }

  prove every letter in 0..32 { accepts.has(letter) == can_take(listed, crossing, letter) } by {
    none_pass(
      shelf.size,
      id => completes(listed, crossing, letter, id) and not is_among(ids, 0, id),
    )
  }

  for k, gone in ids {
    invariant every letter in 0..32 {
      choices[letter] == count_apart_from(listed, crossing, letter, ids, k)
    }

    prove is_among(ids, ids.size, gone)
    choices[shelf.letter(gone, own_at)] -= 1
    prove every letter in 0..32 {
      choices[letter] == count_apart_from(listed, crossing, letter, ids, k + 1)
    } by {
      one_fewer(
        shelf.size,
        id => completes(listed, crossing, letter, id) and not is_among(ids, k, id),
        id => completes(listed, crossing, letter, id) and not is_among(ids, k + 1, id),
        gone,
      )
    }
  }

  prove every letter in 0..32 {
    choices[letter] == choices_left(listed, selection.placed, crossing, letter)
  } by {
    same_tests(
      shelf.size,
      id => completes(listed, crossing, letter, id) and not is_among(ids, ids.size, id),
      id => completes(listed, crossing, letter, id) and not is_placed(shelf, selection.placed, id),
    )
  }

  Room { crossing, accepts, choices }
}

// How many words a letter leaves the crossing, apart from the first `count` of these.
spec fn count_apart_from(
  listed: Lexicon,
  crossing: Crossing,
  letter: Int,
  ids: [Size],
  count: Int,
) -> Int {
  count_below(
    shelf_for(listed, crossing.slot).size,
    id => completes(listed, crossing, letter, id) and not is_among(ids, count, id),
  )
}

// Whether the crossing accepts the letter that this word would give it.
spec fn Room.passes(self, shelf: Shelf, id: Int) -> Bool {
  @accepts.has(letter_of(shelf.columns, id, @crossing.at))
}

spec fn passes_all(rooms: [Room], shelf: Shelf, id: Int) -> Bool {
  every room in rooms { room.passes(shelf, id) }
}

// Keeps the words that every one of these crossings accepts.
fn keep_accepted(shelf: Shelf, take words: WordSet, rooms: [Room]) -> WordSet {
  proved require words.is_on(shelf)
  claim every id: Int {
    result.has(id) == (words.has(id) and passes_all(rooms, shelf, id))
  }

  // The first columns go first, because they're sorted, and so drop whole blocks. Then the tightest
  // crossing leaves the least to read for the others.
  var order = List<(Int, Size)>()
  for k, room in rooms {
    invariant every each in order { each.1 < k }
    invariant every done in 0..k {
      (any each in order { each.1 == done })
        or every id in 0..shelf.size { rooms[done].passes(shelf, id) }
    }

    at = room.crossing.at
    tally = shelf.tally(at)
    prove every id in 0..shelf.size { tally[letter_of(shelf.columns, id, at)] != 0 } by {
      none_pass(
        shelf.size,
        other => letter_of(shelf.columns, other, at) == letter_of(shelf.columns, id, at),
      )
    }

    if not room.accepts.has_all(LetterSet.of_tally(tally)) {
      order.push((if at < 3 { 0 } else { room.accepts.total_in(tally) }, k))
    }
  }

  order.sort()
  for place, (_, k) in order {
    invariant every id: Int {
      words.has(id)
        == ((old words).has(id)
          and every done in 0..place { rooms[order[done].1].passes(shelf, id) })
    }

    words.keep_letters(shelf, rooms[k].crossing.at, rooms[k].accepts)
  }

  words
}

// Whether some word passes all these rooms but one, and all the others too.
spec fn is_needed(
  spared: Int,
  rooms: [Room],
  others: [Room],
  shelf: Shelf,
  words: WordSet,
) -> Bool {
  any id: Int {
    words.has(id)
      and passes_all(others, shelf, id)
      and every k, room in rooms { k == spared or room.passes(shelf, id) }
  }
}

// These crossings together rule out all the words. Returns some that do, of which each is needed.
fn blockers(shelf: Shelf, take words: WordSet, take rooms: List<Room>) -> List<Room> {
  proved require words.is_on(shelf)
  proved require every id: Int { not (words.has(id) and passes_all(rooms, shelf, id)) }
  claim every id: Int { not (words.has(id) and passes_all(result, shelf, id)) }
  claim every spared in 0..result.size { is_needed(spared, result, [], shelf, words) }
  claim every room in result { rooms.has(room) }

  var needed = List<Room>()
  for k, room in rooms {
    invariant every id: Int {
      words.has(id) == ((old words).has(id) and passes_all(needed, shelf, id))
    }

    invariant every id: Int { not (words.has(id) and passes_all(rooms[k..], shelf, id)) }
    invariant every spared in 0..needed.size {
      is_needed(spared, needed, rooms[k..], shelf, old words)
    }

    if not keep_accepted(shelf, copy words, rooms[k + 1..]).is_empty() {
      words = keep_accepted(shelf, words, rooms[k..k + 1])
      needed.push(room)
    }
  }

  needed
}
