// What makes one candidate better than another, in the terms that the claims use. None of this is
// run.
import big
import ./letters { Letter }
import ./search { Room }
import ./shelf { Shelf, letter_of }

// How many words the crossing could still take with this one in the slot, which it can't take too.
pub spec fn left_by(shelf: Shelf, room: Room, id: Int) -> u32 {
  claim result <= room.choices[letter_of(shelf.columns, id, room.crossing.at)]

  letter = letter_of(shelf.columns, id, room.crossing.at)
  is_own_choice = shelf.fits(id, room.crossing.slot.pattern)
    and letter_of(shelf.columns, id, room.crossing.own_at) == letter
    and if room.survivors is some(words) { words.has(id) } else { true }
  u32(max(room.choices[letter] - Int(is_own_choice), 0))
}

// The product of what's left in the first `count` rooms.
pub spec fn freedom_of(shelf: Shelf, rooms: [Room], id: Int, count: Int) -> Int {
  claim result >= 0

  if not 0 < count <= rooms.size { return 1 }
  freedom_of(shelf, rooms, id, count - 1) * left_by(shelf, rooms[count - 1], id)
}

// A merit is twice the word's score, to the power of the number of rooms. So it's a whole number,
// even for a recent word, whose score is halved.
pub spec fn merit_of(shelf: Shelf, rooms: [Room], id: Int) -> Int {
  freedom_of(shelf, rooms, id, rooms.size)
    * if shelf.is_marked_recent(id) { 1 } else { big.power(2, max(rooms.size, 1)) }
}

// A tie goes to a word that isn't recent, and then to the one that comes first in the list.
pub spec fn is_better(shelf: Shelf, rooms: [Room], id: Int, other: Int) -> Bool {
  (own, others) = (merit_of(shelf, rooms, id), merit_of(shelf, rooms, other))
  if own != others { return own > others }
  if shelf.is_marked_recent(id) != shelf.is_marked_recent(other) {
    return shelf.is_marked_recent(other)
  }

  shelf.first_row(id) < shelf.first_row(other)
}

pub spec fn is_theme_word(shelf: Shelf, theme: [List<Letter>], id: Int) -> Bool {
  any word in theme { shelf.is_word(id, word) }
}

// A theme word outranks any other. Otherwise the better word does.
pub spec fn outranks(
  shelf: Shelf,
  rooms: [Room],
  theme: [List<Letter>],
  id: Int,
  other: Int,
) -> Bool {
  (own, others) = (is_theme_word(shelf, theme, id), is_theme_word(shelf, theme, other))
  if own != others { own } else { is_better(shelf, rooms, id, other) }
}
