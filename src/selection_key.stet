// Turns a selection into the bytes that its answer is remembered under. They leave out where a
// crossing starts, which follows from the slot's place, `at` and `own_at`.
import ./grid { Crossing, Selection, Slot, block, empty }
import ./letters { Letter }

part proofs/selection_key

pub fn of(selection: Selection) -> List<u8> {
  claim result == key_of(selection)

  slot = selection.slot
  var key = List<u8>()
  key.reserve(256)
  key.extend([u8(slot.start.row), u8(slot.start.column), u8(Int(slot.direction))])
  add_pattern(edit key, slot.pattern)
  key.push(u8(selection.crossings.size))
  for k, crossing in selection.crossings {
    invariant key == head_of(selection) + crossing_bytes(selection.crossings[..k])

    key.extend([u8(crossing.at), u8(crossing.own_at)])
    add_pattern(edit key, crossing.slot.pattern)
  }

  for k, word in selection.placed {
    invariant key
      == head_of(selection)
        + crossing_bytes(selection.crossings)
        + word_bytes(selection.placed[..k])

    for letter in word { key.push(letter) }
    key.push(block)
  }

  key
}

inline fn add_pattern(edit key: List<u8>, pattern: [Letter?]) {
  claim key == old key + cells_of(pattern) + [block]

  for cell in pattern {
    key.push(if cell is some(letter) { letter } else { empty })
  }

  key.push(block)
}

pub spec fn key_of(selection: Selection) -> [u8] {
  opaque
  head_of(selection) + crossing_bytes(selection.crossings) + word_bytes(selection.placed)
}

spec fn head_of(selection: Selection) -> [u8] {
  slot = selection.slot
  [u8(slot.start.row), u8(slot.start.column), u8(Int(slot.direction))]
    + cells_of(slot.pattern)
    + [block, u8(selection.crossings.size)]
}

spec fn cells_of(pattern: [Letter?]) -> [u8] {
  pattern.map(cell => if cell is some(letter) { u8(letter) } else { empty })
}

spec fn crossing_bytes(crossings: [Crossing]) -> [u8] {
  crossings.flat_map(
    each => [u8.wrap(each.at), u8(each.own_at)] + cells_of(each.slot.pattern) + [block]
  )
}

spec fn word_bytes(words: [List<Letter>]) -> [u8] {
  words.flat_map(word => word.map(letter => u8(letter)) + [block])
}

// No two selections have the same key.
pub proof fn keys_differ(one: Selection, other: Selection) {
  require key_of(one) == key_of(other)
  claim one == other

  rest = crossing_bytes(one.crossings) + word_bytes(one.placed)
  other_rest = crossing_bytes(other.crossings) + word_bytes(other.placed)
  tail = [u8(one.crossings.size)] + rest
  other_tail = [u8(other.crossings.size)] + other_rest
  prove key_of(one)[3..] == cells_of(one.slot.pattern) + [block] + tail
  same_pattern(one.slot.pattern, tail, other.slot.pattern, other_tail)
  same_crossings(
    one.slot,
    one.crossings,
    word_bytes(one.placed),
    other.crossings,
    word_bytes(other.placed),
  )
  same_words(one.placed, other.placed)
}
