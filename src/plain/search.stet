// Finds the words that may go in a slot, or else the reason that none may.
import bitset { BitSet }
import ./grid { Crossing, Selection }
import ../letters { Letter, alphabet_size }
import ./lexicon { Lexicon, Shelf }
import ./rules { can_take, fits_slot, leaves_no_word, is_unused, is_valid }

pub type Finding =
  | valid(ids: List<Size>)  // These are on the slot's shelf, and there's at least one.
  | no_word_fits
  | already_in_grid
  | blocked(by: List<Constraint>)

// What a crossing asks of the selected slot.
pub data Constraint {
  crossing: Crossing,
  // The letters that, in the shared cell, leave the crossing a listed word.
  accepts: List<Letter>,
  // The ids of the words on the slot's shelf that have some other letter there.
  rules_out: BitSet,
}

pub fn find(listed: Lexicon, selection: Selection) -> Finding {
  // The ids are those of all the valid candidates, each once, so their number is the exact count.
  claim if result is :valid(ids) {
    ids.size > 0
      and (every k in 1..ids.size { ids[k - 1] < ids[k] })
      and (every id in ids { is_valid(listed, selection, id) })
      and (every id: Int {
        if is_valid(listed, selection, id) {
          any each in ids { each == id }
        }
      })
  }

  // Nobody is told to give up on a slot that has a valid candidate.
  claim if result is not :valid(_) {
    every id: Int { not is_valid(listed, selection, id) }
  }

  claim if result is :no_word_fits {
    every id: Int { not fits_slot(listed, selection, id) }
  }

  claim if result is :already_in_grid {
    every id: Int { not is_unused(listed, selection, id) }
  }

  // The crossings that are blamed are the slot's, and between them they rule out every unused word.
  claim if result is :blocked(by) {
    by.size > 0 and every each in by { selection.crossings.has(each.crossing) }
  }

  claim if result is :blocked(by) {
    every id: Int {
      if is_unused(listed, selection, id) {
        any each in by {
          leaves_no_word(listed, listed.shelves[selection.slot.pattern.size], each.crossing, id)
        }
      }
    }
  }

  shelf = listed.shelf(selection.slot.pattern.size)
  var unused = shelf.matching(selection.slot.pattern)
  if unused.is_empty() { return :no_word_fits }

  unused.remove_all(shelf.ids_of(selection.placed))
  if unused.is_empty() { return :already_in_grid }

  constraints = selection.crossings.map(crossing => constraint_of(listed, shelf, crossing))
  valid = not_ruled_out(unused, constraints)
  if valid.is_empty() { :blocked(blockers(unused, constraints)) } else { :valid(valid.list()) }
}

fn constraint_of(listed: Lexicon, shelf: Shelf, crossing: Crossing) -> Constraint {
  require crossing.at < shelf.length
  claim result.crossing == crossing
  claim every id: Int {
    result.rules_out.has(id) == leaves_no_word(listed, shelf, crossing, id)
  }

  crossing_shelf = listed.shelf(crossing.slot.pattern.size)
  fitting = crossing_shelf.matching(crossing.slot.pattern)
  var accepts = List<Letter>(), rules_out = BitSet.new()
  for number in 0..alphabet_size {
    invariant every id: Int {
      rules_out.has(id)
        == (leaves_no_word(listed, shelf, crossing, id)
          and shelf.words.key_at(id)[crossing.at] < number)
    }

    letter = u8(number)
    if fitting.has_any(crossing_shelf.with_letter(crossing.own_at, letter)) {
      accepts.push(letter)
    } else {
      rules_out.add_all(shelf.with_letter(crossing.at, letter))
    }
  }

  Constraint { crossing, accepts, rules_out }
}

spec fn is_ruled_out(constraints: [Constraint], id: Int) -> Bool {
  any constraint in constraints { constraint.rules_out.has(id) }
}

fn not_ruled_out(take ids: BitSet, constraints: [Constraint]) -> BitSet {
  claim every id: Int {
    result.has(id) == ((old ids).has(id) and not is_ruled_out(constraints, id))
  }

  for constraint in constraints { ids.remove_all(constraint.rules_out) }
  ids
}

// Returns the first constraint that rules out all of these ids. If none does so alone, returns some
// that do so together, and of which each is needed.
fn blockers(ids: BitSet, take constraints: List<Constraint>) -> List<Constraint> {
  proved require every id: Int {
    if ids.has(id) { is_ruled_out(constraints, id) }
  }

  claim every id: Int {
    if ids.has(id) { is_ruled_out(result, id) }
  }

  claim every each in result {
    any given in old constraints { identical(each, given) }
  }

  if constraints.first_where(each => each.rules_out.has_all(ids)) is some(one) { return [one] }

  var at = 0
  while at < constraints.size {
    without_it = not_ruled_out(not_ruled_out(copy ids, constraints[..at]), constraints[at + 1..])
    if without_it.is_empty() { _ = constraints.remove(at) } else { at += 1 }
  }

  constraints
}
