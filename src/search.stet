// Finds the words that may go in a slot, or else the reason that none may.
import bitset { BitSet }
import ./grid { Crossing, Selection }
import ./letters { Letter, alphabet_size }
import ./lexicon { Lexicon, Shelf }

pub type Finding =
  | valid(ids: List<Size>)  // These are on the slot's shelf, and there's at least one.
  | no_word_fits
  | already_in_grid
  | blocked(by: List<Constraint>)

// What a crossing asks of the selected slot.
pub data Constraint {
  crossing: Crossing,
  // The letters that, in the shared cell, leave the crossing a listed word.
  accepts: List<Letter>,
  // The ids of the words on the slot's shelf that have some other letter there.
  rules_out: BitSet,
}

pub fn find(listed: Lexicon, selection: Selection) -> Finding {
  shelf = listed.shelf(selection.slot.pattern.size)
  var unused = shelf.matching(selection.slot.pattern)
  if unused.is_empty() { return :no_word_fits }

  unused.remove_all(shelf.ids_of(selection.placed))
  if unused.is_empty() { return :already_in_grid }

  constraints = selection.crossings.map(crossing => constraint_of(listed, shelf, crossing))
  valid = survivors(unused, constraints)
  if valid.is_empty() { :blocked(blockers(unused, constraints)) } else { :valid(valid.list()) }
}

fn constraint_of(listed: Lexicon, shelf: Shelf, crossing: Crossing) -> Constraint {
  crossing_shelf = listed.shelf(crossing.slot.pattern.size)
  fitting = crossing_shelf.matching(crossing.slot.pattern)
  var accepts = List<Letter>(), rules_out = BitSet.new()
  for number in 0..alphabet_size {
    letter = u8(number)
    if fitting.has_any(crossing_shelf.with_letter(crossing.own_at, letter)) {
      accepts.push(letter)
    } else {
      rules_out.add_all(shelf.with_letter(crossing.at, letter))
    }
  }

  Constraint { crossing, accepts, rules_out }
}

fn survivors(take ids: BitSet, constraints: [Constraint]) -> BitSet {
  for constraint in constraints { ids.remove_all(constraint.rules_out) }
  ids
}

// Returns the first constraint that rules out all of these ids. If none does so alone, returns some
// that do so together, and of which each is needed.
fn blockers(ids: BitSet, take constraints: List<Constraint>) -> List<Constraint> {
  if constraints.first_where(each => each.rules_out.has_all(ids)) is some(one) { return [one] }

  var at = 0
  while at < constraints.size {
    without_it = survivors(survivors(copy ids, constraints[..at]), constraints[at + 1..])
    if without_it.is_empty() { _ = constraints.remove(at) } else { at += 1 }
  }

  constraints
}
