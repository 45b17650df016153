// Which words survive a look across the grid, in the terms that the claims use. None of this is
// run.
import ./counting { count_below }
import ./grid { Crossing, Grid, Selection, Slot }
import ./lexicon { Lexicon }
import ./rules { fits_slot, is_in_grid, is_valid, letter_put, shelf_for }

part proofs/survival

// Unlike an Int, this has no limit.
pub spec data Rounds { count: Int }

// Whether the slot still has this word after some rounds.
pub spec fn is_left(listed: Lexicon, puzzle: Grid, slot: Slot, id: Int, rounds: Int) -> Bool {
  if rounds <= 0 {
    return fits_slot(listed, slot, id) and not is_in_grid(puzzle, shelf_for(listed, slot), id)
  }

  is_left(listed, puzzle, slot, id, rounds - 1) and every crossing: Crossing {
    if puzzle.has_unfinished_crossing(slot, crossing) and slot.pattern[crossing.at] is none {
      any other in 0..shelf_for(listed, crossing.slot).size {
        is_left(listed, puzzle, crossing.slot, other, rounds - 1)
          and letter_put(listed, crossing.slot, other, crossing.own_at)
            == letter_put(listed, slot, id, crossing.at)
      }
    }
  }
}

// Whether this is an open slot that has no words after these rounds.
pub spec fn has_run_out(listed: Lexicon, puzzle: Grid, slot: Slot, rounds: Int) -> Bool {
  puzzle.has_open_slot(slot) and every id in 0..shelf_for(listed, slot).size {
    not is_left(listed, puzzle, slot, id, rounds)
  }
}

// Once a round removes nothing, no later one would, so these needn't say when the rounds stop.
pub spec fn is_dead(listed: Lexicon, puzzle: Grid) -> Bool {
  opaque
  any rounds: Rounds {
    any slot: Slot { has_run_out(listed, puzzle, slot, rounds.count) }
  }
}

pub spec fn survives(listed: Lexicon, puzzle: Grid, slot: Slot, id: Int) -> Bool {
  opaque
  puzzle.has_open_slot(slot)
    and not is_dead(listed, puzzle)
    and every rounds: Rounds { is_left(listed, puzzle, slot, id, rounds.count) }
}

pub spec fn surviving_count(listed: Lexicon, puzzle: Grid, slot: Slot) -> Int {
  count_below(shelf_for(listed, slot).size, id => survives(listed, puzzle, slot, id))
}

// Whether no slot runs out in an earlier round, and this one wins the tie among those in its own.
pub spec fn runs_out_first(listed: Lexicon, puzzle: Grid, slot: Slot) -> Bool {
  opaque
  any rounds: Rounds { runs_out_first_after(listed, puzzle, slot, rounds.count) }
}

pub spec fn runs_out_first_after(listed: Lexicon, puzzle: Grid, slot: Slot, rounds: Int) -> Bool {
  has_run_out(listed, puzzle, slot, rounds) and every other: Slot {
    (rounds <= 0 or not has_run_out(listed, puzzle, other, rounds - 1))
      and not (has_run_out(listed, puzzle, other, rounds) and other.comes_before(slot))
  }
}

// Whether this is the open slot with the fewest surviving words, and wins any tie.
pub spec fn is_tightest(listed: Lexicon, puzzle: Grid, slot: Slot) -> Bool {
  puzzle.has_open_slot(slot) and every other: Slot {
    (own, others) = (surviving_count(listed, puzzle, slot), surviving_count(listed, puzzle, other))
    if puzzle.has_open_slot(other) {
      own < others or (own == others and not other.comes_before(slot))
    }
  }
}

// Whether putting these words in the open slots would finish the grid with listed words that aren't
// in it yet. They needn't even differ.
pub spec fn is_finish(listed: Lexicon, puzzle: Grid, word_for: fn(Slot) -> Int) -> Bool {
  every slot: Slot {
    if puzzle.has_open_slot(slot) {
      fits_slot(listed, slot, word_for(slot))
        and not is_in_grid(puzzle, shelf_for(listed, slot), word_for(slot))
        and every crossing: Crossing {
          if puzzle.has_unfinished_crossing(slot, crossing) {
            letter_put(listed, slot, word_for(slot), crossing.at)
              == letter_put(listed, crossing.slot, word_for(crossing.slot), crossing.own_at)
          }
        }
    }
  }
}

// Nobody is told to give up on a grid that can be finished, or loses a word that would finish it.
pub proof fn finish_survives(listed: Lexicon, puzzle: Grid, word_for: fn(Slot) -> Int) {
  require is_finish(listed, puzzle, word_for)
  claim not is_dead(listed, puzzle)
  claim every slot: Slot {
    if puzzle.has_open_slot(slot) { survives(listed, puzzle, slot, word_for(slot)) }
  }

  prove every rounds: Rounds {
    every slot: Slot {
      if puzzle.has_open_slot(slot) { is_left(listed, puzzle, slot, word_for(slot), rounds.count) }
    }
  } by {
    finish_is_left(listed, puzzle, word_for, rounds.count)
  }
}

// A surviving word keeps all of SPEC.md's rules for a suggestion.
pub proof fn survivors_are_valid(listed: Lexicon, puzzle: Grid, selection: Selection) {
  require puzzle.has_selection(selection)
  claim every id: Int {
    if survives(listed, puzzle, selection.slot, id) { is_valid(listed, selection, id) }
  } by {
    survivor_is_valid(listed, puzzle, selection, id)
  }
}

// Whether the round after these would remove nothing.
pub spec fn is_settled(listed: Lexicon, puzzle: Grid, rounds: Int) -> Bool {
  every slot: Slot {
    every id: Int {
      if puzzle.has_open_slot(slot) and is_left(listed, puzzle, slot, id, rounds) {
        is_left(listed, puzzle, slot, id, rounds + 1)
      }
    }
  }
}

// If the rounds stop with no slot empty, what's left survives.
pub proof fn rest_survives(listed: Lexicon, puzzle: Grid, rounds: Int) {
  require rounds >= 0, is_settled(listed, puzzle, rounds)
  require every slot: Slot { not has_run_out(listed, puzzle, slot, rounds) }
  claim not is_dead(listed, puzzle)
  claim every slot: Slot {
    every id: Int {
      if puzzle.has_open_slot(slot) {
        survives(listed, puzzle, slot, id) == is_left(listed, puzzle, slot, id, rounds)
      }
    }
  }

  prove every other: Rounds { are_kept(listed, puzzle, rounds, other.count) } by {
    always_kept(listed, puzzle, rounds, other.count)
  }
}

pub proof fn run_out_is_dead(listed: Lexicon, puzzle: Grid, slot: Slot, rounds: Int) {
  require runs_out_first_after(listed, puzzle, slot, rounds)
  claim is_dead(listed, puzzle) and runs_out_first(listed, puzzle, slot)
}
