// The lemmas that survival.stet's proofs use. None of this is run.
part of survival

proof fn finish_is_left(listed: Lexicon, puzzle: Grid, word_for: fn(Slot) -> Int, rounds: Int) {
  require is_finish(listed, puzzle, word_for)
  claim every slot: Slot {
    if puzzle.has_open_slot(slot) { is_left(listed, puzzle, slot, word_for(slot), rounds) }
  }

  if rounds > 0 { finish_is_left(listed, puzzle, word_for, rounds - 1) }
}

// Whether all that's left after some rounds is also left after another number of them.
spec fn are_kept(listed: Lexicon, puzzle: Grid, rounds: Int, other: Int) -> Bool {
  every slot: Slot {
    every id: Int {
      if puzzle.has_open_slot(slot) and is_left(listed, puzzle, slot, id, rounds) {
        is_left(listed, puzzle, slot, id, other)
      }
    }
  }
}

proof fn always_kept(listed: Lexicon, puzzle: Grid, rounds: Int, other: Int) {
  require rounds >= 0, is_settled(listed, puzzle, rounds)
  claim are_kept(listed, puzzle, rounds, other)

  if other > 0 {
    always_kept(listed, puzzle, rounds, other - 1)
  } else {
    prove every slot: Slot {
      every id: Int {
        if is_left(listed, puzzle, slot, id, rounds) { is_left(listed, puzzle, slot, id, other) }
      }
    }
  }
}

proof fn survivor_is_valid(listed: Lexicon, puzzle: Grid, selection: Selection, id: Int) {
  require puzzle.has_selection(selection), survives(listed, puzzle, selection.slot, id)
  claim is_valid(listed, selection, id)

  slot = selection.slot
  (start, first) = (Rounds { count: 0 }, Rounds { count: 1 })
  prove is_left(listed, puzzle, slot, id, first.count)
  prove every crossing in selection.crossings {
    not rules.leaves_no_word(listed, slot, crossing, id)
  } by {
    prove puzzle.has_unfinished_crossing(slot, crossing)
    prove not has_run_out(listed, puzzle, crossing.slot, start.count)
    prove slot.pattern[crossing.at] == crossing.slot.pattern[crossing.own_at]
  }
}
