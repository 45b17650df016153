// The lemmas that repeat_terms.stet's proofs use. None of this is run.
part of repeat_terms

// A word that's written in the selected slot.
spec data Move { before: Grid, after: Grid, selection: Selection, shelf: Shelf, id: Int }

spec fn Move.is_fair(self) -> Bool {
  @before.has_selection(@selection)
    and is_written(@after, @before, @selection.slot, @shelf, @id)
    and @shelf.fits(@id, @selection.slot.pattern)
    and not is_in_grid(@before, @shelf, @id)
}

spec fn place_of(slot: Slot) -> Place { Place { start: slot.start, direction: slot.direction } }

// Writing changes only the slot's empty cells, and puts letters in them.
proof fn Move.changes_cell(self, place: Place, steps: Int) {
  require @is_fair()

  spec slot = @selection.slot
  spec row = place.start.row + if place.direction is :down { steps } else { 0 }
  spec column = place.start.column + if place.direction is :across { steps } else { 0 }
  spec at = row - slot.start.row + column - slot.start.column
  spec was = @before.cell(place.start, place.direction, steps)
  spec now = @after.cell(place.start, place.direction, steps)
  claim if slot.is_at(at, row, column) {
    now == letter_of(@shelf.columns, @id, at) and now < empty and (was == now or was == empty)
  } else {
    now == was
  }

  if slot.is_at(at, row, column) { prove was == @before.cell(slot.start, slot.direction, at) }
}

proof fn Move.keeps_run(self, place: Place, length: Int) {
  require @is_fair()
  claim @after.has_run(place.start, place.direction, length)
    == @before.has_run(place.start, place.direction, length)

  // The blocks stay where they were before the run, and after it.
  @changes_cell(place, -1)
  @changes_cell(place, length)

  // So do any along it.
  prove every at in 0..length {
    (@after.cell(place.start, place.direction, at) == block)
      == (@before.cell(place.start, place.direction, at) == block)
  } by {
    @changes_cell(place, at)
  }
}

proof fn Move.keeps_word(self, word: [Letter], place: Place) {
  require @is_fair(), is_at(@before, word, place)
  claim is_at(@after, word, place)

  prove every at, letter in word { @after.cell(place.start, place.direction, at) == letter } by {
    @changes_cell(place, at)
  }
}

proof fn Move.fills_slot(self, word: [Letter]) {
  require @is_fair()

  spec slot = @selection.slot
  claim is_at(@after, word, place_of(slot)) == @shelf.is_word(@id, word)

  @keeps_run(place_of(slot), word.size)
  prove every at in 0..slot.pattern.size {
    @after.cell(slot.start, slot.direction, at) == letter_of(@shelf.columns, @id, at)
  } by {
    @changes_cell(place_of(slot), at)
  }
}

proof fn Move.fills_crossing(self, word: [Letter], crossing: Crossing) {
  require @is_fair(), @selection.crossings.has(crossing)

  spec slot = crossing.slot
  claim is_at(@after, word, place_of(slot)) == finishes_as(@shelf, @id, crossing, word)
  claim not is_at(@before, word, place_of(slot))

  prove @before.has_unfinished_crossing(@selection.slot, crossing)
  @keeps_run(place_of(slot), word.size)
  prove every at in 0..slot.pattern.size {
    @after.cell(slot.start, slot.direction, at)
      == if at == crossing.own_at {
        letter_of(@shelf.columns, @id, crossing.at)
      } else {
        @before.cell(slot.start, slot.direction, at)
      }
  } by {
    @changes_cell(place_of(slot), at)
  }

  prove if @before.has_run(slot.start, slot.direction, word.size) { word.size == slot.pattern.size }
}

// Whether the word is new to the grid as the slot's, or as one that a crossing is finished as.
spec fn Move.puts(self, word: [Letter], place: Place) -> Bool {
  (place == place_of(@selection.slot) and @shelf.is_word(@id, word))
    or any crossing in @selection.crossings {
      place == place_of(crossing.slot) and finishes_as(@shelf, @id, crossing, word)
    }
}

proof fn Move.new_word_is_put(self, word: [Letter], place: Place) {
  require @is_fair(), is_at(@after, word, place), not is_at(@before, word, place)
  claim @puts(word, place)

  @keeps_run(place, word.size)
  prove every own_at in 0..word.size {
    if @before.cell(place.start, place.direction, own_at) != word[own_at] { @puts(word, place) }
  } by {
    @new_letter_is_put(word, place, own_at)
  }
}

proof fn Move.new_letter_is_put(self, word: [Letter], place: Place, own_at: Int) {
  require @is_fair(), is_at(@after, word, place), 0 <= own_at < word.size
  require @before.has_run(place.start, place.direction, word.size)
  require @before.cell(place.start, place.direction, own_at) != word[own_at]
  claim @puts(word, place)

  slot = @selection.slot
  Place { start, direction } = place
  @changes_cell(place, own_at)
  at = start.row + start.column + own_at - slot.start.row - slot.start.column
  if direction == slot.direction {
    prove @before.cell(start, direction, own_at - at - 1) == @before.cell(slot.start, direction, -1)
    prove @before.cell(slot.start, direction, at - own_at - 1) == @before.cell(start, direction, -1)
    prove place == place_of(slot)
  } else {
    prove @before.cell(start, direction, 0) != block
    prove @before.cell(start, direction, word.size - 1) != block
    pattern = range_list(0, word.size).map(k => Letter.of(@before.cell(start, direction, k)))
    crossing = Crossing { slot: Slot { start, direction, pattern }, at, own_at }
    prove @before.has_unfinished_crossing(slot, crossing)
    @fills_crossing(word, crossing)
  }
}

proof fn Move.harm_is_repeat(self, word: List<Letter>, new: Place, other: Place) {
  require @is_fair(), is_again(@after, @before, word, new, other)
  claim is_repeat(@shelf, @selection, @id)

  @new_word_is_put(word, new)
  if is_at(@before, word, other) {
    prove any crossing in @selection.crossings {
      finishes_as(@shelf, @id, crossing, word) and letters.fits(word, crossing.slot.pattern)
    }
  } else {
    @new_word_is_put(word, other)
  }
}

proof fn Move.repeat_does_harm(self, crossing: Crossing, made: List<Letter>) {
  require @is_fair(), @selection.crossings.has(crossing)
  require repeats_at(@shelf, @selection, @id, crossing, made)
  claim has_word_again(@after, @before)

  @fills_crossing(made, crossing)
  if @selection.placed.has(made) {
    prove every start: Position {
      every direction: Direction {
        if @before.has_word_at(made, start, direction) { has_word_again(@after, @before) }
      }
    } by {
      @keeps_word(made, Place { start, direction })
    }
  } else if @shelf.is_word(@id, made) {
    @fills_slot(made)
  } else {
    prove every other in @selection.crossings {
      if other.at != crossing.at and finishes_as(@shelf, @id, other, made) {
        has_word_again(@after, @before)
      }
    } by {
      @fills_crossing(made, other)
    }
  }
}
