// The lemmas that grid.stet's proofs use. None of this is run.
part of grid

proof fn Grid.reads_along(self, start: Position, direction: Direction) {
  claim every steps in -1..max_side + 1 {
    @cell(start, direction, steps)
      == @lines(direction).cell(start.line(direction), start.place(direction) + steps)
  }
}

proof fn Grid.words_are_in_lines(self, word: [Letter]) {
  claim @has_word(word)
    == (@rows.has_word(word, @rows.count) or @columns.has_word(word, @columns.count))

  prove every line in 0..max_side {
    every start in 0..max_side {
      @rows.has_word_at(word, line, start)
        == @has_word_at(word, Position { row: line, column: start }, :across)
    }
  }

  prove every line in 0..max_side {
    every start in 0..max_side {
      @columns.has_word_at(word, line, start)
        == @has_word_at(word, Position { row: start, column: line }, :down)
    }
  } by {
    @word_is_in_line(word, Position { row: start, column: line }, :down)
  }

  prove every start: Position {
    every direction: Direction {
      if @has_word_at(word, start, direction) {
        @lines(direction).has_word(word, @lines(direction).count)
      }
    }
  } by {
    @word_is_in_line(word, start, direction)
  }
}

proof fn Grid.word_is_in_line(self, word: [Letter], start: Position, direction: Direction) {
  spec lines = @lines(direction)
  spec line = start.line(direction)
  spec place = start.place(direction)
  claim @has_word_at(word, start, direction) == lines.has_word_at(word, line, place)
  claim if @has_word_at(word, start, direction) {
    0 <= line < lines.count and 0 <= place < max_side
  }

  @reads_along(start, direction)
  if word.size > max_side {
    prove @cell(start, direction, 0) == block or @cell(start, direction, max_side) == block
  }
}

proof fn Lines.word_has_end(self, word: [Letter], line: Int, start: Int, white: u64, filled: u64) {
  require @has_masks(line, white, filled), @has_word_at(word, line, start)
  claim is_end_of_word(white, filled, start + word.size)

  prove @cell(line, start) != block and @cell(line, start + word.size - 1) != block
  prove every at in start..start + word.size { @cell(line, at) == word[at - start] }
  prove after_last_bit(~filled, start + word.size) == start
}
