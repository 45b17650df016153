// The lemmas that lexicon.stet's proofs use. None of this is run.
part of lexicon

// Whether a row of the pile has the line's letters and spelling.
spec fn is_row_for(line: [u8], shelf: Shelf, pile: Pile, row: Int) -> Bool {
  entry_in(line) is some(entry)
    and pile.spelling_at(row * shelf.length, shelf.length) == entry.spelling()
    and every id in 0..shelf.size {
      is_row(shelf.columns, id, pile, row) == shelf.is_word(id, entry.glyphs)
    }
}

proof fn rows_are_lines(shelf: Shelf, pile: Pile, lines: [List<u8>]) {
  require shelf.length > 0, pile.has(entries_in(lines, lines.size, shelf.length), shelf.length)

  spec rows = pile.glyphs.size / shelf.length
  claim every row in 0..rows {
    any line in lines { is_row_for(line, shelf, pile, row) }
  }

  claim every line in lines {
    if entry_in(line) is some(entry) and entry.glyphs.size == shelf.length {
      any row in 0..rows { is_row_for(line, shelf, pile, row) }
    }
  }

  entries = entries_in(lines, lines.size, shelf.length)
  entries_are_lines(lines, lines.size, shelf.length)
  prove every row, entry in entries {
    every line in lines {
      if entry_in(line) == entry { is_row_for(line, shelf, pile, row) }
    }
  }
}
