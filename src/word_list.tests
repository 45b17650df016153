import ./letters { Letter }

fn WordList.spellings(self, length: Size) -> List<Text> {
  pile = @piles[length]
  List.filled_by(pile.glyphs.size / length, row => pile.spelling(row * length, length))
}

test "entries are piled by the cells that they fill, and keep their order and spelling" {
  list = parse("pé-de-meia\nsol\nS.A.\navo\u{301}\nsol\nd’água\nAçu")
  expect list.spellings(2) == ["S.A."]
  expect list.spellings(3) == ["sol", "avó", "sol", "Açu"]
  expect list.spellings(5) == ["d’água"]
  expect list.spellings(8) == ["pé-de-meia"]
  expect list.line_feeds == 6 and list.unusable == []
}

test "a line is read the same wherever it falls in a block" {
  list = parse("\n".repeat(each(0..70)) + "maçã\r\n à toa\nmar-\n")
  expect list.spellings(4) == ["maçã", "à toa"] and list.spellings(3) == ["mar-"]
}

// The proofs take a regular line's letters from its glyphs, and any other's from Unicode's tables.
test "each regular line of one or two glyphs is read as any other line would be" {
  set_time_limit(120s)
  ending = each("", "\r")
  all = List.filled_by(256, code => u8(code)).filter(glyph => glyphs.decode([glyph]) != "")
  expect all.size == 3 * 26 + 19
  for word in all.map(glyph => [glyph].list()) + all.flat_map(a => all.map(b => [a, b].list())) {
    line = glyphs.decode(word) + ending
    expect glyphs.encode(line) == word + [line_end] and read_irregular(line) == :word(word, none)
    expect letters.of_spelling(line.trim()) == word.map(glyph => Letter(glyph & 31))
  }
}
