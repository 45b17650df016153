fn WordList.spellings(self, length: Size) -> List<Text> {
  pile = @piles[length]
  List.filled_by(pile.glyphs.size / length, row => pile.spelling(row * length, length))
}

test "entries are piled by the cells that they fill, and keep their order and spelling" {
  list = parse("pé-de-meia\nsol\nS.A.\navo\u{301}\nsol\nd’água\nAçu")
  expect list.spellings(2) == ["S.A."]
  expect list.spellings(3) == ["sol", "avó", "sol", "Açu"]
  expect list.spellings(5) == ["d’água"]
  expect list.spellings(8) == ["pé-de-meia"]
  expect list.line_feeds == 6 and list.unusable == []
}

test "a line is read the same wherever it falls in a block" {
  list = parse("\n".repeat(each(0..70)) + "maçã\r\n à toa\nmar-\n")
  expect list.spellings(4) == ["maçã", "à toa"] and list.spellings(3) == ["mar-"]
}
