test "common spellings come back from their glyphs, which have the right letters" {
  spelling = each("abcxyzABCXYZ", "áâãàçÇéêÉÊíÍóôõÓúüÚ", "pé-de-meia", "-a")
  encoded = encode(spelling)
  word = encoded[..encoded.size - 1]
  expect encoded.last() == line_end and decode(word) == spelling
  expect word.map(glyph => u8(letter_bits(glyph))) == letters.of_spelling(spelling)
  expect not word.any(glyph => is_spelled_elsewhere(glyph))
}

test "each line has one end, whether it's LF, CR LF or the end of the text" {
  expect encode("a\r\nb\n\nc") == [0, line_end, 1, line_end, line_end, 2, line_end]
  expect encode("a-\nb-") == [0, irregular_line_end, 1, irregular_line_end]
}

test "any other spelling is irregular" {
  expect encode(each("a b", "a--b", "a-á", "a-B", "a\rb", "ñ", "×", "a\u{303}", "1")).has(irregular)
}
