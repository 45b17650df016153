import ./helpers { in_list_order, lexicon_of, spellings_of }
import ./letters { Letter }
import ./word_list
import ./word_set

// Each word that fits is given as its spellings, with a slash between them.
fn words_fitting(lexicon: Lexicon, text: Str) -> List<Text> {
  pattern = text.bytes.map(byte => if byte == '.' { none } else { Letter.of(byte - 'A') })
  shelf = lexicon.shelf(pattern.size)
  in_list_order(shelf, word_set.matching(shelf, pattern)).map(id => spellings_of(shelf, id))
}

test "a word fits if it has the pattern's length and letters, whatever its accents" {
  lexicon = lexicon_of("maçã mala mão malas cama")
  expect words_fitting(lexicon, "....") == ["maçã", "mala", "cama"]
  expect words_fitting(lexicon, "M..A") == ["maçã", "mala"]
  expect words_fitting(lexicon, "..C.") == ["maçã"]
  expect words_fitting(lexicon, each("..", "Z...", "C.L.")) == []
}

test "spellings with the same letters are one word, and each is kept once" {
  lexicon = lexicon_of("avó ave avô avó avo\u{301}")
  expect words_fitting(lexicon, "AV.") == ["avó/avô", "ave"]
  expect lexicon.word_count() == 2
}

test "a list may have a byte-order mark, CR LF, comments, blank lines and padding" {
  list = word_list.parse("\u{feff}sol\r\n# céu\r\n\r\n\tà toa \r\nmar")
  expect list.unusable == []
  lexicon = Lexicon.new(list, WordList {})
  expect words_fitting(lexicon, "...") == ["sol", "mar"]
  expect words_fitting(lexicon, "....") == ["à toa"]
}

test "lines that no grid could hold are reported" {
  list = word_list.parse("3D\n{"a".repeat(40)}\n{"a".repeat(41)}\n--\n")
  expect list.unusable == [1, 3, 4]
  expect Lexicon.new(list, WordList {}).word_count() == 1
}
