// The word list, indexed so that the words that fit a pattern can be found 64 at a time.
import bitset { BitSet }
import unicode
import ./grid { max_side }
import ./letters { Letter, alphabet_size }

// Spellings with the same letters, such as avó and avô, are one word.
pub data Entry { spellings: List<Text>, is_recent: Bool = false }

// The words of one length. A word's id is its position in `words`, which is in the list's order.
pub type Shelf {
  pub readonly words: Map<List<Letter>, Entry>,
  // For each position and each letter, the ids of the words that have that letter there.
  index: List<List<BitSet>>,
}

// There's a shelf for each length that a slot can have.
pub type Lexicon { shelves: List<Shelf> }

fn Shelf.new(length: Size) -> Shelf {
  Shelf { words: Map(), index: List.filled(length, List.filled(alphabet_size, BitSet.new())) }
}

fn Shelf.add(edit self, word: List<Letter>, spelling: Str) {
  if edit @words.get(word) is some(entry) {
    entry.spellings.push_unique(spelling)
    return
  }

  id = @words.size
  for at, letter in word { @index[at][letter].add(id) }
  @words.put(word, Entry { spellings: [spelling] })
}

fn Shelf.mark_recent(edit self, word: List<Letter>) {
  if edit @words.get(word) is some(entry) { entry.is_recent = true }
}

// Returns the ids of the words that fit a pattern of this shelf's length.
pub fn Shelf.matching(self, pattern: [Letter?]) -> BitSet {
  var ids = BitSet.new().complement(@words.size)
  for at, cell in pattern {
    if cell is some(letter) { ids.retain_all(@index[at][letter]) }
  }

  ids
}

// Returns the ids of the words that have this letter at this position.
pub fn Shelf.with_letter(self, at: Size, letter: Letter) -> read BitSet { @index[at][letter] }

// Returns the ids of those of these words that are on this shelf.
pub fn Shelf.ids_of(self, words: [List<Letter>]) -> BitSet {
  var ids = BitSet.new()
  for word in words {
    if @words.position(word) is some(id) { ids.add(id) }
  }

  ids
}

pub fn Lexicon.new() -> Lexicon {
  Lexicon { shelves: List.filled_by(max_side + 1, length => Shelf.new(length)) }
}

pub fn Lexicon.shelf(self, length: Size) -> read Shelf { @shelves[length] }

pub fn Lexicon.word_count(self) -> Int { @shelves.sum(shelf => shelf.words.size) }

// Adds a word for each line, and returns the numbers of the lines that no grid could hold.
pub fn Lexicon.add_words(edit self, list: Str) -> List<Int> {
  for_each_word(list, (word, spelling) => @shelves[word.size].add(word, spelling))
}

// Marks the words that recent booklets have used, and returns the numbers of the lines that no grid
// could hold. A word that isn't in the lexicon is never suggested, so it needs no mark.
pub fn Lexicon.mark_recent(edit self, list: Str) -> List<Int> {
  for_each_word(list, (word, _) => @shelves[word.size].mark_recent(word))
}

// Visits each line's letters and spelling, apart from blank lines and comments. Returns the numbers
// of the lines that no grid could hold.
fn for_each_word(list: Str, visit: fn(List<Letter>, Str)) -> List<Int> {
  var unusable = List<Int>()
  for index, line in list.trim_prefix("\u{feff}").lines() {
    spelling = unicode.nfc(unicode.trim(line))
    if spelling.is_empty() or spelling.starts_with("#") { continue }
    if letters.of_spelling(spelling) is some(word) and 1 <= word.size <= max_side {
      visit(word, spelling)
    } else {
      unusable.push(index + 1)
    }
  }

  unusable
}
