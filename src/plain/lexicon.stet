// The word list, indexed so that the words that fit a pattern can be found 64 at a time.
import bitset { BitSet }
import unicode
import ./grid { max_side }
import ../letters { Letter, alphabet_size, fits }

// Spellings with the same letters, such as avó and avô, are one word.
pub data Entry { spellings: List<Text>, is_recent: Bool = false }

// The words of one length. A word's id is its position in `words`, which is in the list's order.
pub type Shelf {
  pub readonly length: Size,
  pub readonly words: Map<List<Letter>, Entry>,
  // For each position and each letter, the ids of the words that have that letter there.
  index: List<List<BitSet>>,
}
  claim every id in 0..@words.size { @words.key_at(id).size == @length }
  claim @index.size == @length and every sets in @index { sets.size == alphabet_size }
  claim every at in 0..@length {
    every letter in 0..alphabet_size {
      every id: Int {
        @index[at][letter].has(id) == (0 <= id < @words.size and @words.key_at(id)[at] == letter)
      }
    }
  }

// There's a shelf for each length that a slot can have.
pub type Lexicon { pub readonly shelves: List<Shelf> }
  claim @shelves.size == max_side + 1 and every length, shelf in @shelves { shelf.length == length }

fn Shelf.new(length: Size) -> Shelf {
  Shelf {
    length,
    words: Map(),
    index: List.filled(length, List.filled(alphabet_size, BitSet.new())),
  }
}

fn Shelf.add(edit self, word: List<Letter>, spelling: Str) {
  require word.size == @length

  if edit @words.get(word) is some(entry) {
    entry.spellings.push_unique(spelling)
    return
  }

  add_to_index(edit @index, word, @words.size)
  @words.put(word, Entry { spellings: [spelling] })
}

fn add_to_index(edit index: List<List<BitSet>>, word: [Letter], new_id: Size) {
  proved require index.size == word.size and every sets in index { sets.size == alphabet_size }
  claim index.size == word.size and every sets in index { sets.size == alphabet_size }
  claim every at in 0..word.size {
    every letter in 0..alphabet_size {
      every id: Int {
        index[at][letter].has(id)
          == ((old index)[at][letter].has(id) or (id == new_id and word[at] == letter))
      }
    }
  }

  for at, letter in word { index[at][letter].add(new_id) }
}

fn Shelf.mark_recent(edit self, word: List<Letter>) {
  if edit @words.get(word) is some(entry) { entry.is_recent = true }
}

// Returns the ids of the words that fit a pattern.
pub fn Shelf.matching(self, pattern: [Letter?]) -> BitSet {
  require pattern.size == @length
  claim every id: Int {
    result.has(id) == (0 <= id < @words.size and fits(@words.key_at(id), pattern))
  }

  var ids = BitSet.new().complement(@words.size)
  for at, cell in pattern {
    if cell is some(letter) { ids.retain_all(@index[at][letter]) }
  }

  ids
}

// Returns the ids of the words that have this letter at this position.
pub fn Shelf.with_letter(self, at: Size, letter: Letter) -> read BitSet {
  require at < @length
  claim every id: Int {
    result.has(id) == (0 <= id < @words.size and @words.key_at(id)[at] == letter)
  }

  @index[at][letter]
}

// Returns the ids of those of these words that are on this shelf.
pub fn Shelf.ids_of(self, words: [List<Letter>]) -> BitSet {
  claim every id: Int {
    result.has(id) == (0 <= id < @words.size and words.has(@words.key_at(id)))
  }

  var ids = BitSet.new()
  for word in words {
    if @words.position(word) is some(id) { ids.add(id) }
  }

  ids
}

pub fn Lexicon.new() -> Lexicon {
  Lexicon { shelves: List.filled_by(max_side + 1, length => Shelf.new(length)) }
}

pub fn Lexicon.shelf(self, length: Size) -> read Shelf { @shelves[length] }

pub fn Lexicon.word_count(self) -> Int { @shelves.sum(shelf => shelf.words.size) }

// Adds a word for each line, and returns the numbers of the lines that no grid could hold.
pub fn Lexicon.add_words(edit self, list: Str) -> List<Int> {
  for_each_word(list, (word, spelling) => @shelves[word.size].add(word, spelling))
}

// Marks the words that recent booklets have used, and returns the numbers of the lines that no grid
// could hold. A word that isn't in the lexicon is never suggested, so it needs no mark.
pub fn Lexicon.mark_recent(edit self, list: Str) -> List<Int> {
  for_each_word(list, (word, _) => @shelves[word.size].mark_recent(word))
}

// Visits each line's letters and spelling, apart from blank lines and comments. Returns the numbers
// of the lines that no grid could hold.
fn for_each_word(list: Str, visit: fn(List<Letter>, Str)) -> List<Int> {
  var unusable = List<Int>()
  for index, line in list.lines() {
    parts = line.split('\r').map(part => spelling_in(part))
    if parts.all(part => part.is_empty() or part.starts_with("#")) { continue }
    spelling = spelling_in(line)
    if letters.of_spelling(spelling) is some(word) and 1 <= word.size <= max_side {
      visit(word, spelling)
    } else {
      unusable.push(index + 1)
    }
  }

  unusable
}

fn spelling_in(line: Str) -> Text {
  var rest = line
  while rest.starts_with("\u{feff}") { rest = rest.trim_prefix("\u{feff}") }
  unicode.nfc(unicode.trim(rest))
}
