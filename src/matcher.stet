// Remembers which words fit the patterns that were asked about lately. The cursor keeps coming back
// to the same slots and crossings, and as a grid fills, each of them gains one letter at a time.
import lru { Lru }
import ./letters { Letter }
import ./column { Tally }
import ./shelf { Shelf }
import ./word_set { WordSet }

// This is enough for the long slots of a few grids.
const max_patterns = 1024
const max_bytes = 512 * 1024

// A smaller shelf is searched about as quickly as a pattern is looked up.
const min_shelf_size = 2048

// It must only ever be given one lexicon's shelves.
pub type Matcher { known: Lru<List<u8>, Known> = Lru.new(max_patterns, max_bytes) }

// The tallies are of the columns that have been asked for.
data Known { words: WordSet, tallies: List<(Size, Tally)> = [] }

pub fn Matcher.new() -> Matcher { Matcher {} }

// Returns the words that fit a pattern.
pub fn Matcher.matching(edit self, shelf: Shelf, pattern: [Letter?]) -> WordSet {
  match @recall(shelf, pattern) {
    :kept(index) => @known.value(index).words
    :not_kept(words) => words
  }
}

// Counts the words that fit a pattern and have each letter at `at`.
pub fn Matcher.tally(edit self, shelf: Shelf, pattern: [Letter?], at: Size) -> Tally {
  if tally_from_index(shelf, pattern, at) is some(tally) { return tally }
  match @recall(shelf, pattern) {
    :kept(index) => {
      edit known = @known.value(index)
      if known.tallies.first_where(each => each.0 == at) is some((_, tally)) { return tally }
      tally = count_letters(shelf, known.words, pattern, at)
      known.tallies.push((at, tally))
      tally
    }
    :not_kept(words) => count_letters(shelf, words, pattern, at)
  }
}

type Recalled = kept(index: Int) | not_kept(WordSet)

// In a key, a cell is its letter or this.
const empty: u8 = 255

fn Matcher.recall(edit self, shelf: Shelf, pattern: [Letter?]) -> Recalled {
  // With under two letters, so many words fit that they'd crowd out the rest.
  if shelf.size < min_shelf_size or pattern.count(cell => cell is not none) < 2 {
    return :not_kept(word_set.matching(shelf, pattern))
  }

  key = pattern.map(cell => if cell is some(letter) { u8(letter) } else { empty })
  if @known.find_index(key) is some(index) { return :kept(index) }

  var words = @refine(shelf, copy key) else word_set.matching(shelf, pattern)
  words.shrink_to_fit()

  // A part takes 12 bytes, and each cell may come to have a tally.
  weight = 12 * words.parts.size + 136 * pattern.size
  if weight > max_bytes / 8 { return :not_kept(words) }
  _ = @known.put(key, Known { words }, weight)
  :kept(@known.peek_index(key) else panic("the newest entry is never the one evicted"))
}

// Starts from a pattern with one letter fewer, if any is known.
fn Matcher.refine(self, shelf: Shelf, take key: List<u8>) -> WordSet? {
  for at in 0..key.size {
    letter = Letter.of(key[at]) else continue
    key[at] = empty
    if @known.peek_index(key) is some(index) {
      return @known.value(index).words.with_letter(shelf, at, letter)
    }

    key[at] = letter
  }

  none
}

// The shelf has counted the words for most patterns that have under two letters.
fn tally_from_index(shelf: Shelf, pattern: [Letter?], at: Size) -> Tally? {
  first = pattern.find_where(cell => cell is not none) else return shelf.tally(at)
  if pattern[first + 1..].any(cell => cell is not none) { return none }
  letter = try pattern[first]
  if first == at {
    tally_of_one(letter, shelf.tally(at)[letter])
  } else {
    shelf.tally_given(at, first, letter)
  }
}

fn count_letters(shelf: Shelf, fitting: WordSet, pattern: [Letter?], at: Size) -> Tally {
  letter = pattern[at] else return fitting.tally(shelf.column(at))
  tally_of_one(letter, u32(fitting.count()))
}

fn tally_of_one(letter: Letter, count: u32) -> Tally {
  var tally: Tally = [0; 32]
  tally[letter] = count
  tally
}
