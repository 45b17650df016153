// Remembers which words fit the patterns that were asked about lately. The cursor keeps coming back
// to the same slots and crossings, and as a grid fills, each of them gains one letter at a time.
import lru { Lru }
import ./counting { count_below }
import ./letters { Letter }
import ./lexicon { Lexicon }
import ./column { Tally }
import ./shelf { Shelf, letter_of }
import ./word_set { WordSet }

part proofs/matcher

// This is enough for the long slots of a few grids.
const max_patterns = 1024
const max_bytes = 512 * 1024

// A smaller shelf is searched about as quickly as a pattern is looked up.
const min_shelf_size = 2048

pub type Matcher {
  pub readonly listed: ProofOnly<Lexicon>,
  known: Lru<List<u8>, Known> = Lru.new(max_patterns, max_bytes),
}
  // Whatever is remembered is right for the pattern that it's kept under.
  claim lru.is_well_formed(@known)
  claim every entry in @known.entries { is_right(@listed, pattern_of(entry.key), entry.value) }
  claim every method { identical(@listed, old @listed) }

// The tallies are of the columns that have been asked for.
data Known { words: WordSet, tallies: List<(Size, Tally)> = [] }

spec fn is_right(listed: Lexicon, pattern: [Letter?], known: Known) -> Bool {
  listed.shelves.get(pattern.size) is some(shelf)
    and known.words.is_all_fitting(shelf, pattern)
    and every each in known.tallies { is_tally(each.1, shelf, pattern, each.0) }
}

// How many words fit the pattern and have this letter at `at`.
pub spec fn count_fitting(shelf: Shelf, pattern: [Letter?], at: Int, letter: Int) -> Int {
  count_below(
    shelf.size,
    id => shelf.fits(id, pattern) and letter_of(shelf.columns, id, at) == letter,
  )
}

pub spec fn is_tally(tally: Tally, shelf: Shelf, pattern: [Letter?], at: Int) -> Bool {
  every letter in 0..32 { tally[letter] == count_fitting(shelf, pattern, at, letter) }
}

// Whether this is the shelf for the pattern, in the lexicon that the matcher was made for.
pub spec fn Matcher.is_for(self, shelf: Shelf, pattern: [Letter?]) -> Bool {
  pattern.size < @listed.shelves.size and identical(@listed.shelves[pattern.size], shelf)
}

pub fn Matcher.new(_listed: Lexicon) -> Matcher {
  claim identical(result.listed, _listed)

  Matcher { listed: proof_only(_listed) }
}

// Returns the words that fit a pattern.
pub fn Matcher.matching(edit self, shelf: Shelf, pattern: [Letter?]) -> WordSet {
  proved require @is_for(shelf, pattern)
  claim result.is_all_fitting(shelf, pattern)

  match @recall(shelf, pattern) {
    :kept(index) => @known.value(index).words
    :not_kept(words) => words
  }
}

// Counts the words that fit a pattern and have each letter at `at`.
pub fn Matcher.tally(edit self, shelf: Shelf, pattern: [Letter?], at: Size) -> Tally {
  proved require @is_for(shelf, pattern) and at < pattern.size
  claim is_tally(result, shelf, pattern, at)

  if tally_from_index(shelf, pattern, at) is some(tally) { return tally }
  match @recall(shelf, pattern) {
    :kept(index) => {
      edit known = @known.value(index)
      if known.tallies.first_where(each => each.0 == at) is some((_, tally)) { return tally }
      tally = count_letters(shelf, known.words, pattern, at)
      known.tallies.push((at, tally))
      tally
    }
    :not_kept(words) => count_letters(shelf, words, pattern, at)
  }
}

type Recalled = kept(index: Int) | not_kept(WordSet)

// In a key, a cell is its letter or this.
const empty: u8 = 255

spec fn pattern_of(key: [u8]) -> [Letter?] { key.map(cell => Letter.of(cell)) }

fn Matcher.recall(edit self, shelf: Shelf, pattern: [Letter?]) -> Recalled {
  proved require @is_for(shelf, pattern)
  claim match result {
    :kept(index) =>
      0 <= index < @known.entries.size and pattern_of(@known.entries[index].key) == pattern
    :not_kept(words) => words.is_all_fitting(shelf, pattern)
  }

  // With under two letters, so many words fit that they'd crowd out the rest.
  if shelf.size < min_shelf_size or pattern.count(cell => cell is not none) < 2 {
    return :not_kept(word_set.matching(shelf, pattern))
  }

  key = pattern.map(cell => if cell is some(letter) { u8(letter) } else { empty })
  if @known.find_index(key) is some(index) { return :kept(index) }

  var words = @refine(shelf, copy key) else word_set.matching(shelf, pattern)
  words.shrink_to_fit()

  // A part takes 12 bytes, and each cell may come to have a tally.
  weight = 12 * words.parts.size + 136 * pattern.size
  if weight > max_bytes / 8 { return :not_kept(words) }
  _ = @known.put(key, Known { words }, weight)
  :kept(@known.peek_index(key) else panic("the newest entry is never the one evicted"))
}

// Starts from a pattern with one letter fewer, if any is known.
fn Matcher.refine(self, shelf: Shelf, take key: List<u8>) -> WordSet? {
  proved require @is_for(shelf, pattern_of(key))
  claim if result is some(words) { words.is_all_fitting(shelf, pattern_of(key)) }

  spec whole = key
  for at in 0..key.size {
    letter = Letter.of(key[at]) else continue
    key[at] = empty
    if @known.peek_index(key) is some(index) {
      prove pattern_of(key) == pattern_of(whole).with_item_at(at, none)
      proof one_letter_more(shelf, pattern_of(whole), at, letter)
      return @known.value(index).words.with_letter(shelf, at, letter)
    }

    key[at] = letter
  }

  none
}

// The shelf has counted the words for most patterns that have under two letters.
fn tally_from_index(shelf: Shelf, pattern: [Letter?], at: Size) -> Tally? {
  proved require pattern.size == shelf.length
  claim if result is some(tally) { is_tally(tally, shelf, pattern, at) }

  first = pattern.find_where(cell => cell is not none) else return shelf.tally(at)

  if pattern[first + 1..].any(cell => cell is not none) { return none }
  letter = try pattern[first]
  if first == at {
    proof filled_cell(shelf, pattern, at, letter)
    tally_of_one(letter, shelf.tally(at)[letter])
  } else {
    shelf.tally_given(at, first, letter)
  }
}

fn count_letters(shelf: Shelf, fitting: WordSet, pattern: [Letter?], at: Size) -> Tally {
  proved require fitting.is_all_fitting(shelf, pattern) and pattern.size == shelf.length
  claim is_tally(result, shelf, pattern, at)

  letter = pattern[at] else {
    tally = fitting.tally(shelf.column(at))
    proof tally_of_fitting(shelf, fitting, pattern, at, tally)
    return tally
  }

  proof filled_cell(shelf, pattern, at, letter)
  proof fitting.size_is_count(
    shelf.size,
    id => shelf.fits(id, pattern) and letter_of(shelf.columns, id, at) == letter,
  )
  tally_of_one(letter, u32(fitting.count()))
}

fn tally_of_one(letter: Letter, count: u32) -> Tally {
  var tally: Tally = [0; 32]
  tally[letter] = count
  tally
}
