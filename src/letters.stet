// Turns words as people spell them into the letters that go in a grid.
import masks
import unicode

pub const alphabet_size = 26

// A is 0, and Z is 25.
pub type Letter = u8 where it < alphabet_size

// What's known of a slot, with none for each empty cell.
pub type Pattern = List<Letter?>

pub spec fn fits(word: [u8], pattern: [Letter?]) -> Bool {
  word.size == pattern.size and every at, cell in pattern { cell is none or cell == word[at] }
}

// This is `fits` for code that runs. The claims keep their own, so that one slip can't change both.
pub fn is_match(word: [u8], pattern: [Letter?]) -> Bool {
  claim result == fits(word, pattern)

  if word.size != pattern.size { return false }
  for at, cell in pattern {
    if cell is some(letter) and letter != word[at] { return false }
  }

  true
}

pub type LetterSet { bits: u32 }

// Returns the letters whose count isn't 0.
pub fn LetterSet.of_tally(tally: [u32; 32]) -> LetterSet {
  claim every letter in 0..32 { result.has(letter) == (tally[letter] != 0) }

  LetterSet { bits: masks.bitmask_x32(letter => tally[letter] != 0) }
}

pub fn LetterSet.has(self, letter: Int) -> Bool { 0 <= letter < 32 and (@bits >> letter) & 1 == 1 }

pub fn LetterSet.has_all(self, others: LetterSet) -> Bool {
  claim result == every letter in 0..32 { @has(letter) or not others.has(letter) }

  others.bits & ~@bits == 0
}

pub fn LetterSet.is_empty(self) -> Bool {
  claim result == every letter in 0..32 { not @has(letter) }

  @bits == 0
}

pub fn LetterSet.without(self, others: LetterSet) -> LetterSet {
  claim every letter in 0..32 {
    result.has(letter) == (@has(letter) and not others.has(letter))
  }

  LetterSet { bits: @bits & ~others.bits }
}

pub fn LetterSet.remove(edit self, gone: Int) {
  require 0 <= gone < 32
  claim every letter in 0..32 { @has(letter) == ((old self).has(letter) and letter != gone) }

  @bits &= ~(u32(1) << gone)
}

// Adds up the counts of the set's letters.
pub simd fn LetterSet.total_in(self, tally: [u32; 32]) -> Int {
  var total = 0
  for letter in 0..32 {
    total += if (@bits >> letter) & 1 == 1 { tally[letter] } else { 0 }
  }

  total
}

// Returns 1 for each letter in the set, and 0 for the rest, for vector code to look letters up in.
pub inline fn LetterSet.lookup_table(self) -> [u8; 32] {
  claim every letter in 0..32 { (result[letter] != 0) == @has(letter) }

  var table = [u8(0); 32]
  for letter in 0..32 { table[letter] = u8((@bits >> letter) & 1) }
  table
}

// Returns the letters that a spelling takes in a grid, so "Pé-de-meia" gives PEDEMEIA. Returns none
// if it has a character that no cell can hold, such as a digit.
pub fn of_spelling(spelling: Str) -> List<Letter>? {
  var letters = List<Letter>()
  for char in unicode.nfkd(spelling).chars {
    match char {
      'A'..='Z' => letters.push(u8(Int(char) - Int('A')))
      'a'..='z' => letters.push(u8(Int(char) - Int('a')))
      else => if not takes_no_cell(char) { return none }
    }
  }

  letters
}

// In NFKD, each accent is a character of its own, and so is the cedilla.
fn takes_no_cell(char: Char) -> Bool {
  char is ' ' | '-' | '\u{2010}' | '\'' | '’' | '.' or unicode.category(char) is :nonspacing_mark
}

pub fn text(letters: [Letter]) -> Text { letters.map(letter => letter_text(letter)).join("") }

pub fn pattern_text(pattern: [Letter?]) -> Text {
  pattern.map(cell => if cell is some(letter) { letter_text(letter) } else { "." }).join("")
}

fn letter_text(letter: Letter) -> Text { "{Char(letter + 'A')}" }
