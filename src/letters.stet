// Turns words as people spell them into the letters that go in a grid.
import unicode

pub const alphabet_size = 26

// A is 0, and Z is 25.
pub type Letter = u8 where it < alphabet_size

// What's known of a slot, with none for each empty cell.
pub type Pattern = List<Letter?>

pub spec fn fits(word: [Letter], pattern: [Letter?]) -> Bool {
  word.size == pattern.size and every at, cell in pattern { cell is none or cell == word[at] }
}

// Returns the letters that a spelling takes in a grid, so "Pé-de-meia" gives PEDEMEIA. Returns none
// if it has a character that no cell can hold, such as a digit.
pub fn of_spelling(spelling: Str) -> List<Letter>? {
  var letters = List<Letter>()
  for char in unicode.nfkd(spelling).chars {
    match char {
      'A'..='Z' => letters.push(u8(Int(char) - Int('A')))
      'a'..='z' => letters.push(u8(Int(char) - Int('a')))
      else => if not takes_no_cell(char) { return none }
    }
  }

  letters
}

// In NFKD, each accent is a character of its own, and so is the cedilla.
fn takes_no_cell(char: Char) -> Bool {
  char is ' ' | '-' | '\u{2010}' | '\'' | '’' | '.' or unicode.category(char) is :nonspacing_mark
}

pub fn text(letters: [Letter]) -> Text { letters.map(letter => letter_text(letter)).join("") }

pub fn pattern_text(pattern: [Letter?]) -> Text {
  pattern.map(cell => if cell is some(letter) { letter_text(letter) } else { "." }).join("")
}

fn letter_text(letter: Letter) -> Text { "{Char(letter + 'A')}" }
