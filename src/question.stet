// What an editor asks, once its request has been read.
import ./grid { Grid, Selection }
import ./letters { Letter }

// The whole grid is kept only if it's to be looked across.
pub type Look = crossings | grid(Grid)

// This is all that an answer depends on. The theme has only the words that fit the slot.
pub type Question {
  pub readonly selection: Selection,
  pub readonly look: Look,
  pub readonly theme: List<List<Letter>>,
}
  claim if @look is :grid(puzzle) { puzzle.has_selection(@selection) }

pub fn Question.new(
  take selection: Selection,
  take look: Look,
  take theme: List<List<Letter>>,
) -> Question {
  proved require if look is :grid(puzzle) { puzzle.has_selection(selection) }
  claim result.selection == selection and result.look == look and result.theme == theme

  Question { selection, look, theme }
}

// The id and the limit say how the answer is to be sent.
pub data GoodRequest { id: Int, limit: Size, question: Question }
