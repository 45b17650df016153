// What a look across the whole grid says about the selected slot, and about where to go next.
import ./grid { Crossing, Grid, Selection, Slot }
import ./letters { LetterSet }
import ./lexicon { Lexicon }
import ./matcher { Matcher }
import ./search { Room }
import ./survey { Stock }
import ./word_set { WordSet }

pub type Verdict =
  | dead(Slot)
  | next(slot: Slot, surviving: Size)
  | finished  // No slot is open.

// The words are the selected slot's survivors. If it has any, each of its crossings has a room.
pub data Outlook { verdict: Verdict, words: WordSet = WordSet.new(), rooms: List<Room> = [] }

pub fn of(listed: Lexicon, puzzle: Grid, selection: Selection, edit matcher: Matcher) -> Outlook {
  match survey.of(listed, puzzle, edit matcher) {
    :dead(slot) => Outlook { verdict: :dead(slot) }
    :alive(stocks) => {
      verdict = where_next(stocks)
      own = survey.find(stocks, selection.slot) else return Outlook { verdict }
      rooms = selection.crossings.map(crossing => room_in(listed, stocks, crossing))
      Outlook { verdict, words: stocks[own].words, rooms }
    }
  }
}

// A tie goes to the first of the stocks.
fn where_next(stocks: [Stock]) -> Verdict {
  tightest = stocks.min_by(stock => stock.words.count()) else return :finished
  :next(tightest.slot, tightest.words.count())
}

fn room_in(listed: Lexicon, stocks: [Stock], crossing: Crossing) -> Room {
  k = survey.find(stocks, crossing.slot) else panic("an unfinished crossing is an open slot")
  words = stocks[k].words
  choices = words.tally(listed.shelf(crossing.slot.pattern.size).column(crossing.own_at))
  Room { crossing, accepts: LetterSet.of_tally(choices), choices, survivors: words }
}
