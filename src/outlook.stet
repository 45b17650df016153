// What a look across the whole grid says about the selected slot, and about where to go next.
import ./counting { count_below }
import ./grid { Crossing, Grid, Selection, Slot }
import ./letters { LetterSet }
import ./lexicon { Lexicon }
import ./matcher { Matcher }
import ./rules { letter_put, shelf_for }
import ./search { Room }
import ./survey { Stock, are_survivors }
import ./survival { is_dead, is_tightest, runs_out_first, survives, surviving_count }
import ./word_set { WordSet }

part proofs/outlook

pub type Verdict =
  | dead(Slot)
  | next(slot: Slot, surviving: Size)
  | finished  // No slot is open.

// The words are the selected slot's survivors. If it has any, each of its crossings has a room.
pub data Outlook { verdict: Verdict, words: WordSet = WordSet.new(), rooms: List<Room> = [] }

pub spec fn Outlook.is_right(self, listed: Lexicon, puzzle: Grid, selection: Selection) -> Bool {
  @verdict.is_right(listed, puzzle)
    and (every id: Int {
      @words.has(id) == survives(listed, puzzle, selection.slot, id)
    })
    and @words.size() == surviving_count(listed, puzzle, selection.slot)
    and (@words.size() == 0 or @rooms.size == selection.crossings.size)
    and @rooms.size <= selection.crossings.size
    and every k, room in @rooms {
      room.crossing == selection.crossings[k] and counts_survivors(room, listed, puzzle)
    }
}

pub spec fn Verdict.is_right(self, listed: Lexicon, puzzle: Grid) -> Bool {
  match self {
    :dead(slot) => is_dead(listed, puzzle) and runs_out_first(listed, puzzle, slot)
    :next(slot, surviving) => not is_dead(listed, puzzle)
      and is_tightest(listed, puzzle, slot)
      and surviving == surviving_count(listed, puzzle, slot)
    :finished => not is_dead(listed, puzzle) and every slot: Slot { not puzzle.has_open_slot(slot) }
  }
}

// Whether the room has just its crossing's surviving words, and counts just those.
pub spec fn counts_survivors(room: Room, listed: Lexicon, puzzle: Grid) -> Bool {
  Crossing { slot, own_at, .. } = room.crossing
  room.survivors is some(words)
    and (every id: Int { words.has(id) == survives(listed, puzzle, slot, id) })
    and every letter in 0..32 {
      room.choices[letter] == count_below(
        shelf_for(listed, slot).size,
        id => survives(listed, puzzle, slot, id) and letter_put(listed, slot, id, own_at) == letter,
      )
    }
}

pub fn of(listed: Lexicon, puzzle: Grid, selection: Selection, edit matcher: Matcher) -> Outlook {
  proved require identical(matcher.listed, listed)
  claim identical(matcher.listed, listed)
  claim result.is_right(listed, puzzle, selection)
    and result.words.is_on(shelf_for(listed, selection.slot))

  proof counting.none_pass(
    shelf_for(listed, selection.slot).size,
    id => survives(listed, puzzle, selection.slot, id),
  )
  match survey.of(listed, puzzle, edit matcher) {
    :dead(slot) => Outlook { verdict: :dead(slot) }
    :alive(stocks) => {
      verdict = where_next(stocks)
      proof sizes_are_counts(stocks, listed, puzzle)
      own = survey.find(stocks, selection.slot) else return Outlook { verdict }
      rooms = selection.crossings.map(crossing => room_in(listed, stocks, crossing))
      prove every room in rooms { counts_survivors(room, listed, puzzle) } by {
        tally_is_of_survivors(room, stocks, listed, puzzle)
      }

      Outlook { verdict, words: stocks[own].words, rooms }
    }
  }
}

// A tie goes to the first of the stocks.
fn where_next(stocks: [Stock]) -> Verdict {
  claim match result {
    :next(slot, surviving) => any first, stock in stocks {
      stock.slot == slot and stock.words.size() == surviving and every k, other in stocks {
        surviving < other.words.size() or (surviving == other.words.size() and first <= k)
      }
    }
    :finished => stocks.is_empty()
    :dead(_) => false
  }

  tightest = stocks.min_by(stock => stock.words.count()) else return :finished
  :next(tightest.slot, tightest.words.count())
}

fn room_in(listed: Lexicon, stocks: [Stock], crossing: Crossing) -> Room {
  claim result.crossing == crossing
  claim any stock in stocks {
    stock.slot == crossing.slot and result.survivors == stock.words and is_tally_of(result, listed)
  }

  k = survey.find(stocks, crossing.slot) else panic("an unfinished crossing is an open slot")
  words = stocks[k].words
  choices = words.tally(listed.shelf(crossing.slot.pattern.size).column(crossing.own_at))
  Room { crossing, accepts: LetterSet.of_tally(choices), choices, survivors: words }
}
