// Looks across the whole grid, and finds the words that survive in each open slot.
import ./grid { Crossing, Grid, Selection, Slot }
import ./letters { LetterSet }
import ./lexicon { Lexicon }
import ./matcher { Matcher }
import ./rules { letter_put, shelf_for }
import ./search
import ./shelf { Shelf, letter_of }
import ./survival { has_run_out, is_dead, is_left, is_settled, runs_out_first, survives }
import ./word_set { WordSet }
import ./counting

part proofs/survey

// An open slot, and the words that it has left.
pub data Stock { slot: Slot, words: WordSet }

// A dead grid has the slot that ran out. Otherwise each open slot has a stock, in the order that
// breaks ties.
pub type Survey = dead(Slot) | alive(List<Stock>)

pub spec fn Survey.is_right(self, listed: Lexicon, puzzle: Grid) -> Bool {
  match self {
    :dead(slot) => is_dead(listed, puzzle) and runs_out_first(listed, puzzle, slot)
    :alive(stocks) => not is_dead(listed, puzzle) and are_survivors(stocks, listed, puzzle)
  }
}

pub spec fn are_survivors(stocks: [Stock], listed: Lexicon, puzzle: Grid) -> Bool {
  are_open_slots(stocks, puzzle) and every stock in stocks {
    stock.words.is_on(shelf_for(listed, stock.slot)) and every id: Int {
      stock.words.has(id) == survives(listed, puzzle, stock.slot, id)
    }
  }
}

// Whether there's a stock for each open slot and for no other, in order.
pub spec fn are_open_slots(stocks: [Stock], puzzle: Grid) -> Bool {
  (every stock in stocks { puzzle.has_open_slot(stock.slot) })
    and (every slot: Slot {
      if puzzle.has_open_slot(slot) {
        any stock in stocks { stock.slot == slot }
      }
    })
    and every k in 0..stocks.size {
      every earlier in 0..k { stocks[earlier].slot.comes_before(stocks[k].slot) }
    }
}

// An empty cell that's number `at` in one slot, and number `other_at` in open slot number `other`.
data Link { at: Size, other: Size, other_at: Size }

// For each of a slot's cells, the letters that its words have there.
type Offers = List<LetterSet>

pub fn of(listed: Lexicon, puzzle: Grid, edit matcher: Matcher) -> Survey {
  proved require identical(matcher.listed, listed)
  claim identical(matcher.listed, listed)
  claim result.is_right(listed, puzzle)

  selections = puzzle.open_selections()
  var stocks = List<Stock>(), offers = List<Offers>()
  for k, selection in selections {
    invariant identical(matcher.listed, listed) and stocks.size == k
    invariant every done in 0..k { stocks[done].slot == selections[done].slot }
    invariant are_after(0, stocks, offers, listed, puzzle)

    shelf = listed.shelf(selection.slot.pattern.size)
    words = search.unused_words(listed, selection, edit matcher)
    prove every id: Int {
      words.has(id) == is_left(listed, puzzle, selection.slot, id, 0)
    } by {
      rules.selection_is_enough(listed, puzzle, selection, id)
    }

    offers.push(offers_of(shelf, words, letters_on(shelf)))
    stocks.push(Stock { slot: selection.slot, words })
  }

  links = selections.map(selection => links_of(selection, stocks))
  spec var rounds = 0
  loop {
    invariant are_open_slots(stocks, puzzle) and are_all_links(links, stocks, puzzle)

    // The stocks are just what the rounds so far have left.
    invariant rounds >= 0 and are_after(rounds, stocks, offers, listed, puzzle)

    // No slot ran out before the last round.
    invariant rounds == 0 or every slot: Slot { not has_run_out(listed, puzzle, slot, rounds - 1) }

    if stocks.find_where(stock => stock.words.is_empty()) is some(first) {
      proof first_empty_is_dead(first, rounds, stocks, offers, listed, puzzle)
      return :dead(stocks[first].slot)
    }

    spec (stocks_before, offers_before) = (stocks, offers)
    has_lost = play_round(listed, links, edit stocks, edit offers)
    proof one_round_more(
      rounds, links, stocks_before, offers_before, stocks, offers, listed, puzzle,
    )
    if not has_lost {
      proof survival.rest_survives(listed, puzzle, rounds)
      return :alive(stocks)
    }

    spec rounds += 1
  }
}

// Returns none for a full slot.
pub fn find(stocks: [Stock], slot: Slot) -> Size? {
  claim if result is some(k) {
    k < stocks.size and stocks[k].slot == slot
  } else {
    every stock in stocks { stock.slot != slot }
  }

  stocks.find_where(stock => stock.slot == slot)
}

fn links_of(selection: Selection, stocks: [Stock]) -> List<Link> {
  claim are_links_for(result, selection.slot, selection.crossings, stocks)

  var links = List<Link>()
  for crossing in selection.crossings {
    if selection.slot.pattern[crossing.at] is none {
      other = find(stocks, crossing.slot) else panic("an unfinished crossing is an open slot")
      links.push(Link { at: crossing.at, other, other_at: crossing.own_at })
    }
  }

  links
}

fn letters_on(shelf: Shelf) -> Offers {
  claim result.size == shelf.length
  claim every at, offered in result {
    every id in 0..shelf.size { offered.has(letter_of(shelf.columns, id, at)) }
  } by {
    counting.none_pass(
      shelf.size,
      other => letter_of(shelf.columns, other, at) == letter_of(shelf.columns, id, at),
    )
  }

  List.filled_by(shelf.length, at => LetterSet.of_tally(shelf.tally(at)))
}

// Only the possible letters are looked for.
fn offers_of(shelf: Shelf, words: WordSet, possible: Offers) -> Offers {
  proved require possible.size == shelf.length and every at, offered in possible {
    every id: Int {
      if words.has(id) { offered.has(letter_of(shelf.columns, id, at)) }
    }
  }

  claim are_offers(result, shelf, words)

  List.filled_by(shelf.length, at => words.letters_in(shelf.column(at), possible[at]))
}

// Returns whether any word was lost.
fn play_round(
  listed: Lexicon,
  links: [List<Link>],
  edit stocks: [Stock],
  edit offers: [Offers],
) -> Bool {
  proved require are_stocked(stocks, offers, listed) and links.size == stocks.size
  claim stocks.size == old stocks.size and are_stocked(stocks, offers, listed)
  claim every k, stock in stocks {
    stock.is_rest_of((old stocks)[k], links[k], old offers, listed)
  }

  claim result or every k, stock in stocks {
    every id: Int { stock.words.has(id) == (old stocks)[k].words.has(id) }
  }

  // Every slot is judged by what the others offered when the round began. With fresher letters the
  // same words would survive, but a different slot might run out first.
  before = offers.list()
  var has_lost = false
  for k in 0..stocks.size {
    // The later slots are still as they were when the round began.
    invariant every later in k..stocks.size {
      identical(stocks[later], (old stocks)[later]) and offers[later] == before[later]
    }

    shelf = listed.shelf(stocks[k].slot.pattern.size)
    if keep_offered(shelf, edit stocks[k].words, before[k], links[k], before) {
      offers[k] = offers_of(shelf, stocks[k].words, before[k])
      has_lost = true
    }
  }

  has_lost
}

// Keeps the words whose letters the linked slots offer too. Returns whether any word was lost.
fn keep_offered(
  shelf: Shelf,
  edit words: WordSet,
  own: Offers,
  links: [Link],
  all: [Offers],
) -> Bool {
  proved require words.is_on(shelf) and are_offers(own, shelf, words)
  claim every id: Int {
    words.has(id) == ((old words).has(id) and is_offered(id, shelf, links, all))
  }

  claim result or identical(words, old words)

  var has_lost = false
  for k, link in links {
    invariant every id: Int {
      words.has(id) == ((old words).has(id) and is_offered(id, shelf, links[..k], all))
    }

    allowed = all[link.other][link.other_at]
    if not allowed.has_all(own[link.at]) {
      words.keep_letters(shelf, link.at, allowed)
      has_lost = true
    }
  }

  has_lost
}
