// Looks across the whole grid, and finds the words that survive in each open slot.
import ./grid { Grid, Selection, Slot }
import ./letters { LetterSet }
import ./lexicon { Lexicon }
import ./matcher { Matcher }
import ./search
import ./shelf { Shelf }
import ./word_set { WordSet }

// An open slot, and the words that it has left.
pub data Stock { slot: Slot, words: WordSet }

// A dead grid has the slot that ran out. Otherwise each open slot has a stock, in the order that
// breaks ties.
pub type Survey = dead(Slot) | alive(List<Stock>)

// An empty cell that's number `at` in one slot, and number `other_at` in open slot number `other`.
data Link { at: Size, other: Size, other_at: Size }

// For each of a slot's cells, the letters that its words have there.
type Offers = List<LetterSet>

pub fn of(listed: Lexicon, puzzle: Grid, edit matcher: Matcher) -> Survey {
  selections = puzzle.open_selections()
  var stocks = List<Stock>(), offers = List<Offers>()
  for selection in selections {
    shelf = listed.shelf(selection.slot.pattern.size)
    words = search.unused_words(listed, selection, edit matcher)
    offers.push(offers_of(shelf, words, letters_on(shelf)))
    stocks.push(Stock { slot: selection.slot, words })
  }

  links = selections.map(selection => links_of(selection, stocks))
  loop {
    if stocks.first_where(stock => stock.words.is_empty()) is some(stock) {
      return :dead(stock.slot)
    }

    if not play_round(listed, links, edit stocks, edit offers) { return :alive(stocks) }
  }
}

// Returns none for a full slot.
pub fn find(stocks: [Stock], slot: Slot) -> Size? { stocks.find_where(stock => stock.slot == slot) }

fn links_of(selection: Selection, stocks: [Stock]) -> List<Link> {
  var links = List<Link>()
  for crossing in selection.crossings {
    if selection.slot.pattern[crossing.at] is none {
      other = find(stocks, crossing.slot) else panic("an unfinished crossing is an open slot")
      links.push(Link { at: crossing.at, other, other_at: crossing.own_at })
    }
  }

  links
}

fn letters_on(shelf: Shelf) -> Offers {
  List.filled_by(shelf.length, at => LetterSet.of_tally(shelf.tally(at)))
}

// Only the possible letters are looked for.
fn offers_of(shelf: Shelf, words: WordSet, possible: Offers) -> Offers {
  List.filled_by(shelf.length, at => words.letters_in(shelf.column(at), possible[at]))
}

// Returns whether any word was lost.
fn play_round(
  listed: Lexicon,
  links: [List<Link>],
  edit stocks: [Stock],
  edit offers: [Offers],
) -> Bool {
  // Every slot is judged by what the others offered when the round began. With fresher letters the
  // same words would survive, but a different slot might run out first.
  before = offers.list()
  var has_lost = false
  for k in 0..stocks.size {
    shelf = listed.shelf(stocks[k].slot.pattern.size)
    if keep_offered(shelf, edit stocks[k].words, before[k], links[k], before) {
      offers[k] = offers_of(shelf, stocks[k].words, before[k])
      has_lost = true
    }
  }

  has_lost
}

// Keeps the words whose letters the linked slots offer too. Returns whether any word was lost.
fn keep_offered(
  shelf: Shelf,
  edit words: WordSet,
  own: Offers,
  links: [Link],
  all: [Offers],
) -> Bool {
  var has_lost = false
  for link in links {
    allowed = all[link.other][link.other_at]
    if not allowed.has_all(own[link.at]) {
      words.keep_letters(shelf, link.at, allowed)
      has_lost = true
    }
  }

  has_lost
}
