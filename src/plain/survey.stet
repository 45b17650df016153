// Looks across the whole grid, and finds the words that survive in each open slot.
import bitset { BitSet }
import ./grid { Grid, Selection, Slot }
import ../letters { alphabet_size }
import ./lexicon { Lexicon }

// An open slot, and the ids of the words that it has left.
pub data Stock { selection: Selection, ids: BitSet }

// The stocks are in the order that breaks ties.
pub type Survey = dead(Slot) | alive(List<Stock>)

pub fn of(listed: Lexicon, puzzle: Grid) -> Survey {
  var stocks = puzzle.open_selections().map(selection => {
    shelf = listed.shelf(selection.slot.pattern.size)
    var ids = shelf.matching(selection.slot.pattern)
    ids.remove_all(shelf.ids_of(selection.placed))
    Stock { selection, ids }
  })

  loop {
    if stocks.first_where(stock => stock.ids.is_empty()) is some(stock) {
      return :dead(stock.selection.slot)
    }

    after = stocks.map(stock => after_round(listed, stocks, stock))
    if after == stocks { return :alive(after) }
    stocks = after
  }
}

// A full slot has no words.
pub fn ids_in(stocks: [Stock], slot: Slot) -> BitSet {
  stock = stocks.first_where(each => each.selection.slot == slot) else return BitSet.new()
  stock.ids
}

fn after_round(listed: Lexicon, stocks: [Stock], take stock: Stock) -> Stock {
  pattern = stock.selection.slot.pattern
  shelf = listed.shelf(pattern.size)
  for crossing in stock.selection.crossings {
    if pattern[crossing.at] is not none { continue }
    others = ids_in(stocks, crossing.slot)
    other_shelf = listed.shelf(crossing.slot.pattern.size)
    for letter in 0..alphabet_size {
      if not others.has_any(other_shelf.with_letter(crossing.own_at, u8(letter))) {
        stock.ids.remove_all(shelf.with_letter(crossing.at, u8(letter)))
      }
    }
  }

  stock
}
