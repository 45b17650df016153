// The terms and lemmas that survey.stet's proofs use. None of this is run.
part of survey

spec fn are_offers(offers: [LetterSet], shelf: Shelf, words: WordSet) -> Bool {
  offers.size == shelf.length and every at, offered in offers {
    every letter in 0..32 {
      offered.has(letter) == words.has_letter(shelf.columns[at].blocks, letter)
    }
  }
}

// Whether each stock's words are on its shelf, and have just the letters that it offers.
spec fn are_stocked(stocks: [Stock], offers: [Offers], listed: Lexicon) -> Bool {
  offers.size == stocks.size and every k, stock in stocks {
    stock.words.is_on(shelf_for(listed, stock.slot))
      and are_offers(offers[k], shelf_for(listed, stock.slot), stock.words)
  }
}

// Whether the stocks have just what's left after these rounds.
spec fn are_after(
  rounds: Int,
  stocks: [Stock],
  offers: [Offers],
  listed: Lexicon,
  puzzle: Grid,
) -> Bool {
  are_stocked(stocks, offers, listed) and every stock in stocks {
    every id: Int {
      stock.words.has(id) == is_left(listed, puzzle, stock.slot, id, rounds)
    }
  }
}

spec fn Link.is_for(self, crossing: Crossing, stocks: [Stock]) -> Bool {
  @other < stocks.size
    and stocks[@other].slot == crossing.slot
    and @at == crossing.at
    and @other_at == crossing.own_at
}

spec fn is_at_empty_cell(crossing: Crossing, slot: Slot) -> Bool {
  crossing.at < slot.pattern.size and slot.pattern[crossing.at] is none
}

// Whether there's a link for each of these crossings whose shared cell is empty, and no other.
spec fn are_links_for(links: [Link], slot: Slot, crossings: [Crossing], stocks: [Stock]) -> Bool {
  (every link in links {
    any crossing in crossings {
      is_at_empty_cell(crossing, slot) and link.is_for(crossing, stocks)
    }
  })
    and every crossing in crossings {
      if is_at_empty_cell(crossing, slot) {
        any link in links { link.is_for(crossing, stocks) }
      }
    }
}

// The same, of all the slot's crossings in the grid.
spec fn are_links(links: [Link], slot: Slot, stocks: [Stock], puzzle: Grid) -> Bool {
  (every link in links {
    any crossing: Crossing {
      puzzle.has_unfinished_crossing(slot, crossing)
        and is_at_empty_cell(crossing, slot)
        and link.is_for(crossing, stocks)
    }
  })
    and every crossing: Crossing {
      if puzzle.has_unfinished_crossing(slot, crossing) and is_at_empty_cell(crossing, slot) {
        any link in links { link.is_for(crossing, stocks) }
      }
    }
}

spec fn are_all_links(links: [List<Link>], stocks: [Stock], puzzle: Grid) -> Bool {
  links.size == stocks.size
    and every k, stock in stocks { are_links(links[k], stock.slot, stocks, puzzle) }
}

// Whether each linked slot offers the letter that this word would give it.
spec fn is_offered(id: Int, shelf: Shelf, links: [Link], all: [Offers]) -> Bool {
  every link in links {
    link.other < all.size
      and link.other_at < all[link.other].size
      and all[link.other][link.other_at].has(letter_of(shelf.columns, id, link.at))
  }
}

spec fn Stock.is_rest_of(
  self,
  before: Stock,
  links: [Link],
  all: [Offers],
  listed: Lexicon,
) -> Bool {
  @slot == before.slot and every id: Int {
    @words.has(id)
      == (before.words.has(id) and is_offered(id, shelf_for(listed, @slot), links, all))
  }
}

proof fn first_empty_is_dead(
  first: Int,
  rounds: Int,
  stocks: [Stock],
  offers: [Offers],
  listed: Lexicon,
  puzzle: Grid,
) {
  require are_open_slots(stocks, puzzle), are_after(rounds, stocks, offers, listed, puzzle)
  require rounds == 0 or every slot: Slot { not has_run_out(listed, puzzle, slot, rounds - 1) }
  require 0 <= first < stocks.size, every id: Int { not stocks[first].words.has(id) }
  require every k in 0..first {
    any id: Int { stocks[k].words.has(id) }
  }

  claim is_dead(listed, puzzle) and runs_out_first(listed, puzzle, stocks[first].slot)

  survival.run_out_is_dead(listed, puzzle, stocks[first].slot, rounds)
}

// Going by the links and the offers is the same as going by the grid and the words.
proof fn offered_is_left(
  k: Int,
  id: Int,
  rounds: Int,
  links: [List<Link>],
  stocks: [Stock],
  offers: [Offers],
  listed: Lexicon,
  puzzle: Grid,
) {
  require rounds >= 0, 0 <= k < stocks.size, are_all_links(links, stocks, puzzle)
  require are_after(rounds, stocks, offers, listed, puzzle)

  spec slot = stocks[k].slot
  claim is_left(listed, puzzle, slot, id, rounds + 1)
    == (stocks[k].words.has(id) and is_offered(id, shelf_for(listed, slot), links[k], offers))

  prove every other, stock in stocks {
    every at in 0..stock.slot.pattern.size {
      every letter in 0..32 {
        offers[other][at].has(letter) == any word in 0..shelf_for(listed, stock.slot).size {
          is_left(listed, puzzle, stock.slot, word, rounds)
            and letter_put(listed, stock.slot, word, at) == letter
        }
      }
    }
  }
}

proof fn one_round_more(
  rounds: Int,
  links: [List<Link>],
  before: [Stock],
  offers_before: [Offers],
  stocks: [Stock],
  offers: [Offers],
  listed: Lexicon,
  puzzle: Grid,
) {
  require rounds >= 0, are_open_slots(before, puzzle), are_all_links(links, before, puzzle)
  require are_after(rounds, before, offers_before, listed, puzzle)
  require stocks.size == before.size, are_stocked(stocks, offers, listed)
  require every k, stock in stocks { stock.is_rest_of(before[k], links[k], offers_before, listed) }
  claim are_open_slots(stocks, puzzle) and are_all_links(links, stocks, puzzle)
  claim are_after(rounds + 1, stocks, offers, listed, puzzle)

  prove every k in 0..stocks.size {
    every id: Int {
      stocks[k].words.has(id) == is_left(listed, puzzle, stocks[k].slot, id, rounds + 1)
    }
  } by {
    offered_is_left(k, id, rounds, links, before, offers_before, listed, puzzle)
  }
}
