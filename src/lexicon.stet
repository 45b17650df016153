// The word list, with a shelf for each length that a slot can have.
import ./grid { max_side }
import ./shelf { Shelf }
import ./word_list { WordList }

pub type Lexicon { pub readonly shelves: List<Shelf> }
  tested claim @shelves.size == max_side + 1
    and every length, shelf in @shelves { shelf.length == length }

pub fn Lexicon.new(words: WordList, recent: WordList) -> Lexicon {
  shelves = List.filled_by(max_side + 1, length => {
    var shelf = Shelf.new(length, words.piles[length])
    shelf.mark_recent(recent.piles[length])
    shelf
  })

  Lexicon { shelves }
}

pub fn Lexicon.shelf(self, length: Size) -> read Shelf { @shelves[length] }

pub fn Lexicon.word_count(self) -> Int { @shelves.sum(shelf => shelf.size) }
