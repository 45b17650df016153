// The word list, with a shelf for each length that a slot can have.
import ./grid { max_side }
import ./shelf { Shelf }
import ./word_list { Pile, WordList }

pub type Lexicon { pub readonly shelves: List<Shelf> }
  tested claim @shelves.size == max_side + 1
    and every length, shelf in @shelves { shelf.length == length }

data Job { length: Size, pile: Pile, shelf: Shelf? = none }

// The cores each make a shelf at a time, and free its pile as soon as they're done with it.
pub fn Lexicon.new(take words: WordList, recent: WordList) -> Lexicon {
  var jobs = List.filled_by(max_side + 1, length => {
    Job { length, pile: replace(edit words.piles[length], Pile {}) }
  })

  // With the largest first, the cores finish at about the same time.
  jobs.sort_by(job => -job.pile.glyphs.size)
  jobs.parallel_each((_, edit job) => {
    var shelf = Shelf.new(job.length, replace(edit job.pile, Pile {}))
    shelf.mark_recent(recent.piles[job.length])
    job.shelf = shelf
  })

  jobs.sort_by(job => job.length)
  var shelves = List<Shelf>()
  for job in take jobs { shelves.push(job.shelf else panic("every job has run")) }
  Lexicon { shelves }
}

pub fn Lexicon.shelf(self, length: Size) -> read Shelf { @shelves[length] }

pub fn Lexicon.word_count(self) -> Int { @shelves.sum(shelf => shelf.size) }
