// The word list, with a shelf for each length that a slot can have.
import ./grid { max_side }
import ./shelf { Shelf, is_in_pile }
import ./word_list { Pile, WordList }

pub type Lexicon { pub readonly shelves: List<Shelf> }
  claim @shelves.size == max_side + 1 and every length, shelf in @shelves { shelf.length == length }

// Whether the shelf has just the list's words of its length, and marks just the recent ones.
pub spec fn is_shelf_of(shelf: Shelf, words: WordList, recent: WordList) -> Bool {
  words.piles.get(shelf.length) is some(pile)
    and recent.piles.get(shelf.length) is some(recent_pile)
    and shelf.holds(pile)
    and shelf.has_spellings_in(pile)
    and every id in 0..shelf.size {
      shelf.is_marked_recent(id) == is_in_pile(shelf.columns, id, recent_pile)
    }
}

data Job { length: Size, pile: Pile, shelf: Shelf? = none }

// The cores each make a shelf at a time, and free its pile as soon as they're done with it.
pub fn Lexicon.new(take words: WordList, recent: WordList) -> Lexicon {
  require words.piles.size == max_side + 1
  claim every shelf in result.shelves { is_shelf_of(shelf, words, recent) }

  var jobs = List<Job>()
  for length, pile in take words.piles { jobs.push(Job { length, pile }) }

  // With the largest first, the cores finish at about the same time.
  jobs.sort_by(job => -job.pile.glyphs.size)
  spec given = old words
  prove every job in jobs {
    job.length < given.piles.size
      and identical(job.pile, given.piles[job.length])
      and job.shelf is none
  }

  jobs.parallel_each((k, edit job) => {
    invariant every each in jobs {
      if each.shelf is some(done) {
        done.length == each.length and is_shelf_of(done, given, recent)
      }
    }

    invariant every i in k..jobs.size {
      jobs[i].length < given.piles.size and identical(jobs[i].pile, given.piles[jobs[i].length])
    }

    job.shelf = shelf_of(job.length, replace(edit job.pile, Pile {}), recent.piles[job.length])
  })

  var shelves = List<Shelf>()
  for length in 0..max_side + 1 {
    invariant every each in jobs {
      if each.shelf is some(done) {
        done.length == each.length and is_shelf_of(done, given, recent)
      }
    }

    invariant shelves.size == length
      and every k, done in shelves { done.length == k and is_shelf_of(done, given, recent) }

    edit job = jobs.first_where(each => each.length == length) else panic("each length has a job")
    shelves.push(job.shelf.take() else panic("every job has run"))
  }

  Lexicon { shelves }
}

fn shelf_of(length: Size, take words: Pile, recent: Pile) -> Shelf {
  claim result.length == length and result.holds(words) and result.has_spellings_in(words)
  claim every id in 0..result.size {
    result.is_marked_recent(id) == is_in_pile(result.columns, id, recent)
  }

  var shelf = Shelf.new(length, words)
  shelf.mark_recent(recent)
  shelf
}

pub fn Lexicon.shelf(self, length: Size) -> read Shelf { @shelves[length] }

pub fn Lexicon.word_count(self) -> Int { @shelves.sum(shelf => shelf.size) }
