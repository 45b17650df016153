// The word list, with a shelf for each length that a slot can have.
import ./grid { max_side }
import ./shelf { Shelf, is_in_pile, is_row }
import ./word_list { Pile, WordList, entries_are_lines, entries_in, entry_in }

part proofs/lexicon

pub type Lexicon { pub readonly shelves: List<Shelf> }
  claim @shelves.size == max_side + 1 and every length, shelf in @shelves { shelf.length == length }

// Whether the shelf has just the list's words of its length, and marks just the recent ones.
pub spec fn is_shelf_of(shelf: Shelf, words: WordList, recent: WordList) -> Bool {
  words.piles.get(shelf.length) is some(pile)
    and recent.piles.get(shelf.length) is some(recent_pile)
    and shelf.holds(pile)
    and shelf.has_spellings_in(pile)
    and every id in 0..shelf.size {
      shelf.is_marked_recent(id) == is_in_pile(shelf.columns, id, recent_pile)
    }
}

data Job { length: Size, pile: Pile, shelf: Shelf? = none }

// The cores each make a shelf at a time, and free its pile as soon as they're done with it.
pub fn Lexicon.new(take words: WordList, recent: WordList) -> Lexicon {
  require words.piles.size == max_side + 1
  claim every shelf in result.shelves { is_shelf_of(shelf, words, recent) }

  var jobs = List<Job>()
  for length, pile in take words.piles { jobs.push(Job { length, pile }) }

  // With the largest first, the cores finish at about the same time.
  jobs.sort_by(job => -job.pile.glyphs.size)
  spec given = old words

  jobs.parallel_each((k, edit job) => {
    invariant every each in jobs {
      if each.shelf is some(done) {
        done.length == each.length and is_shelf_of(done, given, recent)
      }
    }

    invariant every i in k..jobs.size {
      jobs[i].length < given.piles.size and identical(jobs[i].pile, given.piles[jobs[i].length])
    }

    job.shelf = shelf_of(job.length, replace(edit job.pile, Pile {}), recent.piles[job.length])
  })

  var shelves = List<Shelf>()
  for length in 0..max_side + 1 {
    invariant every each in jobs {
      if each.shelf is some(done) {
        done.length == each.length and is_shelf_of(done, given, recent)
      }
    }

    invariant shelves.size == length
      and every k, done in shelves { done.length == k and is_shelf_of(done, given, recent) }

    edit job = jobs.first_where(each => each.length == length) else panic("each length has a job")
    shelves.push(job.shelf.take() else panic("every job has run"))
  }

  Lexicon { shelves }
}

fn shelf_of(length: Size, take words: Pile, recent: Pile) -> Shelf {
  claim result.length == length and result.holds(words) and result.has_spellings_in(words)
  claim every id in 0..result.size {
    result.is_marked_recent(id) == is_in_pile(result.columns, id, recent)
  }

  var shelf = Shelf.new(length, words)
  shelf.mark_recent(recent)
  shelf
}

pub fn Lexicon.shelf(self, length: Size) -> read Shelf { @shelves[length] }

pub fn Lexicon.word_count(self) -> Int { @shelves.sum(shelf => shelf.size) }

// Whether the line's entry has the letters of the word with this id.
pub spec fn is_line_of(line: [u8], shelf: Shelf, id: Int) -> Bool {
  entry_in(line) is some(entry) and shelf.is_word(id, entry.glyphs)
}

// A shelf that's made from two texts has just their lines' words, spellings and marks.
pub proof fn words_are_lines(
  shelf: Shelf,
  words: WordList,
  text: [u8],
  recent: WordList,
  recent_text: [u8],
) {
  require is_shelf_of(shelf, words, recent), words.is_from(text), recent.is_from(recent_text)
  require shelf.length > 0

  spec lines = text.parts('\n')
  spec recent_lines = recent_text.parts('\n')

  // No line of the shelf's length is lost.
  claim every line in lines {
    if entry_in(line) is some(entry) and entry.glyphs.size == shelf.length {
      any id in 0..shelf.size {
        is_line_of(line, shelf, id) and shelf.spellings(id).has(entry.spelling())
      }
    }
  }

  // No word or spelling is made up.
  claim every id in 0..shelf.size {
    shelf.spellings(id).size > 0 and every spelling in shelf.spellings(id) {
      any line in lines {
        is_line_of(line, shelf, id)
          and entry_in(line) is some(entry)
          and entry.spelling() == spelling
      }
    }
  }

  claim every id in 0..shelf.size {
    shelf.is_marked_recent(id) == any line in recent_lines { is_line_of(line, shelf, id) }
  }

  rows_are_lines(shelf, words.piles[shelf.length], lines)
  rows_are_lines(shelf, recent.piles[shelf.length], recent_lines)
}
