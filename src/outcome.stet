// Works out what a reply has to say: searches, looks across the grid if asked to, and ranks.
import ./counting { none_pass }
import ./letters { Letter }
import ./lexicon { Lexicon }
import ./matcher { Matcher }
import ./merit { is_theme_word }
import ./outlook { Outlook }
import ./question { Question }
import ./rank { Suggestion, are_best }
import ./rules { is_valid, shelf_for, valid_count }
import ./search { Finding, Room }
import ./shelf { Shelf }
import ./survival { survives, surviving_count }
import ./word_set { WordSet }

// What was found for a selection, and the best of its valid words. If the whole grid was looked
// across, there's an outlook too, and the best are of its surviving words.
pub data Outcome { finding: Finding, outlook: Outlook?, best: List<Suggestion> }

pub spec fn Outcome.is_right(self, listed: Lexicon, question: Question) -> Bool {
  Question { selection, look, theme } = question
  shelf = shelf_for(listed, selection.slot)
  @finding.is_right(listed, selection)
    and (every suggestion in @best { is_valid(listed, selection, suggestion.id) })
    and match look {
      :grid(puzzle) => @outlook is some(outlook)
        and outlook.is_right(listed, puzzle, selection)
        and @has_best_of(shelf, outlook.words, outlook.rooms, theme)
      :crossings => @outlook is none
        and if @finding is :valid(words, rooms) {
          @has_best_of(shelf, words, rooms, theme)
        } else {
          @best.is_empty()
        }
    }
}

pub spec fn Outcome.has_best_of(
  self,
  shelf: Shelf,
  words: WordSet,
  rooms: [Room],
  theme: [List<Letter>],
) -> Bool {
  min(words.size(), 1) <= @best.size <= words.size()
    and are_best(@best, shelf, words, rooms, theme)
    and rank.are_scored(@best, shelf, rooms)
    and rank.tell_theme_words(@best, shelf, theme)
}

// Whatever the scores are, a theme word is never buried. It doesn't come after a word that isn't
// one, and if it may be offered, it isn't left off the list in favor of one.
pub proof fn Outcome.theme_is_not_buried(self, listed: Lexicon, question: Question) {
  require @is_right(listed, question)

  spec shelf = shelf_for(listed, question.selection.slot)
  claim every k, suggestion in @best {
    if suggestion.is_theme {
      every earlier in 0..k { @best[earlier].is_theme }
    }
  }

  claim every id: Int {
    if is_theme_word(shelf, question.theme, id) and is_eligible(listed, question, id) {
      (any suggestion in @best { suggestion.id == id and suggestion.is_theme })
        or every suggestion in @best { suggestion.is_theme }
    }
  }
}

spec fn is_eligible(listed: Lexicon, question: Question, id: Int) -> Bool {
  match question.look {
    :grid(puzzle) => survives(listed, puzzle, question.selection.slot, id)
    :crossings => is_valid(listed, question.selection, id)
  }
}

// How many words could be suggested.
pub spec fn eligible_count(listed: Lexicon, question: Question) -> Int {
  match question.look {
    :grid(puzzle) => surviving_count(listed, puzzle, question.selection.slot)
    :crossings => valid_count(listed, question.selection)
  }
}

// The outcome has no more suggestions than `most`.
pub fn Outcome.new(
  listed: Lexicon,
  question: Question,
  most: Size,
  edit matcher: Matcher,
) -> Outcome {
  proved require identical(matcher.listed, listed) and most > 0
  claim identical(matcher.listed, listed)
  claim result.is_right(listed, question)
  claim result.best.size == min(most, eligible_count(listed, question))

  Question { selection, look, theme } = question
  shelf = listed.shelf(selection.slot.pattern.size)
  finding = search.find(listed, selection, edit matcher)
  proof none_pass(shelf.size, id => is_valid(listed, selection, id))
  match look {
    :crossings => {
      :valid(words, rooms) = finding else return Outcome { finding, outlook: none, best: [] }
      Outcome { best: rank.best(shelf, words, rooms, theme, most), finding, outlook: none }
    }
    :grid(puzzle) => {
      outlook = outlook.of(listed, puzzle, selection, edit matcher)
      proof survival.survivors_are_valid(listed, puzzle, selection)
      Outcome {
        best: rank.best(shelf, outlook.words, outlook.rooms, theme, most),
        finding,
        outlook,
      }
    }
  }
}
