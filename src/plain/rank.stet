// Orders valid candidates by how much freedom they leave in their crossings.
import big { Nat }
import bitset { BitSet }
import ./grid { Crossing, Selection }
import ../letters { Letter, alphabet_size }
import ./lexicon { Entry, Lexicon }
import ./survey { Stock, ids_in }

// The score is the geometric mean of the number of words that each unfinished crossing could still
// take. So one tight crossing counts for more than one that's wide open. A recent word's score is
// halved.
pub data Suggestion { word: List<Letter>, entry: Entry, score: F64, is_theme: Bool }

// What a crossing could still take, which leaves out the words that are already in the grid.
data Room {
  at: Size,
  own_at: Size,
  length: Size,
  ids: BitSet,
  // How many of those words have each letter in the shared cell.
  count_by_letter: List<Size>,
}

// A merit is twice the word's score, to the power of the number of rooms. It's a whole number, so
// rounding never breaks a tie.
data Candidate { id: Size, merit: Nat, is_recent: Bool, is_theme: Bool }

// Returns the best of the words with these ids, best first. Given stocks, a crossing's choices are
// just the words in its stock.
pub fn best(
  listed: Lexicon,
  selection: Selection,
  ids: [Size],
  theme: [List<Letter>],
  limit: Size,
  stocks: List<Stock>? = none,
) -> List<Suggestion> {
  claim result.size == min(limit, ids.size)
  claim every suggestion in result {
    any id in ids {
      suggestion.word == listed.shelves[selection.slot.pattern.size].words.key_at(id)
    }
  }

  shelf = listed.shelf(selection.slot.pattern.size)
  rooms = selection.crossings.map(crossing => room_in(listed, crossing, selection.placed, stocks))
  root = max(rooms.size, 1)
  var leaders = List<Candidate>()
  for id in ids {
    is_recent = shelf.words.value_at(id).is_recent
    merit = freedom(rooms, id, shelf.words.key_at(id)).shl(if is_recent { 0 } else { root })
    is_theme = theme.has(shelf.words.key_at(id))
    keep_if_good_enough(edit leaders, Candidate { id, merit, is_recent, is_theme }, limit)
  }

  leaders.map(candidate => {
    Suggestion {
      word: shelf.words.key_at(candidate.id),
      entry: shelf.words.value_at(candidate.id),
      score: score_for(candidate.merit, root),
      is_theme: candidate.is_theme,
    }
  })
}

fn score_for(merit: Nat, root: Size) -> F64 {
  rounded = merit.to_integer().to_float() else panic("no test has that many words")
  rounded.pow(1.0 / F64(root)) / 2.0
}

// Keeps `leaders` in order, best first, and no longer than the limit.
fn keep_if_good_enough(edit leaders: List<Candidate>, candidate: Candidate, limit: Size) {
  proved require leaders.size <= limit
  claim leaders.size == min(limit, old leaders.size + 1)
  claim every leader in leaders {
    leader.id == candidate.id or any before in old leaders { before.id == leader.id }
  }

  var at = leaders.size
  while at > 0 and candidate.is_better_than(leaders[at - 1]) { at -= 1 }
  if at < limit {
    leaders.insert(at, candidate)
    leaders.truncate(limit)
  }
}

// A theme word beats any other. A tie goes to a word that isn't recent, and then to the one that
// comes first in the list.
fn Candidate.is_better_than(self, other: Candidate) -> Bool {
  if @is_theme != other.is_theme { return @is_theme }
  if @merit != other.merit { return @merit.compare(other.merit) > 0 }
  if @is_recent != other.is_recent { other.is_recent } else { @id < other.id }
}

fn room_in(
  listed: Lexicon,
  crossing: Crossing,
  placed: [List<Letter>],
  stocks: List<Stock>?,
) -> Room {
  Crossing { slot, at, own_at } = crossing
  shelf = listed.shelf(slot.pattern.size)
  var ids = shelf.matching(slot.pattern)
  ids.remove_all(shelf.ids_of(placed))
  if stocks is some(surviving) { ids = ids_in(surviving, slot) }
  count_by_letter =
    List.filled_by(alphabet_size, letter => ids.count_shared(shelf.with_letter(own_at, u8(letter))))
  Room { at, own_at, length: slot.pattern.size, ids, count_by_letter }
}

fn freedom(rooms: [Room], id: Size, word: [Letter]) -> Nat {
  var product = Nat.from_u64(1)
  for room in rooms {
    product = product.mul(Nat.from_u64(u64(room.left_by(id, word))))
  }

  product
}

// Once a word is in the slot, the crossing can't take that word either.
fn Room.left_by(self, id: Size, word: [Letter]) -> Int {
  counts_itself = word.size == @length and word[@own_at] == word[@at] and @ids.has(id)
  @count_by_letter[word[@at]] - Int(counts_itself)
}
