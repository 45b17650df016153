// Orders valid candidates by how much freedom they leave in their crossings.
import ./price_list { PriceList, Priced, batch_size }
import ./search { Room }
import ./shelf { Shelf }
import ./word_set { Part, WordSet }

const recent_factor = 0.5

// The score is the geometric mean of the number of words that each unfinished crossing could still
// take. So one tight crossing counts for more than one that's wide open. A recent word's score is
// multiplied by `recent_factor`.
pub data Suggestion { id: Size, score: F64 }

// Candidates are compared by the product of their counts, before its root is taken, so that
// rounding doesn't break ties. The product is exact up to 2^53.
data Candidate { id: Size, product: F64 }

// Returns the best of these words, best first.
pub fn best(shelf: Shelf, words: WordSet, rooms: [Room], limit: Size) -> List<Suggestion> {
  tested claim result.size == min(limit, words.count())
  tested claim every suggestion in result { words.has(suggestion.id) }

  if limit == 0 { return [] }
  root = max(rooms.size, 1)
  var contest = Contest { shelf, rooms, limit, markdown: recent_factor.powi(root) }
  contest.leaders.reserve(limit + 1)
  if words.parts.size <= limit and words.count() <= 2 * limit {
    for part in words.parts { contest.enter(part) }
  } else {
    contest.enter_promising(words.parts)
  }

  contest.leaders.map(leader => {
    Suggestion { id: leader.id, score: leader.product.pow(1.0 / F64(root)) }
  })
}

type Contest {
  shelf: read Shelf,
  rooms: [Room],
  limit: Size,
  markdown: F64,
  leaders: List<Candidate> = [],
}

// Works out exact products only for the words whose cost gives them a chance of being leaders.
simd fn Contest.enter_promising(edit self, parts: [Part]) {
  prices = PriceList.new(@shelf, @rooms, parts.size)
  var priced = List<Priced>(), budget = u8(255)
  priced.reserve(min(parts.size, batch_size))
  for batch in parts.chunks(batch_size) {
    prices.price(@shelf, batch, budget, edit priced)

    // The cheapest words go first, since they'll probably put most of the others out of reach.
    cheap = price_list.lowest_budget(priced, @limit, budget)
    for edit each in priced {
      part = each.within(cheap)
      each.part.lanes &= ~part.lanes
      if part.lanes != 0 { @enter(part) }
    }

    budget = prices.budget_for(@product_to_match())
    if budget <= cheap { continue }
    for each in priced {
      part = each.within(budget)
      if part.lanes != 0 {
        @enter(part)
        budget = prices.budget_for(@product_to_match())
      }
    }
  }
}

fn Contest.product_to_match(self) -> F64 { @leaders.get(@limit - 1)?.product else 0.0 }

fn Contest.enter(edit self, part: Part) {
  part.each_id(id => {
    product = freedom(@shelf, @rooms, id) * if @shelf.is_recent(id) { @markdown } else { 1.0 }
    keep_if_good_enough(@shelf, edit @leaders, Candidate { id, product }, @limit)
  })
}

// Keeps `leaders` in order, best first, and no longer than the limit.
fn keep_if_good_enough(
  shelf: Shelf,
  edit leaders: List<Candidate>,
  candidate: Candidate,
  limit: Size,
) {
  require leaders.size <= limit
  claim leaders.size == min(limit, old leaders.size + 1)
  claim every leader in leaders {
    leader.id == candidate.id or any before in old leaders { before.id == leader.id }
  }

  var at = leaders.size
  while at > 0 and candidate.is_better_than(leaders[at - 1], shelf) { at -= 1 }
  if at < limit {
    leaders.insert(at, candidate)
    leaders.truncate(limit)
  }
}

// A tie goes to a word that isn't recent, and then to the one that comes first in the list.
inline fn Candidate.is_better_than(self, other: Candidate, shelf: Shelf) -> Bool {
  if @product != other.product { return @product > other.product }
  if shelf.is_recent(@id) != shelf.is_recent(other.id) { return shelf.is_recent(other.id) }
  shelf.is_listed_before(@id, other.id)
}

fn freedom(shelf: Shelf, rooms: [Room], id: Size) -> F64 {
  var product = 1.0
  for room in rooms {
    choices = room.choices[shelf.letter(id, room.crossing.at)]
    product *= F64(choices - u32(could_cross_itself(shelf, room, id)))
  }

  product
}

// Once a word is in the slot, the crossing can't take that word either.
inline fn could_cross_itself(shelf: Shelf, room: Room, id: Size) -> Bool {
  pattern = room.crossing.slot.pattern
  if pattern.size != shelf.length { return false }
  if shelf.letter(id, room.crossing.own_at) != shelf.letter(id, room.crossing.at) { return false }
  for at, cell in pattern {
    if cell is some(letter) and letter != shelf.letter(id, at) { return false }
  }

  true
}
