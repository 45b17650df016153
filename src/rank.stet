// Orders valid candidates by how much freedom they leave in their crossings, with theme words
// first.
import big { Nat }
import ./counting { count_distinct }
import ./grid { max_side }
import ./letters { Letter }
import ./levels
import ./merit { freedom_of, is_better, is_theme_word, merit_of, outranks }
import ./price_list { PriceList, Priced, are_apart, batch_size }
import ./search { Room }
import ./shelf { Shelf, letter_of }
import ./word_set { Part, WordSet, are_in_order, is_in }

// The score is the geometric mean of the number of words that each unfinished crossing could still
// take. So one tight crossing counts for more than one that's wide open. A recent word's score is
// halved.
pub data Suggestion { id: Size, score: F64, is_theme: Bool }

// Candidates are compared by their merits, which are whole numbers, so rounding never breaks a tie.
data Candidate { id: Size, merit: Nat }

// Whether these are the best of the words, best first.
pub spec fn are_best(
  best: [Suggestion],
  shelf: Shelf,
  words: WordSet,
  rooms: [Room],
  theme: [List<Letter>],
) -> Bool {
  (every suggestion in best { words.has(suggestion.id) })
    and (every k in 0..best.size {
      every earlier in 0..k {
        best[earlier].id != best[k].id
          and not outranks(shelf, rooms, theme, best[k].id, best[earlier].id)
      }
    })
    // No word that was left off the list is better than one that's on it.
    and every id: Int {
      if words.has(id) and every suggestion in best { suggestion.id != id } {
        every suggestion in best { not outranks(shelf, rooms, theme, id, suggestion.id) }
      }
    }
}

// Whether each suggestion says rightly if it's a theme word.
pub spec fn tell_theme_words(best: [Suggestion], shelf: Shelf, theme: [List<Letter>]) -> Bool {
  every suggestion in best {
    suggestion.is_theme == is_theme_word(shelf, theme, suggestion.id)
  }
}

pub spec fn are_scored(best: [Suggestion], shelf: Shelf, rooms: [Room]) -> Bool {
  every suggestion in best {
    any merit: Nat {
      merit.value() == merit_of(shelf, rooms, suggestion.id)
        and identical(suggestion.score, score_for(merit, max(rooms.size, 1)))
    }
  }
}

// Returns half of the merit's root. The merit itself may be too large for a float.
fn score_for(merit: Nat, root: Size) -> F64 {
  (top, shift) = levels.split(merit, 53)
  ((F64(top).log2() + F64(shift)) / F64(root) - 1.0).exp2()
}

// Returns the best of these words, best first. A theme word beats any other.
pub fn best(
  shelf: Shelf,
  words: WordSet,
  rooms: [Room],
  theme: [List<Letter>],
  limit: Size,
) -> List<Suggestion> {
  proved require words.is_on(shelf)
  claim result.size == min(limit, words.size())
  claim are_best(result, shelf, words, rooms, theme)
  claim are_scored(result, shelf, rooms) and tell_theme_words(result, shelf, theme)

  if theme.is_empty() {
    return best_by_merit(shelf, words, rooms, limit, is_theme: false)
  }

  (themed, others) = split_by_theme(shelf, words, theme)
  first = best_by_merit(shelf, themed, rooms, limit, is_theme: true)
  first + best_by_merit(shelf, others, rooms, limit - first.size, is_theme: false)
}

spec fn is_split(
  themed: WordSet,
  others: WordSet,
  shelf: Shelf,
  words: WordSet,
  theme: [List<Letter>],
) -> Bool {
  every id: Int {
    themed.has(id) == (words.has(id) and is_theme_word(shelf, theme, id))
      and others.has(id) == (words.has(id) and not is_theme_word(shelf, theme, id))
  }
}

// Returns those of the words that are in the theme, and then the others.
fn split_by_theme(shelf: Shelf, words: WordSet, theme: [List<Letter>]) -> (WordSet, WordSet) {
  proved require words.is_on(shelf)
  claim is_split(result.0, result.1, shelf, words, theme)
  claim result.0.size() + result.1.size() == words.size()

  var themed = WordSet.new(), others = copy words
  for k, word in theme {
    invariant is_split(themed, others, shelf, words, theme[..k])

    if word.size == shelf.length and shelf.find(word) is some(id) and others.contains(id) {
      others.remove(id)
      themed.add(id)
    }
  }

  proof words.sizes_add_up(themed, others, shelf.size)
  (themed, others)
}

// Either all of these words are theme words, or none is.
fn best_by_merit(
  shelf: Shelf,
  words: WordSet,
  rooms: [Room],
  limit: Size,
  is_theme: Bool,
) -> List<Suggestion> {
  require rooms.size <= max_side
  proved require words.is_on(shelf)
  claim result.size == min(limit, words.size())
  claim are_best(result, shelf, words, rooms, []) and are_scored(result, shelf, rooms)
  claim every suggestion in result { suggestion.is_theme == is_theme }
  claim every id: Int {
    if words.has(id) and result.size < limit {
      any suggestion in result { suggestion.id == id }
    }
  }

  if limit == 0 { return [] }
  contest = Contest { shelf, rooms, limit, root: max(rooms.size, 1) }
  var leaders = List<Candidate>()
  leaders.reserve(limit + 1)
  if words.parts.size <= limit and words.count() <= 2 * limit {
    contest.enter_all(edit leaders, words.parts)
  } else {
    contest.enter_promising(edit leaders, words.parts)
  }

  proof contest.count_leaders(leaders, words)
  leaders.map(leader => Suggestion {
    id: leader.id,
    score: score_for(leader.merit, contest.root),
    is_theme,
  })
}

type Contest { shelf: read Shelf, rooms: [Room], limit: Size, root: Size }
  claim @limit > 0 and @rooms.size <= max_side and @root == max(@rooms.size, 1)

// Whether these are different words, in order, with the right merits, and not too many.
spec fn Contest.is_ranking(self, leaders: [Candidate]) -> Bool {
  leaders.size <= @limit
    and (every leader in leaders { leader.merit.value() == merit_of(@shelf, @rooms, leader.id) })
    and every k in 0..leaders.size {
      every earlier in 0..k {
        leaders[earlier].id != leaders[k].id
          and not is_better(@shelf, @rooms, leaders[k].id, leaders[earlier].id)
      }
    }
}

spec fn is_leader(leaders: [Candidate], id: Int) -> Bool {
  any leader in leaders { leader.id == id }
}

// Whether the word needs no more thought, as it's a leader or there are enough that are as good.
spec fn Contest.is_settled(self, leaders: [Candidate], id: Int) -> Bool {
  is_leader(leaders, id)
    or (leaders.size == @limit
      and every leader in leaders { not is_better(@shelf, @rooms, id, leader.id) })
}

// Whether every word that was settled still is.
spec fn Contest.follows(self, leaders: [Candidate], before: [Candidate]) -> Bool {
  every id: Int {
    if @is_settled(before, id) { @is_settled(leaders, id) }
  }
}

// Whether the leaders are from these parts, and all their words are settled.
spec fn Contest.is_over(self, leaders: [Candidate], parts: [Part]) -> Bool {
  @is_ranking(leaders) and (every leader in leaders { is_in(parts, leader.id) }) and every id: Int {
    if is_in(parts, id) { @is_settled(leaders, id) }
  }
}

proof fn Contest.count_leaders(self, leaders: [Candidate], words: WordSet) {
  require @is_over(leaders, words.parts), words.is_on(@shelf)
  claim leaders.size == min(@limit, words.size())

  ids = leaders.map(leader => leader.id)
  words.size_is_count(@shelf.size, id => words.has(id))
  count_distinct(@shelf.size, ids, ids.size)
}

fn Contest.enter_all(self, edit leaders: List<Candidate>, parts: [Part]) {
  proved require leaders.is_empty() and are_in_order(parts) and @has_all(parts)
  claim @is_over(leaders, parts)

  for part in parts { @enter(edit leaders, part) }
}

spec fn Contest.has_all(self, parts: [Part]) -> Bool {
  every id: Int {
    if is_in(parts, id) { id < @shelf.size }
  }
}

// Works out exact merits only for the words whose cost gives them a chance of being leaders.
simd fn Contest.enter_promising(self, edit leaders: List<Candidate>, parts: [Part]) {
  proved require leaders.is_empty() and are_in_order(parts) and @has_all(parts)
  claim @is_over(leaders, parts)

  prices = PriceList.new(@shelf, @rooms, parts.size)
  var priced = List<Priced>(), budget = u8(255), start: Size = 0
  priced.reserve(min(parts.size, batch_size))
  while start < parts.size {
    invariant start <= parts.size and @is_over(leaders, parts[..start])
    invariant @is_safe(budget, prices, leaders)

    end = min(start + batch_size, parts.size)
    prices.price(@shelf, parts[start..end], budget, edit priced)

    // The cheapest words go first, since they'll probably put most of the others out of reach.
    cheap = price_list.lowest_budget(priced, @limit, budget)
    budget = @enter_priced(edit leaders, prices, priced, cheap)
    start = end
  }
}

// Whether every word that's over the budget is settled.
spec fn Contest.is_safe(self, budget: Int, prices: PriceList, leaders: [Candidate]) -> Bool {
  every id in 0..@shelf.size {
    prices.is_within(budget, @shelf, id) or @is_settled(leaders, id)
  }
}

spec fn is_priced(priced: [Priced], id: Int) -> Bool {
  any each in priced { each.part.has(id) }
}

// Enters the words that are within `cheap`, and then any others that still have a chance. Returns
// the budget that's left.
inline fn Contest.enter_priced(
  self,
  edit leaders: List<Candidate>,
  prices: PriceList,
  priced: [Priced],
  cheap: u8,
) -> u8 {
  proved require @is_ranking(leaders) and prices.is_fair(@shelf, @rooms) and are_apart(priced)
  proved require every each in priced {
    every id: Int {
      if each.part.has(id) {
        id < @shelf.size
          and not is_leader(leaders, id)
          and each.cost_of(id) <= prices.cost(@shelf, id)
      }
    }
  }

  claim @is_ranking(leaders)
    and @follows(leaders, old leaders)
    and @is_safe(result, prices, leaders)
  claim every leader in leaders {
    is_leader(old leaders, leader.id) or is_priced(priced, leader.id)
  }

  claim every id: Int {
    if is_priced(priced, id) { @is_settled(leaders, id) }
  }

  for k, each in priced {
    invariant every leader in leaders {
      is_leader(old leaders, leader.id) or any done in 0..k {
        priced[done].part.has(leader.id) and priced[done].cost_of(leader.id) <= cheap
      }
    }

    invariant every done in 0..k {
      every id: Int {
        if priced[done].part.has(id) and priced[done].cost_of(id) <= cheap {
          @is_settled(leaders, id)
        }
      }
    }

    part = each.within(cheap)
    if part.lanes != 0 { @enter(edit leaders, part) }
  }

  var budget = @budget_in(prices, leaders)
  if budget <= cheap { return budget }
  spec first_leaders = leaders

  for k, each in priced {
    invariant @is_ranking(leaders)
      and @follows(leaders, first_leaders)
      and @is_safe(budget, prices, leaders)
    invariant every leader in leaders {
      is_leader(first_leaders, leader.id) or any done in 0..k { priced[done].part.has(leader.id) }
    }

    part = each.between(cheap, budget)
    if part.lanes != 0 {
      @enter(edit leaders, part)
      budget = @budget_in(prices, leaders)
    }
  }

  budget
}

fn Contest.budget_in(self, prices: PriceList, leaders: [Candidate]) -> u8 {
  proved require @is_ranking(leaders) and prices.is_fair(@shelf, @rooms)
  claim @is_safe(result, prices, leaders)

  last = leaders.get(@limit - 1) else return 255
  least_freedom = last.merit.shr(@root)
  budget = prices.budget_for(least_freedom)
  proof prices.over_budget_is_worse(@shelf, @rooms, least_freedom.value(), budget)
  budget
}

fn Contest.enter(self, edit leaders: List<Candidate>, part: Part) {
  proved require @is_ranking(leaders)
  proved require every id: Int {
    if part.has(id) { id < @shelf.size and not is_leader(leaders, id) }
  }

  claim @is_ranking(leaders) and @follows(leaders, old leaders)
  claim every leader in leaders { is_leader(old leaders, leader.id) or part.has(leader.id) }
  claim every id: Int {
    if part.has(id) { @is_settled(leaders, id) }
  }

  var rest = part
  while rest.lanes != 0 {
    invariant every leader in leaders {
      is_leader(old leaders, leader.id) or (part.has(leader.id) and not rest.has(leader.id))
    }

    invariant every id: Int {
      if rest.has(id) { part.has(id) } else { not part.has(id) or @is_settled(leaders, id) }
    }

    id = rest.take_first()
    @keep_if_good_enough(edit leaders, Candidate { id, merit: @merit(id) })
  }
}

// Keeps `leaders` in order, best first, and no longer than the limit.
fn Contest.keep_if_good_enough(self, edit leaders: List<Candidate>, take candidate: Candidate) {
  proved require @is_ranking(leaders) and not is_leader(leaders, candidate.id)
  proved require candidate.merit.value() == merit_of(@shelf, @rooms, candidate.id)
  claim leaders.size == min(@limit, old leaders.size + 1)
  claim every leader in leaders {
    leader.id == candidate.id or is_leader(old leaders, leader.id)
  }

  claim @is_ranking(leaders)
    and @follows(leaders, old leaders)
    and @is_settled(leaders, candidate.id)

  var at = leaders.size
  while at > 0 and candidate.is_better_than(leaders[at - 1], @shelf) {
    invariant 0 <= at <= leaders.size
      and every k in at..leaders.size { is_better(@shelf, @rooms, candidate.id, leaders[k].id) }

    at -= 1
  }

  prove every k in 0..at { not is_better(@shelf, @rooms, candidate.id, leaders[k].id) }
  if at < @limit {
    leaders.insert(at, candidate)
    leaders.truncate(@limit)
  }
}

// A tie goes to a word that isn't recent, and then to the one that comes first in the list.
inline fn Candidate.is_better_than(self, other: Candidate, shelf: Shelf) -> Bool {
  order = @merit.compare(other.merit)
  if order != 0 { return order > 0 }
  if shelf.is_recent(@id) != shelf.is_recent(other.id) { return shelf.is_recent(other.id) }
  shelf.is_listed_before(@id, other.id)
}

fn Contest.merit(self, id: Size) -> Nat {
  proved require id < @shelf.size
  claim result.value() == merit_of(@shelf, @rooms, id)

  // As many counts as will fit are multiplied in one machine word, which is often all of them.
  var run = if @shelf.is_recent(id) { u64(1) } else { u64(1) << @root }, earlier: Nat? = none
  proof big.power_of_two_is_shift(@root)
  spec start = run
  for k, room in @rooms {
    invariant value_of(earlier) * run == start * freedom_of(@shelf, @rooms, id, k)

    choices = room.choices[@shelf.letter(id, room.crossing.at)]
    left = u64(choices - u32(could_cross_itself(@shelf, room, id)))
    run = run.checked_mul(left) else {
      earlier = times(earlier, run)
      left
    }
  }

  times(earlier, run)
}

// A product of no numbers is none, which needs no memory.
spec fn value_of(product: Nat?) -> Int {
  if product is some(number) { number.value() } else { 1 }
}

inline fn times(product: Nat?, factor: u64) -> Nat {
  claim result.value() == value_of(product) * factor

  if product is some(number) { number.mul(Nat.from_u64(factor)) } else { Nat.from_u64(factor) }
}

// Once a word is in the slot, the crossing can't take that word either.
inline fn could_cross_itself(shelf: Shelf, room: Room, id: Size) -> Bool {
  proved require id < shelf.size
  claim result
    == (shelf.fits(id, room.crossing.slot.pattern)
      and letter_of(shelf.columns, id, room.crossing.own_at)
        == letter_of(shelf.columns, id, room.crossing.at)
      and if room.survivors is some(words) { words.has(id) } else { true })

  pattern = room.crossing.slot.pattern
  if pattern.size != shelf.length { return false }
  if shelf.letter(id, room.crossing.own_at) != shelf.letter(id, room.crossing.at) { return false }
  for at, cell in pattern {
    if cell is some(letter) and letter != shelf.letter(id, at) { return false }
  }

  if room.survivors is some(words) { words.contains(id) } else { true }
}
