// Rules out, 64 at a time, the candidates that can't reach a given product of choices.
//
// A letter's price says how many fewer choices it leaves a crossing than the best letter would, on
// a logarithmic scale. So a word's cost, which is the sum of its letters' prices, puts a ceiling on
// its product. All rounding is in the word's favor, so no good word is ever ruled out. A cost stops
// growing at 255.
import big { Nat }
import masks
import cpu/simd512
import ./column { Block, Tally, is_set }
import ./letters { Letter, alphabet_size }
import ./levels { is_under, level_above, level_below }
import ./merit { freedom_of, left_by }
import ./search { Room }
import ./shelf { Shelf, letter_of }
import ./word_set { Part, are_in_order, is_in, prefetch_distance }

part proofs/price_list

data Prices { at: Size, by_letter: [u8; 32] }

// A shelf is sorted, so a block has few letters in these columns, and the index says which.
const sorted_columns = 4

pub type PriceList {
  // The columns that are read first. The dearest go first, as they rule out the most.
  first: List<Prices>,
  // The sorted columns, if they have floors. They're read last, for the few blocks that are left.
  last: List<Prices>,
  // For each block, the least that any of its words costs in the `last` columns.
  floors: List<[u8; 64]>,
  // A word that costs nothing has a product whose level is at most this.
  top: Int,
}

spec fn Prices.of(self, shelf: Shelf, id: Int) -> Int {
  @by_letter[letter_of(shelf.columns, id, @at)]
}

spec fn cost_in(columns: [Prices], shelf: Shelf, id: Int) -> Int {
  claim result >= 0

  columns.sum(prices => prices.of(shelf, id))
}

pub spec fn PriceList.cost(self, shelf: Shelf, id: Int) -> Int {
  cost_in(@first, shelf, id) + cost_in(@last, shelf, id)
}

pub spec fn PriceList.is_within(self, budget: Int, shelf: Shelf, id: Int) -> Bool {
  min(@cost(shelf, id), 255) <= budget
}

spec fn are_floors(floors: [[u8; 64]], columns: [Prices], shelf: Shelf) -> Bool {
  every id in 0..min(shelf.size, 4096 * floors.size) {
    floor_of(floors, id) <= cost_in(columns, shelf, id)
  }
}

spec fn floor_of(floors: [[u8; 64]], id: Int) -> Int {
  if 0 <= id / 64 / 64 < floors.size and id >= 0 { floors[id / 64 / 64][id / 64 % 64] } else { 0 }
}

// Whether each word's cost puts a true ceiling on its product, and no floor is too high.
pub spec fn PriceList.is_fair(self, shelf: Shelf, rooms: [Room]) -> Bool {
  are_floors(@floors, @last, shelf) and every id in 0..shelf.size {
    is_under(freedom_of(shelf, rooms, id, rooms.size), @top - @cost(shelf, id))
  }
}

// `block_count` is the number of blocks that will be priced.
pub fn PriceList.new(shelf: Shelf, rooms: [Room], block_count: Size) -> PriceList {
  claim result.is_fair(shelf, rooms)

  has_floors = block_count > batch_size and block_count > shelf.block_count / 4
  var first = List<Prices>(), last = List<Prices>(), top = 0
  first.reserve(rooms.size)
  for k, room in rooms {
    invariant every id in 0..shelf.size {
      is_under(
        freedom_of(shelf, rooms, id, k),
        top - cost_in(first, shelf, id) - cost_in(last, shelf, id),
      )
    }

    spec (first_before, last_before, top_before) = (first, last, top)
    best = best_level(room.choices)
    top += best

    // If the shared cell is filled, every candidate has the best letter.
    spec var prices_paid = Prices { at: 0, by_letter: [0; 32] }
    if room.crossing.slot.pattern[room.crossing.own_at] is none {
      prices = prices_in(room, best)
      spec prices_paid = prices
      if has_floors and prices.at < sorted_columns { last.push(prices) } else { first.push(prices) }
    }

    prove every id in 0..shelf.size {
      is_under(
        freedom_of(shelf, rooms, id, k + 1),
        top - cost_in(first, shelf, id) - cost_in(last, shelf, id),
      )
    } by {
      one_room_more(
        shelf,
        rooms,
        id,
        k,
        top_before - cost_in(first_before, shelf, id) - cost_in(last_before, shelf, id),
        best - prices_paid.of(shelf, id),
      )
    }
  }

  if block_count > batch_size { first = first.sorted_by(prices => -prices.total_on(shelf)) }
  last.reverse()
  PriceList { floors: floors_of(shelf, last), first, last, top }
}

inline fn best_level(choices: Tally) -> Size {
  claim every letter in 0..32 { is_under(choices[letter], result) } by {
    levels.stays_under(choices.max() else 0, result, choices[letter], result)
  }

  level_above(choices.max() else 0)
}

inline fn prices_in(room: Room, best: Int) -> Prices {
  claim result.at == room.crossing.at
  claim every letter in 0..32 {
    is_under(room.choices[letter], best - result.by_letter[letter])
  }

  var prices = Prices { at: room.crossing.at, by_letter: [255; 32] }
  for letter, choices in room.choices {
    if choices > 0 {
      level = level_above(choices)
      prices.by_letter[letter] = u8(min(best - level, 255))
      proof levels.stays_under(choices, level, choices, best - prices.by_letter[letter])
    }
  }

  prices
}

// Words that a crossing doesn't accept are gone by now, so they aren't counted.
fn Prices.total_on(self, shelf: Shelf) -> Int {
  var total = 0
  for letter, count in shelf.tally(@at) {
    if @by_letter[letter] < 255 { total += Int(count) * Int(@by_letter[letter]) }
  }

  total
}

simd fn floors_of(shelf: Shelf, columns: [Prices]) -> List<[u8; 64]> {
  claim are_floors(result, columns, shelf)

  simd512.enable()
  if columns.is_empty() { return [] }
  var floors = List.filled(shelf.block_count.ceil_div(64), [u8(0); 64])
  for k, prices in columns {
    invariant floors.size == (shelf.block_count + 63) / 64
      and are_floors(floors, columns[..k], shelf)

    add_floors(edit floors, lowest_prices(shelf, prices))
  }

  floors
}

// Returns the price of the cheapest letter in each block.
inline fn lowest_prices(shelf: Shelf, prices: Prices) -> List<[u8; 64]> {
  claim every id in 0..shelf.size { floor_of(result, id) <= prices.of(shelf, id) }

  var lowest = List.filled(shelf.block_count.ceil_div(64), [u8(255); 64])
  for letter in 0..alphabet_size {
    invariant every id in 0..shelf.size {
      if letter_of(shelf.columns, id, prices.at) < letter {
        floor_of(lowest, id) <= prices.of(shelf, id)
      }
    }

    price = prices.by_letter[letter]
    if price == 255 { continue }
    having = shelf.blocks_with(prices.at, Letter(letter))

    lower_floors(edit lowest, having, price)
  }

  lowest
}

inline fn lower_floors(edit floors: [[u8; 64]], chosen: [u64], price: u8) {
  claim every id: Int {
    floor_of(floors, id) <= floor_of(old floors, id)
      and (not is_set(chosen, id / 64) or floor_of(floors, id) <= price)
  }

  for group, blocks in chosen {
    var row = floors[group]
    for k in 0..64 {
      row[k] = if (blocks >> k) & 1 == 1 { min(row[k], price) } else { row[k] }
    }

    floors[group] = row
  }
}

inline fn add_floors(edit floors: [[u8; 64]], more: [[u8; 64]]) {
  claim every id: Int {
    floor_of(floors, id) <= floor_of(old floors, id) + floor_of(more, id)
  }

  for group in 0..floors.size {
    var sum = floors[group]
    row = more[group]
    for k in 0..64 { sum[k] = sum[k].saturating_add(row[k]) }
    floors[group] = sum
  }
}

// Returns the most that a word can cost if its product is at least this.
pub fn PriceList.budget_for(self, product: Nat) -> u8 {
  claim result == 255 or @is_budget_for(product.value(), result)

  if product.is_zero() { 255 } else { u8(min(@top - level_below(product), 255)) }
}

// No good word is ever ruled out.
pub proof fn PriceList.over_budget_is_worse(
  self,
  shelf: Shelf,
  rooms: [Room],
  product: Int,
  budget: u8,
) {
  require @is_fair(shelf, rooms), product >= 0, budget == 255 or @is_budget_for(product, budget)
  claim every id in 0..shelf.size {
    @is_within(budget, shelf, id) or freedom_of(shelf, rooms, id, rooms.size) < product
  } by {
    freedom = freedom_of(shelf, rooms, id, rooms.size)
    if not @is_within(budget, shelf, id) and freedom >= product {
      levels.stays_under(freedom, @top - @cost(shelf, id), product, @top - budget - 1)
    }
  }
}

pub spec fn PriceList.is_budget_for(self, product: Int, budget: Int) -> Bool {
  not is_under(product, @top - budget - 1)
}

// This many blocks' costs fit in the processor's first cache.
pub const batch_size = 256

// Some of a block's words, the cost of each lane so far, and the most that it may come to.
pub data Priced { costs: [u8; 64], part: Part, allowance: u8 }

pub inline fn Priced.within(self, budget: u8) -> Part {
  claim result.block == @part.block
  claim every id: Int { result.has(id) == (@part.has(id) and @cost_of(id) <= budget) }

  Part { ..@part, lanes: @part.lanes & masks.bitmask_x64(k => @costs[k] <= budget) }
}

// Returns the words that cost more than `low`, and no more than `high`.
pub inline fn Priced.between(self, low: u8, high: u8) -> Part {
  claim every id: Int {
    result.has(id) == (@part.has(id) and low < @cost_of(id) <= high)
  }

  Part {
    ..@part,
    lanes: @part.lanes
      & masks.bitmask_x64(k => @costs[k] <= high)
      & ~masks.bitmask_x64(k => @costs[k] <= low),
  }
}

pub spec fn Priced.cost_of(self, id: Int) -> Int { @costs[id.floor_mod(64)] }

pub spec fn are_apart(priced: [Priced]) -> Bool {
  every k in 0..priced.size {
    every earlier in 0..k { priced[earlier].part.block < priced[k].part.block }
  }
}

// Fills `priced` with those of these words that are within the budget. A block is dropped as soon
// as all its words are over, so its other columns are never read.
pub simd fn PriceList.price(
  self,
  shelf: Shelf,
  parts: [Part],
  budget: u8,
  edit priced: List<Priced>,
) {
  proved require are_in_order(parts) and @has_floors_for(shelf)
  claim are_apart(priced)
  claim every each in priced {
    every id: Int {
      if each.part.has(id) { is_in(parts, id) and each.cost_of(id) <= @cost(shelf, id) }
    }
  }

  claim every id in 0..shelf.size {
    if is_in(parts, id) and @is_within(budget, shelf, id) {
      any each in priced { each.part.has(id) }
    }
  }

  priced.clear()

  // A cost of 255 may stand for any more, so that budget leaves nothing to hold back.
  for k, part in parts {
    invariant are_apart(priced)
    invariant every each in priced {
      each.costs == [0; 64] and any done in 0..k { each.part == parts[done] }
    }

    invariant every done in 0..k {
      every id in 0..shelf.size {
        if parts[done].has(id) and @is_within(budget, shelf, id) {
          is_kept(priced, id, 0, cost_in(@first, shelf, id))
        }
      }
    }

    floor = if @floors.is_empty() or budget == 255 {
      0
    } else {
      @floors[part.block >> 6][part.block & 63]
    }

    prove every id in 0..shelf.size {
      if part.has(id) { floor <= cost_in(@last, shelf, id) }
    }

    if floor <= budget {
      priced.push(Priced { costs: [0; 64], part, allowance: budget - floor })
    }
  }

  prove has_only(priced, parts, shelf, [], [])
  prove every id in 0..shelf.size {
    if is_in(parts, id) and @is_within(budget, shelf, id) {
      is_kept(priced, id, 0, cost_in(@first, shelf, id))
    }
  }

  for k, prices in @first {
    invariant are_apart(priced) and has_only(priced, parts, shelf, @first[..k], [])
    invariant every id in 0..shelf.size {
      if is_in(parts, id) and @is_within(budget, shelf, id) {
        is_kept(priced, id, cost_in(@first[..k], shelf, id), cost_in(@first, shelf, id))
      }
    }

    proof one_column_more(@first, k, shelf)
    add_column(shelf, prices, edit priced)
  }

  prove @first[..@first.size] == @first
  set_allowances(edit priced, budget)
  for k, prices in @last {
    invariant are_apart(priced) and has_only(priced, parts, shelf, @first, @last[..k])
    invariant every id in 0..shelf.size {
      if is_in(parts, id) and @is_within(budget, shelf, id) {
        is_kept(
          priced,
          id,
          cost_in(@first, shelf, id) + cost_in(@last[..k], shelf, id),
          @cost(shelf, id),
        )
      }
    }

    proof one_column_more(@last, k, shelf)
    add_column(shelf, prices, edit priced)
  }

  prove @last[..@last.size] == @last
}

inline fn set_allowances(edit priced: [Priced], budget: u8) {
  claim every k, each in old priced { priced[k] == Priced { ..each, allowance: budget } }

  for edit each in priced { each.allowance = budget }
}

pub spec fn PriceList.has_floors_for(self, shelf: Shelf) -> Bool {
  are_floors(@floors, @last, shelf)
}

// Whether `after` is `before` with a column's prices added, and without the words that are over.
spec fn is_charged(after: Priced, before: Priced, shelf: Shelf, prices: Prices) -> Bool {
  after.part.block == before.part.block and after.allowance == before.allowance and every id: Int {
    cost = min(before.cost_of(id) + prices.of(shelf, id), 255)
    after.part.has(id) == (before.part.has(id) and cost <= before.allowance)
      and (not before.part.has(id) or after.cost_of(id) == cost)
  }
}

inline fn add_column(shelf: Shelf, prices: Prices, edit priced: List<Priced>) {
  proved require are_apart(priced)
  claim are_apart(priced)
  claim every after in priced {
    any before in old priced { is_charged(after, before, shelf, prices) }
  }

  claim every before in old priced {
    every id: Int {
      if before.part.has(id)
          and min(before.cost_of(id) + prices.of(shelf, id), 255) <= before.allowance {
        any after in priced { is_charged(after, before, shelf, prices) }
      }
    }
  }

  column = shelf.column(prices.at)
  by_letter = prices.by_letter
  spec given = priced
  var kept = 0
  for k in 0..priced.size {
    invariant every i in 0..kept {
      any done in 0..k { is_charged(priced[i], given[done], shelf, prices) }
    }

    invariant every done in 0..k {
      every id: Int {
        if given[done].part.has(id)
            and min(given[done].cost_of(id) + prices.of(shelf, id), 255) <= given[done].allowance {
          any i in 0..kept { is_charged(priced[i], given[done], shelf, prices) }
        }
      }
    }

    if priced.get(k + prefetch_distance) is some(ahead) { column.prefetch(ahead.part.block) }
    after = priced[k].plus(column[priced[k].part.block], by_letter)
    prove is_charged(after, given[k], shelf, prices)
    priced[kept] = after
    kept += Int(after.part.lanes != 0)
  }

  priced.truncate(kept)
}

inline fn Priced.plus(self, cells: Block, by_letter: [u8; 32]) -> Priced {
  claim result.part.block == @part.block and result.allowance == @allowance
  claim every lane in 0..64 {
    result.costs[lane] == min(@costs[lane] + by_letter[cells[lane] & 31], 255)
      and has_bit(result.part.lanes, lane)
        == (has_bit(@part.lanes, lane) and result.costs[lane] <= @allowance)
  }

  var costs = @costs
  for lane in 0..64 {
    costs[lane] = costs[lane].saturating_add(by_letter[Int(cells[lane] & 31)])
  }

  lanes = @part.lanes & masks.bitmask_x64(lane => costs[lane] <= @allowance)
  Priced { costs, part: Part { block: @part.block, lanes }, allowance: @allowance }
}

// Returns the lowest budget that this many of the words are within, or else `highest`.
pub simd fn lowest_budget(priced: [Priced], wanted: Size, highest: u8) -> u8 {
  var low = u8(0), high = highest
  while low < high {
    middle = low + (high - low) / 2
    var count = 0
    for each in priced { count += each.within(middle).lanes.count_ones() }
    if count >= wanted { high = middle } else { low = middle + 1 }
  }

  low
}
