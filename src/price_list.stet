// Rules out, 64 at a time, the candidates that can't reach a given product of choices.
//
// A letter's price says how many fewer choices it leaves a crossing than the best letter would, on
// a logarithmic scale. So a word's cost, which is the sum of its letters' prices, puts a ceiling on
// its product. All rounding is in the word's favor, so no good word is ever ruled out.
import masks
import cpu/simd512
import ./letters { Letter, alphabet_size }
import ./search { Room }
import ./shelf { Shelf }
import ./word_set { Part, look_ahead }

// Halving a product adds this much to the cost. A cost stops growing at 255.
const steps_per_bit = 10

data Prices { at: Size, by_letter: [u8; 32] }

// A shelf is sorted, so a block has few letters in these columns, and the index says which.
const sorted_columns = 4

pub type PriceList {
  // The columns that are read first. The dearest go first, as they rule out the most.
  first: List<Prices>,
  // The sorted columns, if they have floors. They're read last, for the few blocks that are left.
  last: List<Prices>,
  // For each block, the least that any of its words costs in the `last` columns.
  floors: List<[u8; 64]>,
  // A word that costs nothing has a product whose level is at most this.
  top: Int,
}

// `block_count` is the number of blocks that will be priced.
pub fn PriceList.new(shelf: Shelf, rooms: [Room], block_count: Size) -> PriceList {
  has_floors = block_count > batch_size and block_count > shelf.block_count / 4
  var first = List<Prices>(), last = List<Prices>(), top = 0
  first.reserve(rooms.size)
  for room in rooms {
    best = level_above(room.choices.max() else 0)
    top += best

    // If the shared cell is filled, every candidate has the best letter.
    if room.crossing.slot.pattern[room.crossing.own_at] is not none { continue }
    var prices = Prices { at: room.crossing.at, by_letter: [255; 32] }
    for letter in 0..alphabet_size {
      choices = room.choices[letter]
      if choices > 0 {
        prices.by_letter[letter] = u8(min(best - level_above(choices), 255))
      }
    }

    if has_floors and prices.at < sorted_columns { last.push(prices) } else { first.push(prices) }
  }

  if block_count > batch_size { first = first.sorted_by(prices => -prices.total_on(shelf)) }
  last.reverse()
  PriceList { floors: floors_of(shelf, last), first, last, top }
}

// Words that a crossing doesn't accept are gone by now, so they aren't counted.
fn Prices.total_on(self, shelf: Shelf) -> Int {
  var total = 0
  for letter, count in shelf.tally(@at) {
    if @by_letter[letter] < 255 { total += Int(count) * Int(@by_letter[letter]) }
  }

  total
}

simd fn floors_of(shelf: Shelf, columns: [Prices]) -> List<[u8; 64]> {
  simd512.enable()
  if columns.is_empty() { return [] }
  var floors = List.filled(shelf.block_count.ceil_div(64), [u8(0); 64])
  for prices in columns {
    var lowest = List.filled(floors.size, [u8(255); 64])
    for letter in 0..alphabet_size {
      price = prices.by_letter[letter]
      if price == 255 { continue }
      for group, blocks in shelf.blocks_with(prices.at, Letter(letter)) {
        var row = lowest[group]
        for k in 0..64 {
          row[k] = if (blocks >> k) & 1 == 1 { min(row[k], price) } else { row[k] }
        }

        lowest[group] = row
      }
    }

    for group, edit sum in floors {
      row = lowest[group]
      for k in 0..64 { sum[k] = sum[k].saturating_add(row[k]) }
    }
  }

  floors
}

// Returns the most that a word can cost if its product is at least this.
pub fn PriceList.budget_for(self, product: F64) -> u8 {
  if product == 0.0 { 255 } else { u8(min(@top - level_below(product), 255)) }
}

// A number's level is its logarithm in steps. These tables have a whole number of steps just below
// and just above it, for each value of the top eight bits of a float's fraction. The margin is far
// more than a product's rounding errors.
const margin = 1e-6
const fractions_below: List<i8> = List.filled_by(256, k => whole((level(k) - margin).floor()))
const fractions_above: List<i8> = List.filled_by(256, k => whole(level(k + 1).ceil()))

fn level(fraction: Int) -> F64 { (1.0 + F64(fraction) / 256.0).log2() * F64(steps_per_bit) }

fn whole(steps: F64) -> i8 { i8(steps.to_int() else panic("a level is finite")) }

inline fn level_by(fractions: [i8], x: F64) -> Int {
  bits = x.bits()
  (Int(bits >> 52) - 1023) * steps_per_bit + fractions[Int((bits >> 44) & 255)]
}

inline fn level_above(choices: u32) -> Int { level_by(fractions_above, F64(max(choices, 1))) }

inline fn level_below(product: F64) -> Int { level_by(fractions_below, product) }

// This many blocks' costs fit in the processor's first cache.
pub const batch_size = 256

// Some of a block's words, the cost of each lane so far, and the most that it may come to.
pub data Priced { costs: [u8; 64], part: Part, allowance: u8 }

pub inline fn Priced.within(self, budget: u8) -> Part {
  Part { ..@part, lanes: @part.lanes & masks.bitmask_x64(k => @costs[k] <= budget) }
}

// Fills `priced` with those of these words that are within the budget. A block is dropped as soon
// as all its words are over, so its other columns are never read.
pub simd fn PriceList.price(
  self,
  shelf: Shelf,
  parts: [Part],
  budget: u8,
  edit priced: List<Priced>,
) {
  priced.clear()

  // A cost of 255 may stand for any more, so that budget leaves nothing to hold back.
  for part in parts {
    floor = if @floors.is_empty() or budget == 255 {
      0
    } else {
      @floors[part.block >> 6][part.block & 63]
    }

    if floor <= budget {
      priced.push(Priced { costs: [0; 64], part, allowance: budget - floor })
    }
  }

  for prices in @first { add_column(shelf, prices, edit priced) }
  for edit each in priced { each.allowance = budget }
  for prices in @last { add_column(shelf, prices, edit priced) }
}

inline fn add_column(shelf: Shelf, prices: Prices, edit priced: List<Priced>) {
  column = shelf.column(prices.at)
  by_letter = prices.by_letter
  var kept = 0
  for k in 0..priced.size {
    (part, allowance) = (priced[k].part, priced[k].allowance)
    if priced.get(k + look_ahead) is some(ahead) { column.prefetch(ahead.part.block) }
    cells = column[part.block]
    var costs = priced[k].costs
    for lane in 0..64 {
      costs[lane] = costs[lane].saturating_add(by_letter[Int(cells[lane] & 31)])
    }

    lanes = part.lanes & masks.bitmask_x64(lane => costs[lane] <= allowance)
    priced[kept] = Priced { costs, part: Part { block: part.block, lanes }, allowance }
    kept += Int(lanes != 0)
  }

  priced.truncate(kept)
}

// Returns the lowest budget that this many of the words are within, or else `highest`.
pub simd fn lowest_budget(priced: [Priced], wanted: Size, highest: u8) -> u8 {
  var low = u8(0), high = highest
  while low < high {
    middle = low + (high - low) / 2
    var count = 0
    for each in priced { count += each.within(middle).lanes.count_ones() }
    if count >= wanted { high = middle } else { low = middle + 1 }
  }

  low
}
