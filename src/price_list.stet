// Rules out, 64 at a time, the candidates that can't reach a given product of choices.
//
// A letter's price says how many fewer choices it leaves a crossing than the best letter would, on
// a logarithmic scale. So a word's cost, which is the sum of its letters' prices, puts a ceiling on
// its product. All rounding is in the word's favor, so no good word is ever ruled out.
import masks
import ./search { Room }
import ./shelf { Shelf }
import ./word_set { Part }

// Halving a product adds this much to the cost. A cost stops growing at 255.
const steps_per_bit = 10

data Prices { at: Size, by_letter: [u8; 32] }

// A word that costs nothing has a product whose level is at most `top`.
pub type PriceList { columns: List<Prices>, top: Int }

pub fn PriceList.new(rooms: [Room]) -> PriceList {
  var columns = List<Prices>(), top = 0
  columns.reserve(rooms.size)
  for room in rooms {
    best = level_above(room.choices.max() else 0)
    top += best

    // If the shared cell is filled, every candidate has the best letter.
    if room.crossing.slot.pattern[room.crossing.own_at] is not none { continue }
    var by_letter = [u8(255); 32]
    for letter, choices in room.choices {
      if choices > 0 {
        by_letter[letter] = u8(min(best - level_above(choices), 255))
      }
    }

    columns.push(Prices { at: room.crossing.at, by_letter })
  }

  PriceList { columns, top }
}

// Returns the most that a word can cost if its product is at least this.
pub fn PriceList.budget_for(self, product: F64) -> u8 {
  if product == 0.0 { 255 } else { u8(min(@top - level_below(product), 255)) }
}

// A number's level is its logarithm in steps. These tables have a whole number of steps just below
// and just above it, for each value of the top eight bits of a float's fraction. The margin is far
// more than a product's rounding errors.
const margin = 1e-6
const fractions_below: List<i8> = List.filled_by(256, k => whole((level(k) - margin).floor()))
const fractions_above: List<i8> = List.filled_by(256, k => whole(level(k + 1).ceil()))

fn level(fraction: Int) -> F64 { (1.0 + F64(fraction) / 256.0).log2() * F64(steps_per_bit) }

fn whole(steps: F64) -> i8 { i8(steps.to_int() else panic("a level is finite")) }

inline fn level_by(fractions: [i8], x: F64) -> Int {
  bits = x.bits()
  (Int(bits >> 52) - 1023) * steps_per_bit + fractions[Int((bits >> 44) & 255)]
}

inline fn level_above(choices: u32) -> Int { level_by(fractions_above, F64(max(choices, 1))) }

inline fn level_below(product: F64) -> Int { level_by(fractions_below, product) }

// Some of a block's words, and the cost of each lane.
pub data Priced { costs: [u8; 64], part: Part }

pub inline fn Priced.within(self, budget: u8) -> Part {
  Part { ..@part, lanes: @part.lanes & masks.bitmask_x64(k => @costs[k] <= budget) }
}

// Fills `priced` with those of these words that are within the budget. A block is dropped as soon
// as all its words are over, so its other columns are never read.
pub simd fn PriceList.price(
  self,
  shelf: Shelf,
  parts: [Part],
  budget: u8,
  edit priced: List<Priced>,
) {
  priced.clear()
  for part in parts { priced.push(Priced { costs: [0; 64], part }) }
  for prices in @columns {
    column = shelf.column(prices.at)
    by_letter = prices.by_letter
    var kept = 0
    for k in 0..priced.size {
      Part { block, lanes } = priced[k].part
      cells = column[block]
      var costs = priced[k].costs
      for lane in 0..64 {
        costs[lane] = costs[lane].saturating_add(by_letter[Int(cells[lane] & 31)])
      }

      left = lanes & masks.bitmask_x64(lane => costs[lane] <= budget)
      priced[kept].costs = costs
      priced[kept].part = Part { block, lanes: left }
      kept += Int(left != 0)
    }

    priced.truncate(kept)
  }
}

// Returns the lowest budget that this many of the words are within, or else `highest`.
pub simd fn lowest_budget(priced: [Priced], wanted: Size, highest: u8) -> u8 {
  var low = u8(0), high = highest
  while low < high {
    middle = low + (high - low) / 2
    var count = 0
    for each in priced { count += each.within(middle).lanes.count_ones() }
    if count >= wanted { high = middle } else { low = middle + 1 }
  }

  low
}
