// A logarithmic scale, on which adding levels puts a ceiling on a product of floats.

part proofs/levels

// Doubling a number adds this much to its level.
pub const steps_per_bit = 10

// No count of words is above this level.
pub const max_count_level = 32 * steps_per_bit

// The most that a number of each level can be.
type Scale { ceilings: List<F64> }
  claim is_sound(@ceilings)

// The scale goes on until floats overflow.
const level_count = 1025 * steps_per_bit

// Each ceiling is a little too high, by a margin that grows faster than rounding errors can.
const scale: Scale = Scale.checked(List.filled_by(level_count, level => {
  (F64(level) / F64(steps_per_bit) + 1e-11 * F64(level * level)).exp2()
}))

spec fn ceiling_in(ceilings: [F64], level: Int) -> F64 {
  if level < 0 { 0.0 } else { ceilings.get(level) else F64.infinity() }
}

spec fn is_sound(ceilings: [F64]) -> Bool {
  ceilings.size > max_count_level
    and ceilings[0] == 1.0
    and ceilings[max_count_level] <= 1e10
    and every level in 0..ceilings.size { is_sound_at(ceilings, level) }
}

spec fn is_sound_at(ceilings: [F64], level: Int) -> Bool {
  ceiling_in(ceilings, level) <= ceiling_in(ceilings, level + 1)
    and every more in 0..max_count_level + 1 {
      level + more >= ceilings.size
        or ceiling_in(ceilings, level) * ceiling_in(ceilings, more)
          <= ceiling_in(ceilings, level + more)
    }
}

// This runs when the program is built.
fn Scale.checked(take ceilings: List<F64>) -> Scale {
  require ceilings.size > max_count_level, ceilings[0] == 1.0, ceilings[max_count_level] <= 1e10

  for level, own in ceilings {
    if not (own <= (ceilings.get(level + 1) else F64.infinity())) {
      panic("the ceilings have to rise")
    }

    for more, sum in ceilings[level..].first_items(max_count_level + 1) {
      if not (own * ceilings[more] <= sum) { panic("a product is above its ceiling") }
    }
  }

  Scale { ceilings }
}

// Only 0 has a level below 0.
pub spec fn ceiling(level: Int) -> F64 {
  opaque
  ceiling_in(scale.ceilings, level)
}

pub proof fn ceilings_rise(low: Int, high: Int) {
  require low <= high
  claim 0.0 <= ceiling(low) <= ceiling(high)
  claim 1.0 <= ceiling(0)
}

pub type CountLevel = Int where 0 <= it <= max_count_level

// Multiplying by a count adds no more than its level, whatever the rounding.
pub proof fn levels_add(product: F64, level: Int, count: u32, more: Int) {
  require 0.0 <= product <= ceiling(level)
  require 0 < count, F64(count) <= ceiling(more), more <= max_count_level
  claim 0.0 <= product * F64(count) <= ceiling(level + more)

  scale.multiplies(product, level, count, more)
}

// These tables have a whole number of steps just below and just above a float's logarithm, for each
// value of the top eight bits of its fraction. They only give a guess, which is then checked.
const margin = 1e-6
const fractions_below: List<i8> = List.filled_by(256, k => whole((steps_in(k) - margin).floor()))
const fractions_above: List<i8> = List.filled_by(256, k => whole(steps_in(k + 1).ceil()))

fn steps_in(fraction: Int) -> F64 { (1.0 + F64(fraction) / 256.0).log2() * F64(steps_per_bit) }

fn whole(steps: F64) -> i8 { i8(steps.to_int() else panic("a level is finite")) }

inline fn guess_by(fractions: [i8], x: F64) -> Int {
  bits = x.bits()
  (Int(bits >> 52) - 1023) * steps_per_bit + fractions[Int((bits >> 44) & 255)]
}

pub inline fn level_above(count: u32) -> CountLevel {
  claim F64(count) <= ceiling(result)

  var level = guess_by(fractions_above, F64(max(count, 1)))
  while not (F64(count) <= scale.ceilings[level]) { level += 1 }
  level
}

// Returns a level that any number has to reach to be at least this.
pub inline fn level_below(product: F64) -> Int {
  require product > 0.0
  claim ceiling(result - 1) < product

  var level = guess_by(fractions_below, product)
  while level > 0 and not (scale.ceilings[level - 1] < product) { level -= 1 }
  level
}
