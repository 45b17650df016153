// A logarithmic scale, on which adding levels puts a ceiling on a product.
import big { Nat, power }

part proofs/levels

// Doubling a number adds this much to its level.
pub const steps_per_bit = 10

// Whether the number is at most 2^(level / 10). Only 0 is under a level below 0.
pub spec fn is_under(number: Int, level: Int) -> Bool {
  opaque
  number == 0 or (number > 0 and level >= 0 and power(number, steps_per_bit) <= power(2, level))
}

// A number's level is looked up by this many of its top bits.
const top_bits = 9

// For each small number, the lowest level that it's under.
type Scale { levels: List<u8> }
  claim every number, level in @levels {
    is_under(number, level) and (number == 0 or not is_under(number, level - 1))
  }

const scale: Scale = Scale {
  levels: List.filled_by((1 << top_bits) + 1, number => level_of(number)),
}

fn level_of(number: Size) -> u8 {
  claim is_under(number, result) and (number == 0 or not is_under(number, result - 1))

  raised = Nat.from_u64(u64(number)).pow(steps_per_bit)
  var level = u8(0)
  while Nat.from_u64(1).shl(level).compare(raised) < 0 { level += 1 }

  level
}

// Returns a level that the count is under.
pub inline fn level_above(count: u32) -> Size {
  claim is_under(count, result)

  shift = max(count.bit_width() - top_bits, 0)
  top = (Int(count) + (1 << shift) - 1) >> shift
  level = scale.levels[top] + steps_per_bit * shift
  proof big.power_of_two_is_shift(shift)
  proof shifting_adds(top, scale.levels[top], shift)
  proof stays_under(top * power(2, shift), level, count, level)
  level
}

// Returns a level that any number has to reach to be at least this.
pub fn level_below(product: Nat) -> Size {
  require not product.is_zero()
  claim not is_under(product.value(), result - 1)

  (top, shift) = split(product, top_bits)
  level = scale.levels[top] + steps_per_bit * shift
  proof shifting_adds(top, scale.levels[top] - 1, shift)
  proof if is_under(product.value(), level - 1) {
    stays_under(product.value(), level - 1, top * power(2, shift), level - 1)
  }

  level
}

// Returns a number's top bits, and how many come after them.
pub fn split(number: Nat, bits: Size) -> (Size, Size) {
  require 0 < bits <= 53
  claim result.0 * power(2, result.1) <= number.value() and (result.0 > 0 or number.value() == 0)

  shift = max(number.bit_length() - bits, 0)
  proof if shift > 0 { big.power_of_two_is_monotonic(shift, shift + bits - 1) }
  (Int(number.shr(shift).to_u64() else panic("so few bits fit")), shift)
}

// A smaller number is under the same level, and under any higher one.
pub proof fn stays_under(number: Int, level: Int, smaller: Int, higher: Int) {
  require is_under(number, level), 0 <= smaller <= number, level <= higher
  claim is_under(smaller, higher)

  powers_rise(smaller, number, steps_per_bit)
  big.power_of_two_is_monotonic(level, higher)
}

// Multiplying by a count adds no more than its level.
pub proof fn levels_add(product: Int, level: Int, count: Int, more: Int) {
  require is_under(product, level), is_under(count, more)
  claim is_under(product * count, level + more)

  if product != 0 and count != 0 {
    powers_multiply(product, count, steps_per_bit)
    big.exponents_add(2, level, more)
  }
}
