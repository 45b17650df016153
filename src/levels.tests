test "a count's levels are close to its logarithm" (count: u32, shift: u8) {
  choices = max(count, 1)
  exact = F64(choices).log2() * F64(steps_per_bit)
  expect exact <= F64(level_above(choices)) <= exact + 1.1

  below = level_below(Nat.from_u64(choices).shl(shift)) - steps_per_bit * Int(shift)
  expect exact - 0.1 <= F64(below) < exact + 1.0
}
