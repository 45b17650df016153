test "a count's levels are on each side of its logarithm, and close to it" (count: u32) {
  choices = max(count, 1)
  exact = F64(choices).log2() * F64(steps_per_bit)
  expect exact <= F64(level_above(choices)) <= exact + 1.1
  expect exact - 1.1 <= F64(level_below(F64(choices))) < exact
}

test "a recent word's product may be under 1" {
  expect level_below(0.5.powi(40)) == -40 * steps_per_bit - 1
}
