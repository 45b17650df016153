// The lemmas that levels.stet's proofs use. None of this is run.
part of levels

proof fn powers_rise(low: Int, high: Int, n: Int) {
  require 0 <= low <= high
  claim 0 <= power(low, n) <= power(high, n)

  if n > 0 { powers_rise(low, high, n - 1) }
}

proof fn powers_multiply(a: Int, b: Int, n: Int) {
  claim power(a * b, n) == power(a, n) * power(b, n)

  if n > 0 { powers_multiply(a, b, n - 1) }
}

proof fn shift_raised(shift: Int, n: Int) {
  require shift >= 0, n >= 0
  claim power(power(2, shift), n) == power(2, n * shift)

  if n > 0 {
    shift_raised(shift, n - 1)
    big.exponents_add(2, shift, (n - 1) * shift)
  }
}

proof fn shifting_adds(number: Int, level: Int, shift: Int) {
  require number >= 0, shift >= 0
  claim is_under(number * power(2, shift), level + steps_per_bit * shift) == is_under(number, level)

  powers_multiply(number, power(2, shift), steps_per_bit)
  shift_raised(shift, steps_per_bit)
  if level >= 0 {
    big.exponents_add(2, level, steps_per_bit * shift)
  } else if level + steps_per_bit * shift >= 0 {
    big.power_of_two_is_monotonic(level + steps_per_bit * shift + 1, steps_per_bit * shift)
  }
}
