// The lemmas that levels.stet's proofs use. None of this is run.
part of levels

proof fn Scale.rises(self, low: Int, high: Int) {
  require low <= high
  decreases high - low
  claim 0.0 <= ceiling_in(@ceilings, low) <= ceiling_in(@ceilings, high)

  if low < high { @rises(low, high - 1) }
}

proof fn Scale.is_positive(self, level: Int) {
  decreases max(level, 0)
  claim level < 0 or ceiling_in(@ceilings, level) >= 1.0

  if 0 < level < @ceilings.size { @is_positive(level - 1) }
}

proof fn Scale.multiplies(self, product: F64, level: Int, count: u32, more: Int) {
  require 0.0 <= product <= ceiling_in(@ceilings, level)
  require 0 < count, F64(count) <= ceiling_in(@ceilings, more), more <= max_count_level
  claim 0.0 <= product * F64(count) <= ceiling_in(@ceilings, level + more)

  if level >= 0 {
    @is_positive(level)
    @rises(more, max_count_level)
    product_rises(product, ceiling_in(@ceilings, level), F64(count), ceiling_in(@ceilings, more))
  }
}

proof fn product_rises(product: F64, higher: F64, count: F64, higher_count: F64) {
  require 0.0 <= product <= higher, 1.0 <= higher, 1.0 <= count <= higher_count <= 1e10
  claim 0.0 <= product * count <= higher * higher_count

  prove product * count <= higher * count
  prove higher * count <= higher * higher_count
}
