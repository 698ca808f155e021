// Sources whose numbers have fewer than 64 random bits.

import halton { Fraction, Sampler }
import random

// Estimates the mean product of coordinates 48 and 49, which is really 0.25.
fn mean_product(sampler: Sampler) -> F64 {
  products =
    List.filled_by(32, index => sampler.coordinate(index, 48) * sampler.coordinate(index, 49))
  products.sum() / 32.0
}

test "each seed of a 32-bit generator gives its own points" {
  (seed, numerator, mean) = each(
    (u64(1), 3545087324349827, "0.1986"),
    (u64(2), 8341117192811778, "0.1963"),
    (u64(3), 1096621712774066, "0.2536"),
  )

  var rng = random.new(seed)
  sampler = Sampler.new(50, () => u32.wrap(rng.next()))
  expect mean_product(sampler).to_fixed(4) == mean
  expect sampler.exact_coordinate(0, 0) == Fraction { numerator, denominator: 1 << 53 }
}
