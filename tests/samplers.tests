// The samplers that the tests of grids share.

import halton { Sampler }
import random

// Its points are the textbook Halton points.
pub fn plain() -> Sampler { Sampler.new(3, () => u64.max_value()) }

// With the defaults, this is the one in README.md's example.
pub fn seeded(dimensions: Size = 3, seed: u64 = 2027) -> Sampler {
  var rng = random.new(seed)
  Sampler.new(dimensions, () => rng.next())
}
