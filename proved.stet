// This file is only here for its proofs, and the package's users can't import it.

import ./halton { Sampler }

pub data OutOfNumbers {}

// `Sampler.new` is only proved for the sources that something passes it. This one can give any
// numbers at all, so the sampler's claims hold whatever the scrambling.
pub fn sampler_from(dimensions: Size, take numbers: List<u64>) -> Sampler fails OutOfNumbers {
  claim if succeeds { result.dimensions() == dimensions }

  Sampler.new(dimensions, () => numbers.pop() else fail OutOfNumbers {})
}
