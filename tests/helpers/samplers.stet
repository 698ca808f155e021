// The samplers that the tests and the scripts share. It isn't a .tests file, since a script can't
// import one of those.

import halton { Fraction, Sampler }
import random

// Its first 1,028 dimensions are unscrambled, so they have the textbook Halton points.
pub fn plain(dimensions: Size = 3) -> Sampler { Sampler.new(dimensions, () => u64.max_value()) }

// With the defaults, this is the one in README.md's example.
pub fn seeded(dimensions: Size = 3, seed: u64 = 2027) -> Sampler {
  var rng = random.new(seed)
  Sampler.new(dimensions, () => rng.next())
}

// Draws levels that aren't refused. They run from a single cell to nearly as many as an Int counts.
pub fn any_levels(sampler: Sampler, edit rng: random.Rng) -> List<Size> {
  var levels = List.filled(rng.below(sampler.dimensions() + 1), Size(0))
  var order = List.filled_by(levels.size, dimension => dimension), room = Int.max_value()
  rng.shuffle(edit order)
  for dimension in order {
    for _ in 0..rng.below(sampler.digits(dimension) + 1) {
      if room < sampler.base(dimension) { break }
      room /= sampler.base(dimension)
      levels[dimension] += 1
    }
  }

  levels
}

// Returns a dimension's coordinates at the indexes that repeat one digit, such as 111 and 222.
// Between them, they show every entry of each of its permutations.
pub fn every_digit_in(sampler: Sampler, dimension: Size) -> List<Fraction> {
  base = sampler.base(dimension)
  all_ones = (base.pow(sampler.digits(dimension)) - 1) / (base - 1)
  List.filled_by(base, digit => sampler.exact_coordinate(digit * all_ones, dimension))
}
