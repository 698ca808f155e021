// Scrambled Halton points, which cover a unit cube more evenly than random samples do.
//
//     var rng = random.new(seed)
//     sampler = Sampler.new(3, () => rng.next())
//     point = sampler.point(1_000_000)   // This is three F64s, each at least 0 and less than 1.
//
// Each dimension has its own prime base. A coordinate is the index's digits in that base, permuted
// and then mirrored around the radix point. Indexes and dimensions count from 0.

pub module

part cursor, costs, blocks, grid, cell, cell_cursor, proofs/blocks, proofs/grid, proofs/cell

import ./axis { Axis, Cut, Progress, part_is_on_axis, parts_nest, parts_repeat_slowly }
import ./divisor { Divisor }
import ./fraction { centered_floats_keep_order }
import ./moduli { Moduli, are_coprime }
import ./permutation { Inverse, Permutation }
import ./primes
import ./source { Unsigned }

pub type BitCount = source.BitCount
pub type Fraction = fraction.Fraction

// A point's position in the sequence.
pub type Index = Int where it >= 0

// A point's position among those that lie in the same cell of a grid.
pub type SampleNumber = Int where it >= 0

// One scrambling of the sequence. It never changes, so any number of tasks can read it.
pub type Sampler { axes: List<Axis> }
  claim primes.are_first_primes(@axes.map(axis => axis.base))

// Draws a sampler's permutations. `next_random` returns a u8, u16, u32 or u64, and isn't used again
// after this call. If it fails, so does this.
//
// `random_bits` says how many of each number's lowest bits are random, and the others are ignored.
// Without it, all of the type's bits have to be random. Values can't show that they aren't, so give
// it if a u64 holds fewer than 64, or different seeds may give the same points.
//
// Every bit that's counted has to be random, the lowest too, and a linear congruential generator's
// often aren't. Give just its highest bits, shifted down, or use it to seed a better generator.
//
// The dimensions are drawn in order, so asking for more of them doesn't change the earlier ones.
// It uses no port, so nothing but `next_random` can decide the points.
pub fn Sampler.new<N: Unsigned, E>(
  dimensions: Size,
  next_random: fn() -> N fails E,
  random_bits: BitCount? = none,
) -> Sampler fails E uses nothing {
  require (random_bits else N.width) <= N.width

  claim if succeeds { result.dimensions() == dimensions }
  claim terminates
  claim never panics except [primes.run_out_of_primes]

  bases = primes.first(dimensions)
  var axes = List<Axis>()
  for at, base in bases {
    invariant axes.map(axis => axis.base) == bases[..at]

    axes.push(Axis.draw(base, () => source.next_word(random_bits else N.width, next_random)))
  }

  Sampler { axes }
}

pub fn Sampler.dimensions(self) -> Size { @axes.size }

// Returns a dimension's prime base. They run 2, 3, 5, 7 and so on.
pub fn Sampler.base(self, dimension: Size) -> Int {
  require dimension < @dimensions()

  claim primes.is_prime(result)

  @axes[dimension].base
}

// Returns how many digits a dimension's coordinates have, which is as many as fit in 53 bits.
pub fn Sampler.digits(self, dimension: Size) -> Size {
  require dimension < @dimensions()

  claim @base(dimension).power(result) <= 1 << 53 < @base(dimension).power(result + 1)

  @axes[dimension].digits()
}

// Returns one coordinate of a point, without working out the others or allocating.
pub fn Sampler.exact_coordinate(self, index: Index, dimension: Size) -> Fraction {
  require dimension < @dimensions()

  claim @is_coordinate(result, index, dimension)

  claim costs_at_most(@digits(dimension))
  claim terminates
  claim never panics
  claim never allocates

  @axes[dimension].coordinate(index)
}

// Returns the F64 that's nearest to `exact_coordinate`. It's at least 0 and less than 1.
pub fn Sampler.coordinate(self, index: Index, dimension: Size) -> F64 {
  require dimension < @dimensions()

  claim result == @exact_coordinate(index, dimension).to_float()
  claim 0.0 <= result < 1.0
  claim costs_at_most(@digits(dimension))
  claim terminates
  claim never panics
  claim never allocates

  @exact_coordinate(index, dimension).to_float()
}

// Returns all of a point's coordinates, as exact fractions.
pub fn Sampler.exact_point(self, index: Index) -> List<Fraction> {
  claim @is_point(result, index)
  claim if succeeds { costs_at_most(digits_in(@axes)) }
  claim terminates
  claim never panics

  @axes.map(axis => axis.coordinate(index))
}

// Returns all of a point's coordinates, as floats.
pub fn Sampler.point(self, index: Index) -> List<F64> {
  claim result.size == @dimensions()
  claim every dimension, x in result { x == @coordinate(index, dimension) }
  claim every x in result { 0.0 <= x < 1.0 }
  claim if succeeds { costs_at_most(digits_in(@axes)) }
  claim terminates
  claim never panics

  @axes.map(axis => axis.coordinate(index).to_float())
}

// The bases that a caller is told of are the first primes, and are the ones that the points use.
pub proof fn bases_are_what_callers_see(sampler: Sampler, index: Index) {
  spec count = sampler.dimensions()
  claim primes.are_first_primes(range_list(0, count).map(dimension => sampler.base(dimension)))
  claim every dimension in 0..count {
    sampler.exact_coordinate(index, dimension).denominator
      == sampler.base(dimension).power(sampler.digits(dimension))
  }

  prove range_list(0, count).map(dimension => sampler.base(dimension))
    == sampler.axes.map(axis => axis.base)
}

// Of two coordinates in one dimension, the larger never has the smaller centered float.
pub proof fn centered_coordinates_keep_order(
  sampler: Sampler,
  a: Index,
  b: Index,
  dimension: Size,
) {
  require dimension < sampler.dimensions()

  spec low = sampler.exact_coordinate(a, dimension)
  spec high = sampler.exact_coordinate(b, dimension)
  claim low.denominator == high.denominator
  claim if low.numerator <= high.numerator {
    low.to_centered_float() <= high.to_centered_float()
      and low.to_centered_f32() <= high.to_centered_f32()
  }

  if low.numerator <= high.numerator { centered_floats_keep_order(low, high) }
}

// The claims are written in terms of these definitions, which are never compiled.

// Whether a fraction is the index's digits in this dimension's base, permuted and mirrored.
pub spec fn Sampler.is_coordinate(self, value: Fraction, index: Int, dimension: Int) -> Bool {
  0 <= dimension < @axes.size
    and value.numerator == @axes[dimension].numerator(index)
    and value.denominator == @axes[dimension].denominator
}

pub spec fn Sampler.is_point(self, point: [Fraction], index: Int) -> Bool {
  point.size == @axes.size
    and every dimension, value in point { @is_coordinate(value, index, dimension) }
}
