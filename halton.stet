// Scrambled Halton points, which cover a unit cube more evenly than random samples do.
//
//     var rng = random.new(seed)
//     sampler = Sampler.new(3, () => rng.next())
//     point = sampler.point(1_000_000)   // This is three F64s, each at least 0 and less than 1.
//
// Each dimension has its own prime base. A coordinate is the index's digits in that base, permuted
// and then mirrored around the radix point. Indexes and dimensions count from 0.

pub module

part blocks, grid, cell, cell_cursor, proofs/blocks, proofs/grid

import ./axis { Axis, Cut, Progress, part_is_on_axis, parts_nest, parts_repeat_slowly }
import ./divisor { Divisor }
import ./fraction { centered_floats_keep_order }
import ./moduli { Moduli, are_coprime }
import ./permutation { Inverse, Permutation }
import ./primes
import ./source { Unsigned }

pub type BitCount = source.BitCount
pub type Fraction = fraction.Fraction

// A point's position in the sequence.
pub type Index = Int where it >= 0

// A point's position among those that lie in the same cell of a grid.
pub type SampleNumber = Int where it >= 0

// One scrambling of the sequence. It never changes, so any number of tasks can read it.
pub type Sampler { axes: List<Axis> }
  claim primes.are_first_primes(@axes.map(axis => axis.base))

// Draws a sampler's permutations. `next_random` returns a u8, u16, u32 or u64, and isn't used again
// after this call. If it fails, so does this.
//
// `random_bits` says how many of each number's lowest bits are random, and the others are ignored.
// Without it, all of the type's bits have to be random. Values can't show that they aren't, so give
// it if a u64 holds fewer than 64, or different seeds may give the same points.
//
// Every bit that's counted has to be random, the lowest too, and a linear congruential generator's
// often aren't. Give just its highest bits, shifted down, or use it to seed a better generator.
//
// The dimensions are drawn in order, so asking for more of them doesn't change the earlier ones.
// It uses no port, so nothing but `next_random` can decide the points.
pub fn Sampler.new<N: Unsigned, E>(
  dimensions: Size,
  next_random: fn() -> N fails E,
  random_bits: BitCount? = none,
) -> Sampler fails E uses nothing {
  require (random_bits else N.width) <= N.width

  claim if succeeds { result.dimensions() == dimensions }
  claim terminates
  claim never panics except [primes.run_out_of_primes]

  bases = primes.first(dimensions)
  var axes = List<Axis>()
  for at, base in bases {
    invariant axes.map(axis => axis.base) == bases[..at]

    axes.push(Axis.draw(base, () => source.next_word(random_bits else N.width, next_random)))
  }

  Sampler { axes }
}

pub fn Sampler.dimensions(self) -> Size { @axes.size }

// Returns a dimension's prime base. They run 2, 3, 5, 7 and so on.
pub fn Sampler.base(self, dimension: Size) -> Int {
  require dimension < @dimensions()

  claim primes.is_prime(result)

  @axes[dimension].base
}

// Returns how many digits a dimension's coordinates have, which is as many as fit in 53 bits.
pub fn Sampler.digits(self, dimension: Size) -> Size {
  require dimension < @dimensions()

  claim @base(dimension).power(result) <= 1 << 53 < @base(dimension).power(result + 1)

  @axes[dimension].digits()
}

// Returns one coordinate of a point, without working out the others or allocating.
pub fn Sampler.exact_coordinate(self, index: Index, dimension: Size) -> Fraction {
  require dimension < @dimensions()

  claim @is_coordinate(result, index, dimension)

  claim costs_at_most(@digits(dimension))
  claim terminates
  claim never panics
  claim never allocates

  @axes[dimension].coordinate(index)
}

// Returns the F64 that's nearest to `exact_coordinate`. It's at least 0 and less than 1.
pub fn Sampler.coordinate(self, index: Index, dimension: Size) -> F64 {
  require dimension < @dimensions()

  claim result == @exact_coordinate(index, dimension).to_float()
  claim 0.0 <= result < 1.0
  claim costs_at_most(@digits(dimension))
  claim terminates
  claim never panics
  claim never allocates

  @exact_coordinate(index, dimension).to_float()
}

// Returns all of a point's coordinates, as exact fractions.
pub fn Sampler.exact_point(self, index: Index) -> List<Fraction> {
  claim @is_point(result, index)
  claim if succeeds { costs_at_most(@all_digits()) }
  claim terminates
  claim never panics

  @axes.map(axis => axis.coordinate(index))
}

// Returns all of a point's coordinates, as floats.
pub fn Sampler.point(self, index: Index) -> List<F64> {
  claim result.size == @dimensions()
  claim every dimension, x in result { x == @coordinate(index, dimension) }
  claim every x in result { 0.0 <= x < 1.0 }
  claim if succeeds { costs_at_most(@all_digits()) }
  claim terminates
  claim never panics

  @axes.map(axis => axis.coordinate(index).to_float())
}

// Steps through a sampler's points in order, which is quicker than asking for each by its index. It
// borrows the sampler. To carry on in a later run, keep `index` and the random numbers' seed.
pub type Cursor { sampler: read Sampler, pub readonly index: Index, progress: List<Progress> }
  claim @progress.size == @sampler.axes.size
  claim every dimension, axis in @sampler.axes { axis.is_progress_at(@progress[dimension], @index) }

// There's no point after the one at `Int.max_value()`.
pub data EndOfSequence {}

EndOfSequence is Shown {
  fn text(self) -> Text { "the cursor is at the last index" }
}

// Returns a cursor that's at the point with this index.
pub fn Sampler.cursor(self, index: Index = 0) -> Cursor {
  claim result.index == index and identical(result.sampler, self)
  claim if succeeds { costs_at_most(@all_digits()) }
  claim terminates
  claim never panics

  Cursor { sampler: self, index, progress: @axes.map(axis => axis.progress_at(index)) }
}

// Moves to the next point, without allocating.
pub fn Cursor.advance(edit self) fails EndOfSequence {
  claim fails == (old @index == Int.max_value())
  claim @index == old @index + if succeeds { 1 } else { 0 }
  claim identical(@sampler, old @sampler)
  claim if succeeds { costs_at_most(@sampler.all_digits()) }

  // This is why stepping is quicker. A dimension that doesn't carry takes no division or lookup.
  claim if succeeds { costs_at_most(carrying_digits(@sampler.axes, @index)) }
  claim terminates
  claim never panics
  claim never allocates

  if @index == Int.max_value() { fail EndOfSequence {} }
  @index += 1
  for dimension, axis in @sampler.axes {
    invariant costs_at_most(@sampler.axes[..dimension].sum(done => done.digits()))
    invariant costs_at_most(carrying_digits(@sampler.axes[..dimension], @index))

    @progress[dimension] = axis.step(@progress[dimension], @index)
  }
}

// Returns one coordinate of the current point, without allocating.
pub fn Cursor.exact_coordinate(self, dimension: Size) -> Fraction {
  require dimension < @sampler.dimensions()

  claim result == @sampler.exact_coordinate(@index, dimension)
  claim costs_at_most(1)
  claim terminates
  claim never panics
  claim never allocates

  @sampler.axes[dimension].finish(@progress[dimension])
}

// Returns the F64 that's nearest to `exact_coordinate`.
pub fn Cursor.coordinate(self, dimension: Size) -> F64 {
  require dimension < @sampler.dimensions()

  claim result == @sampler.coordinate(@index, dimension)
  claim costs_at_most(1)
  claim terminates
  claim never panics
  claim never allocates

  @exact_coordinate(dimension).to_float()
}

// Returns all of the current point's coordinates, as exact fractions.
pub fn Cursor.exact_point(self) -> List<Fraction> {
  claim result == @sampler.exact_point(@index)
  claim if succeeds { costs_at_most(@sampler.dimensions()) }
  claim terminates
  claim never panics

  List.filled_by(@sampler.dimensions(), dimension => @exact_coordinate(dimension))
}

// Returns all of the current point's coordinates, as floats.
pub fn Cursor.point(self) -> List<F64> {
  claim result == @sampler.point(@index)
  claim if succeeds { costs_at_most(@sampler.dimensions()) }
  claim terminates
  claim never panics

  List.filled_by(@sampler.dimensions(), dimension => @coordinate(dimension))
}

// The bases that a caller is told of are the first primes, and are the ones that the points use.
pub proof fn bases_are_what_callers_see(sampler: Sampler, index: Index) {
  spec count = sampler.dimensions()
  claim primes.are_first_primes(range_list(0, count).map(dimension => sampler.base(dimension)))
  claim every dimension in 0..count {
    sampler.exact_coordinate(index, dimension).denominator
      == sampler.base(dimension).power(sampler.digits(dimension))
  }

  prove range_list(0, count).map(dimension => sampler.base(dimension))
    == sampler.axes.map(axis => axis.base)
}

// Of two coordinates in one dimension, the larger never has the smaller centered float.
pub proof fn centered_coordinates_keep_order(
  sampler: Sampler,
  a: Index,
  b: Index,
  dimension: Size,
) {
  require dimension < sampler.dimensions()

  spec low = sampler.exact_coordinate(a, dimension)
  spec high = sampler.exact_coordinate(b, dimension)
  claim low.denominator == high.denominator
  claim if low.numerator <= high.numerator {
    low.to_centered_float() <= high.to_centered_float()
      and low.to_centered_f32() <= high.to_centered_f32()
  }

  if low.numerator <= high.numerator { centered_floats_keep_order(low, high) }
}

// The claims are written in terms of these definitions, which are never compiled.

// Whether a call has worked on no more than this many digits. Each takes a division to find, and a
// lookup to permute it or undo that. test/work.stet counts the work that does neither.
spec fn costs_at_most(digits: Int) -> Bool {
  Divisor.quotient.calls.size <= digits
    and Permutation.apply.calls.size + Inverse.apply.calls.size <= digits
}

// How many digits a whole point has.
spec fn Sampler.all_digits(self) -> Int { @axes.sum(axis => axis.digits()) }

// How many digits there are in the axes that carry on a step to this index. Each does that once in
// `base` steps.
spec fn carrying_digits(axes: [Axis], index: Int) -> Int {
  axes.sum(axis => if index % axis.base == 0 { axis.digits() } else { 0 })
}

// Whether a fraction is the index's digits in this dimension's base, permuted and mirrored.
pub spec fn Sampler.is_coordinate(self, value: Fraction, index: Int, dimension: Int) -> Bool {
  0 <= dimension < @axes.size
    and value.numerator == @axes[dimension].numerator(index)
    and value.denominator == @axes[dimension].denominator
}

pub spec fn Sampler.is_point(self, point: [Fraction], index: Int) -> Bool {
  point.size == @axes.size
    and every dimension, value in point { @is_coordinate(value, index, dimension) }
}
