// Sources whose numbers have fewer than 64 random bits.

import halton { Fraction, Sampler }
import random

// Estimates the mean product of coordinates 48 and 49, which is really 0.25.
fn mean_product(sampler: Sampler) -> F64 {
  products =
    List.filled_by(32, index => sampler.coordinate(index, 48) * sampler.coordinate(index, 49))
  products.sum() / 32.0
}

test "each seed of a 32-bit generator gives its own points" {
  (seed, numerator, mean) = each(
    (u64(1), 3545087324349827, "0.1986"),
    (u64(2), 8341117192811778, "0.1963"),
    (u64(3), 1096621712774066, "0.2536"),
  )

  var rng = random.new(seed)
  sampler = Sampler.new(50, () => u32.wrap(rng.next()))
  expect mean_product(sampler).to_fixed(4) == mean
  expect sampler.exact_coordinate(0, 0) == Fraction { numerator, denominator: 1 << 53 }
}

// A narrow source scrambles as well as a 64-bit one if it can stand in for any of them. So these
// cut up a 64-bit source's numbers, and expect the pieces to make the very same sampler.

// Three dimensions take this many 64-bit numbers.
const word_count = 207

// Returns the pieces of a seed's numbers, from the last to the first, so that `pop` deals them.
fn pieces_of(seed: u64, width: Int) -> List<u64> {
  var rng = random.new(seed), pieces = List<u64>()
  for _ in 0..word_count {
    word = rng.next()
    for at in reverse 0..64 / width { pieces.push(word >> (at * width)) }
  }

  pieces.reversed()
}

fn deal(edit pieces: List<u64>) -> u64 { pieces.pop() else panic("it took too many numbers") }

fn seeded(seed: u64) -> Sampler {
  var rng = random.new(seed)
  Sampler.new(3, () => rng.next())
}

// Indexes such as 111 and 222 show every digit's image in every place.
fn permutations_of(sampler: Sampler) -> List<Fraction> {
  var coordinates = List<Fraction>()
  for dimension in 0..sampler.dimensions() {
    base = sampler.base(dimension)
    all_ones = (base.pow(sampler.digits(dimension)) - 1) / (base - 1)
    for digit in 0..base {
      coordinates.push(sampler.exact_coordinate(digit * all_ones, dimension))
    }
  }

  coordinates
}

test "a source of any unsigned type can stand in for a 64-bit one" (seed: u64) {
  width = each(8, 16, 32, 64)
  var pieces = pieces_of(seed, width)
  sampler = match width {
    8 => Sampler.new(3, () => u8.wrap(deal(edit pieces)))
    16 => Sampler.new(3, () => u16.wrap(deal(edit pieces)))
    32 => Sampler.new(3, () => u32.wrap(deal(edit pieces)))
    else => Sampler.new(3, () => deal(edit pieces))
  }

  expect permutations_of(sampler) == permutations_of(seeded(seed))
  expect pieces.is_empty()
}
