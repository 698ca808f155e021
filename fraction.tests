import random
import ./primes
import ./tests/helpers/floats { distances_from }

const bases = primes.first(1100)

fn just_under_one(denominator: Int) -> Fraction {
  Fraction { numerator: denominator - 1, denominator }
}

expect "{Fraction { numerator: 3, denominator: 9 }}" == "3/9"
expect Fraction { numerator: 3, denominator: 8 }.to_float() == 0.375
expect Fraction { numerator: 3, denominator: 8 }.to_f32() == 0.375

test "a boundary belongs to the part above it" {
  parts = List.filled_by(9, numerator => Fraction { numerator, denominator: 9 }.part(3))
  expect parts == [0, 0, 0, 1, 1, 1, 2, 2, 2]
}

test "a part is exact where a float crosses the boundary" {
  fraction = Fraction { numerator: 1, denominator: 49 }
  expect fraction.part(49) == 1
  expect (fraction.to_float() * 49.0).floor() == 0.0
}

test "the largest number of parts doesn't overflow" {
  expect just_under_one(largest_denominator).part(Int.max_value()) == Int.max_value() - 1024
}

test "the highest fractions stay below 1 as floats" {
  fraction =
    just_under_one(each(1, 2, Int(3).pow(33), largest_denominator - 1, largest_denominator))
  expect fraction.to_float() < 1.0 and fraction.to_f32() < 1.0
}

test "both floats are in range, and agree" (fraction: Fraction) {
  (narrow, wide) = (F64(fraction.to_f32()), fraction.to_float())
  expect 0.0 <= narrow <= wide < 1.0 and wide - narrow <= 1.0 / 16_777_216.0
}

// Whether no other F64 is nearer to a fraction than `float`.
fn is_nearest(float: F64, fraction: Fraction) -> Bool {
  if fraction.numerator == 0 { return float.bits() == 0 }

  // Floats that aren't negative are in the same order as their bits.
  below = F64.from_bits(float.bits() - 1)
  above = F64.from_bits(float.bits() + 1)
  distances = distances_from(fraction.numerator, fraction.denominator, [below, float, above])
  distances[1] <= min(distances[0], distances[2])
}

fn expect_right_floats(fraction: Fraction) {
  expect is_nearest(fraction.to_float(), fraction) and fraction.to_float() < 1.0

  // The F32 is the highest multiple of 2^-24 that isn't above the fraction.
  steps = F64(fraction.to_f32()).ldexp(24)
  expect steps == steps.floor()
  excess = (i128(fraction.numerator) << 24) - i128(steps) * fraction.denominator
  expect 0 <= excess < fraction.denominator
}

test "the check for the nearest F64 refuses both of its neighbors" {
  // The floats below 1/2 are closer together than those above it.
  fraction = Fraction { numerator: each(1, 15, 29), denominator: 30 }
  nearest = F64(fraction.numerator) / 30.0
  expect is_nearest(nearest, fraction)
  expect not is_nearest(nearest.nextafter(each(0.0, 1.0)), fraction)
}

test "any fraction's F64 is the nearest, and its F32 is rounded down" (fraction: Fraction) {
  expect_right_floats(fraction)
}

// Generated fractions are mostly small, and a sampler's have denominators of up to 53 bits.
test "so are the floats on each of the first 1,100 axes" (seed: u64) {
  var rng = random.new(seed)
  for base in bases {
    var denominator = base
    while denominator <= largest_denominator / base { denominator *= base }
    ends = [0, 1, denominator / 2, denominator - 1]
    for numerator in [ends[rng.below(4)], rng.below(denominator)] {
      expect_right_floats(Fraction { numerator, denominator })
    }
  }
}

test "so are the floats of the highest fractions, which come closest to rounding up to 1" {
  for denominator in largest_denominator - 2000..=largest_denominator {
    expect_right_floats(just_under_one(denominator))
  }
}
