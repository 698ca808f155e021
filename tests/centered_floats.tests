// Checks centered floats as a user of the package would.

import halton { Fraction }
import random
import ./helpers/floats { distances_from }
import ./helpers/samplers { any_levels, plain, seeded }

fn over(numerator: Int, denominator: Int) -> Fraction { Fraction { numerator, denominator } }

fn two_to(exponent: Int) -> F64 { F64(1.0).ldexp(exponent) }

test "the first plain point is 0, and its centered floats aren't" {
  sampler = plain()
  point = sampler.exact_point(0)
  expect point.map(x => x.to_centered_float()) == [two_to(-54), 8.99432546225715e-17, 2.097152e-16]
  expect point.map(x => x.to_centered_f32()) == [F32(two_to(-54)), 8.994325e-17, 2.097152e-16]
  expect point.all(x => x.to_float() == 0.0 and x.to_f32() == 0.0)
}

test "a place whose F32 is rounded down to 0 has centered floats above it" {
  sampler = seeded()
  grid = sampler.grid_for_sizes([1920, 1080])
  place = grid.exact_place_in(grid.samples([1902, 211]).index(15), 2)
  expect place == over(5_509_724, Int(5).pow(22)) and place.to_f32() == 0.0
  expect place.to_centered_float() == 2.3109459509248e-9 and place.to_centered_f32() == 2.3109459e-9
}

test "a fraction isn't reduced before it's centered" {
  (fraction, center) = each((over(0, 1), 0.5), (over(3, 8), 0.4375), (over(6, 16), 0.40625))
  expect fraction.to_centered_float() == center and fraction.to_centered_f32() == center
}

test "the half counts where an F64 has no room for it beside the numerator" {
  (index, numerator, center) = each(
    (8, 4_941_387_170_271_576, 0.888888888888889),
    (17, 5_147_278_302_366_225, 0.925925925925926),
  )

  coordinate = plain().exact_coordinate(index, 1)
  expect coordinate == over(numerator, Int(3).pow(33))
  expect coordinate.to_centered_float() == center
}

test "a tie goes to the even float" {
  expect over(1 << 52, 1 << 53).to_centered_float() == 0.5
  expect over((1 << 52) + 1, 1 << 53).to_centered_float() == 0.5 + two_to(-52)
  expect over(1 << 23, 1 << 24).to_centered_f32() == 0.5
  expect over((1 << 23) + 1, 1 << 24).to_centered_f32() == 0.5 + two_to(-23)
}

test "centers on each side of a tie between F32s are rounded just once" {
  above = plain().exact_coordinate(16_777_217, 0)
  expect above == over((1 << 52) + (1 << 28), 1 << 53)
  below = over(above.numerator - 1, above.denominator)
  expect each(above, below).to_centered_float() == 0.5 + two_to(-25)
  expect above.to_centered_f32() == 0.5 + two_to(-24) and below.to_centered_f32() == 0.5
}

test "the center whose nearest F64 is 1 gives the one below" {
  highest = plain().exact_coordinate((1 << 53) - 1, 0)
  expect highest == over((1 << 53) - 1, 1 << 53)
  expect highest.to_centered_float() == 1.0 - two_to(-53)
}

test "so do the centers whose nearest F32 is 1, from the tie at 1 - 2^-25 up" {
  denominator = each(1 << 24, (1 << 24) + 1, Int(3).pow(33), 1 << 53)
  expect over(denominator - 1, denominator).to_centered_f32() == 1.0 - two_to(-24)
}

// A float of either width, and those next to it in that width.
data Choice { below: F64, float: F64, above: F64, is_even: Bool }

fn choice_of_f64(float: F64) -> Choice {
  (below, above) = (float.nextafter(0.0), float.nextafter(2.0))
  Choice { below, float, above, is_even: float.bits() % 2 == 0 }
}

fn choice_of_f32(float: F32) -> Choice {
  (below, above) = (float.nextafter(0.0), float.nextafter(2.0))
  Choice { below, float, above, is_even: float.bits() % 2 == 0 }
}

// Whether a float is the nearest to a fraction's center, of those between 0 and 1.
fn Choice.is_right_for(self, fraction: Fraction) -> Bool {
  if not (0.0 < @float < 1.0) { return false }

  distances =
    distances_from(2 * fraction.numerator + 1, 2 * fraction.denominator, [@below, @float, @above])
  to_rival = if @above == 1.0 { distances[0] } else { min(distances[0], distances[2]) }
  distances[1] < to_rival or (distances[1] == to_rival and @is_even)
}

fn expect_right_floats(fraction: Fraction) {
  expect choice_of_f64(fraction.to_centered_float()).is_right_for(fraction)
  expect choice_of_f32(fraction.to_centered_f32()).is_right_for(fraction)
}

// Checks the fractions on each side of a numerator, as far as there are any.
fn expect_right_floats_around(numerator: Int, denominator: Int) {
  for near in max(numerator - 2, 0)..min(numerator + 3, denominator) {
    expect_right_floats(over(near, denominator))
  }
}

test "the check for the nearest float refuses both of its neighbors, even in a tie" {
  fraction = each(
    over(0, 1),
    over(1, 7),
    over(1 << 23, 1 << 24),
    over(1 << 52, 1 << 53),
    over((1 << 53) - 1, 1 << 53),
  )
  toward = each(F32(0.0), F32(1.0))
  expect not choice_of_f64(fraction.to_centered_float().nextafter(toward)).is_right_for(fraction)
  expect not choice_of_f32(fraction.to_centered_f32().nextafter(toward)).is_right_for(fraction)
}

test "any fraction's centered floats are the nearest" (fraction: Fraction) {
  expect_right_floats(fraction)
}

// Generated fractions are mostly small, and a sampler's have denominators of up to 53 bits.
test "so are those of coordinates and places" (seed: u64) {
  var rng = random.new(seed)
  sampler = seeded(8, seed)
  grid = sampler.grid(any_levels(sampler, edit rng))
  for _ in 0..10 {
    index = rng.below(Int.max_value())
    for fraction in sampler.exact_point(index) + grid.exact_place(index) {
      expect_right_floats(fraction)
    }
  }
}

// The spacing of floats changes at each power of 2, and so may the way that one is worked out.
test "so are those at and between the powers of 2, and as close to 1" (seed: u64) {
  var rng = random.new(seed)
  for denominator in [1 << 53, (1 << 53) - 1, 1 + rng.below(1 << 53), 1 + rng.below(1 << 30)] {
    for shift in 0..=53 {
      share = denominator >> shift
      for numerator in [share, rng.below(share + 1), denominator - share] {
        expect_right_floats_around(numerator, denominator)
      }
    }
  }
}

// A center that's drawn at random is almost never close enough to a tie to be rounded wrongly.
test "so are those that only just miss a tie between F32s" (seed: u64) {
  var rng = random.new(seed)
  for shift in 25..=77 {
    // The tie is `odd` over 2^shift. This center is as close to it as its denominator allows.
    odd = (1 << 24) + 2 * rng.below(1 << 23) + 1
    numerator = rng.below(Int((i128(odd) << 53) >> shift))
    denominator = Int((i128(2 * numerator + 1) << (shift - 1)) / odd)
    for near in denominator..=min(denominator + 1, 1 << 53) {
      expect_right_floats(over(numerator, near))
    }
  }
}
