// Sources whose numbers have fewer than 64 random bits.

import halton { Fraction, Sampler }
import random
import ./helpers/failing_source { FailedDraw, FailingSource }
import ./helpers/samplers { every_digit_in, seeded }

// Estimates the mean product of coordinates 48 and 49, which is really 0.25.
fn mean_product(sampler: Sampler) -> F64 {
  products =
    List.filled_by(32, index => sampler.coordinate(index, 48) * sampler.coordinate(index, 49))
  products.sum() / 32.0
}

test "each seed of a 32-bit generator gives its own points" {
  (seed, numerator, mean) = each(
    (u64(1), 3545087324349827, "0.1986"),
    (u64(2), 8341117192811778, "0.1963"),
    (u64(3), 1096621712774066, "0.2536"),
  )

  var rng = random.new(seed)
  sampler = Sampler.new(50, () => u32.wrap(rng.next()), random_bits: each(32, none))
  expect mean_product(sampler).to_fixed(4) == mean
  expect sampler.exact_coordinate(0, 0) == Fraction { numerator, denominator: 1 << 53 }
}

// Returns a sampler of three dimensions, from a source that gives these numbers in turn, and how
// many it took.
fn draw_in_turn(numbers: [u64], random_bits: Int?) -> (Sampler, Int) {
  var taken = 0
  sampler = Sampler.new(3, () => {
    taken += 1
    numbers[(taken - 1) % numbers.size]
  }, random_bits)

  (sampler, taken)
}

test "two numbers of 32 bits are written side by side, with the first one's highest" {
  (narrow, narrow_taken) = draw_in_turn([0x89AB_CDEF, 0x0123_4567], 32)
  (wide, wide_taken) = draw_in_turn([0x89AB_CDEF_0123_4567], none)
  expect permutations_of(narrow) == permutations_of(wide)
  expect narrow_taken == 414 and wide_taken == 207
}

test "three numbers of 31 bits give their lowest 64, and a bit above the count is ignored" {
  extra = each(u64(0), 1 << 31)
  (narrow, taken) = draw_in_turn([3 + extra, 1 + extra, 5 + extra], 31)
  expect permutations_of(narrow) == permutations_of(draw_in_turn([0xC000_0000_8000_0005], none).0)
  expect taken == 621
}

test "a u8 source with a count of 3 gives just its lowest 3 bits" {
  number = each(u8(5), 253)
  var taken = 0
  sampler = Sampler.new(3, () => {
    taken += 1
    number
  }, random_bits: 3)

  expect taken == 4554
  expect sampler.exact_point(7) == [
    Fraction { numerator: 7881299347898368, denominator: 1 << 53 },
    Fraction { numerator: 3088366981419735, denominator: Int(3).pow(33) },
    Fraction { numerator: 1049041748046875, denominator: Int(5).pow(22) },
  ]
}

test "a source with all of its bits set leaves the points unscrambled" {
  (random_bits, needed) = each((1, 13_248), (8, 1656), (63, 414), (64, 207))
  (sampler, taken) = draw_in_turn([u64.max_value() >> each(0, 64 - random_bits)], random_bits)
  expect sampler.point(5) == [5.0 / 8.0, 7.0 / 9.0, 1.0 / 25.0]
  expect taken == needed
}

test "a source that fails partway through 64 bits fails the call, and isn't called again" {
  (random_bits, position) = (each(1, 31, 32), each(1, 2, 3, 414))
  var numbers = FailingSource { fails_at: position }
  expect Sampler.new(3, () => u32(numbers.next()), random_bits) fails failure
    and failure == FailedDraw { position }
  expect numbers.taken == position
}

// A narrow source scrambles as well as a 64-bit one if it can stand in for any of them. So these
// cut up a 64-bit source's numbers, and expect the pieces to make the very same sampler.

// Cuts up the 207 numbers that three dimensions take from a seed. Each piece has `random_bits` bits
// to give, and every bit that shouldn't matter is noise. They run from the last to the first.
fn pieces_of(seed: u64, random_bits: Int) -> List<u64> {
  var rng = random.new(seed), noise = random.new(~seed), pieces = List<u64>()
  for _ in 0..207 {
    word = rng.next()
    for at in reverse 0..Int(64).ceil_div(random_bits) {
      lowest = at * random_bits
      used = min(random_bits, 64 - lowest)
      pieces.push((word >> lowest) ^ if used == 64 { 0 } else { noise.next() <<% used })
    }
  }

  pieces.reversed()
}

fn deal(edit pieces: List<u64>) -> u64 { pieces.pop() else panic("it took too many numbers") }

fn permutations_of(sampler: Sampler) -> List<List<Fraction>> {
  List.filled_by(sampler.dimensions(), dimension => every_digit_in(sampler, dimension))
}

fn expect_to_stand_in(seed: u64, width: Int, random_bits: Int?) {
  var pieces = pieces_of(seed, random_bits else width)
  sampler = match width {
    8 => Sampler.new(3, () => u8.wrap(deal(edit pieces)), random_bits)
    16 => Sampler.new(3, () => u16.wrap(deal(edit pieces)), random_bits)
    32 => Sampler.new(3, () => u32.wrap(deal(edit pieces)), random_bits)
    else => Sampler.new(3, () => deal(edit pieces), random_bits)
  }

  expect permutations_of(sampler) == permutations_of(seeded(3, seed))
  expect pieces.is_empty()
}

test "a source of any unsigned type can stand in for a 64-bit one" (seed: u64) {
  expect_to_stand_in(seed, each(8, 16, 32, 64), none)
}

test "so can one with any count of bits that its type can hold" (seed: u64) {
  width = each(8, 16, 32, 64)
  expect_to_stand_in(seed, width, each(1..=width))
}

test "keyed dimensions get their 64 bits in the same way" {
  set_time_limit(120s)
  var rng = random.new(1), wide_rng = random.new(1)
  narrow = Sampler.new(1030, () => u32.wrap(rng.next()))
  wide = Sampler.new(1030, () => (wide_rng.next() <<% 32) | u32.wrap(wide_rng.next()))
  expect narrow.exact_point(Int.max_value()) == wide.exact_point(Int.max_value())
}
