// Pins the points that a seed gives, in more dimensions than tests/saved_points.tests can. A user
// may have kept just a seed and an index, so if a checksum moves, mend the code and not the number.

import halton { Fraction, Sampler }
import random
import ../tests/helpers/samplers { every_digit_in }

const dimension_count = 200_000

// The modulus is a prime that's larger than any numerator, so a change to any one of them shows.
fn add_to_checksum(checksum: Int, numerator: Int) -> Int {
  Int((i128(checksum) * 1_000_003 + numerator) % ((1 << 61) - 1))
}

fn checksum_of_permutations(sampler: Sampler, from: Size, to: Size) -> Int {
  var checksum = 0
  for dimension in from..to {
    for coordinate in every_digit_in(sampler, dimension) {
      checksum = add_to_checksum(checksum, coordinate.numerator)
    }
  }

  checksum
}

fn checksum_of_point(sampler: Sampler, index: Int) -> Int {
  var checksum = 0
  for coordinate in sampler.exact_point(index) {
    checksum = add_to_checksum(checksum, coordinate.numerator)
  }

  checksum
}

// A caller may go on to use the same generator, so a sampler has to leave it at the same place.
fn check_numbers_taken(dimensions: Size, expected: Int) {
  var rng = random.new(2027), counted_rng = random.new(2027)
  sampler = Sampler.new(dimensions, () => rng.next())
  for _ in 0..expected { _ = counted_rng.next() }
  if rng.next() != counted_rng.next() { panic("a sampler took more or fewer random numbers") }

  point = sampler.exact_point(1_000_000)
  if point[0] != (Fraction { numerator: 8008597133587842, denominator: 1 << 53 })
      or point[1027] != (Fraction { numerator: 2835503965896427, denominator: Int(8191).pow(4) }) {
    panic("a seed gives another point than it did")
  }
}

fn main() {
  check_numbers_taken(1028, 15_825_971)
  check_numbers_taken(dimension_count, 16_241_700)

  var rng = random.new(2027)
  sampler = Sampler.new(dimension_count, () => rng.next())
  if checksum_of_permutations(sampler, 0, 1028) != 2225115488066265380 {
    panic("a seed gives other tables than it did")
  }

  if checksum_of_permutations(sampler, 1028, 1040) != 1459283465784683635 {
    panic("a seed gives other keyed permutations than it did")
  }

  if checksum_of_point(sampler, Int.max_value()) != 697762797483539666 {
    panic("a seed gives another last point than it did")
  }

  if rng.next() != 18206321856153592639 { panic("a sampler took more or fewer random numbers") }
}
