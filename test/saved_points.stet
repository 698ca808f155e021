// Pins the points that a seed gives, in more dimensions than tests/saved_points.tests can. A user
// may have kept just a seed and an index, so if a checksum moves, mend the code and not the number.

import halton { Fraction, Sampler }
import random
import ../tests/helpers/samplers { every_digit_in }

const seed: u64 = 2027

// The modulus is a prime that's larger than any numerator, so a change to any one of them shows.
fn add_to_checksum(checksum: Int, numerator: Int) -> Int {
  Int((i128(checksum) * 1_000_003 + numerator) % ((1 << 61) - 1))
}

fn checksum_of_permutations(sampler: Sampler, from: Size, to: Size) -> Int {
  var checksum = 0
  for dimension in from..to {
    for coordinate in every_digit_in(sampler, dimension) {
      checksum = add_to_checksum(checksum, coordinate.numerator)
    }
  }

  checksum
}

fn checksum_of_point(sampler: Sampler, index: Int) -> Int {
  var checksum = 0
  for coordinate in sampler.exact_point(index) {
    checksum = add_to_checksum(checksum, coordinate.numerator)
  }

  checksum
}

// A caller may go on to use the same generator, so a sampler has to leave it where it always has.
fn check_numbers_taken(edit rng: random.Rng, expected: Int) {
  var counted_rng = random.new(seed)
  for _ in 0..expected { _ = counted_rng.next() }
  if rng.next() != counted_rng.next() { panic("a sampler took more or fewer random numbers") }
}

fn check_first_and_last_tables(sampler: Sampler) {
  point = sampler.exact_point(1_000_000)
  if point[0] != (Fraction { numerator: 8008597133587842, denominator: 1 << 53 })
      or point[1027] != (Fraction { numerator: 2835503965896427, denominator: Int(8191).pow(4) }) {
    panic("a seed gives another point than it did")
  }
}

// Covers every entry of every table, every digit of the next 12 dimensions, and one whole point.
fn check_checksums(sampler: Sampler) {
  if checksum_of_permutations(sampler, 0, 1028) != 2225115488066265380 {
    panic("a seed gives other tables than it did")
  }

  if checksum_of_permutations(sampler, 1028, 1040) != 1459283465784683635 {
    panic("a seed gives other keyed permutations than it did")
  }

  if checksum_of_point(sampler, Int.max_value()) != 697762797483539666 {
    panic("a seed gives another last point than it did")
  }
}

fn check_sampler_of_tables() {
  var rng = random.new(seed)
  sampler = Sampler.new(1028, () => rng.next())
  check_first_and_last_tables(sampler)
  check_numbers_taken(edit rng, 15_825_971)
}

fn check_large_sampler() {
  var rng = random.new(seed)
  sampler = Sampler.new(200_000, () => rng.next())
  check_first_and_last_tables(sampler)
  check_checksums(sampler)
  check_numbers_taken(edit rng, 16_241_700)
}

fn main() {
  check_sampler_of_tables()
  check_large_sampler()
}
