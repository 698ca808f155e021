// A generator whose lowest bits are weak, and the two ways around it that README.md shows.

import halton { Fraction, Sampler }
import random

// This is a linear congruential generator, whose lowest bit just alternates.
type Lcg { x: u64 }

fn Lcg.next(edit self) -> u64 {
  @x = (1103515245 * @x + 12345) % (1 << 31)
  @x
}

fn given_whole(seed: u64) -> Sampler {
  var lcg = Lcg { x: seed }
  Sampler.new(1, () => lcg.next(), random_bits: 31)
}

fn given_highest_bits(seed: u64) -> Sampler {
  var lcg = Lcg { x: seed }
  Sampler.new(1, () => lcg.next() >> 16, random_bits: 15)
}

fn given_as_seed(seed: u64) -> Sampler {
  var lcg = Lcg { x: seed }
  var rng = random.new(lcg.next())
  Sampler.new(1, () => rng.next())
}

// Counts the different coordinates that the seeds 0 to 999 give at index 7.
fn count_different(sampler_for: fn(u64) -> Sampler) -> Int {
  Set.of(List.filled_by(1000, seed => sampler_for(u64(seed)).exact_coordinate(7, 0).numerator)).size
}

test "a weak generator's highest bits give each seed its own points" {
  expect count_different(given_highest_bits) == 1000
}

test "so does using its first number to seed a good generator" {
  expect count_different(given_as_seed) == 1000
}

// Nothing can tell which bits are weak, and mixing them would change the points of saved seeds.
test "weak bits that are counted are used as they are" {
  expect given_whole(each(100, 200, 300)).exact_coordinate(7, 0)
    == Fraction { numerator: 4278419646001971, denominator: 1 << 53 }
  expect count_different(given_whole) == 4
}
