// Runs the built package on more than its tests can: many dimensions, and a large grid.

import halton { Sampler }
import random

fn check_many_dimensions() {
  var rng = random.new(1)
  sampler = Sampler.new(200_000, () => rng.next())
  if sampler.base(199_999) != 2_750_159 { panic("the last base isn't the 200,000th prime") }

  var cursor = sampler.cursor(Int.max_value() - 1)
  cursor.advance()
  point = sampler.point(Int.max_value())
  if cursor.point() != point { panic("stepping to the last index gave another point") }
  if not point.all(x => 0.0 <= x < 1.0) { panic("a coordinate is outside the cube") }
}

fn check_large_grid() {
  var rng = random.new(2)
  sampler = Sampler.new(5, () => rng.next())
  parts = [32, 27, 25, 7, 11]
  size = sampler.block_size([5, 3, 2, 1, 1])
  var cursor = sampler.cursor((Int.max_value() / size - 1) * size)
  var is_filled = List.filled(size, false)
  for _ in 0..size {
    var cell = 0
    for dimension, count in parts {
      cell = cell * count + cursor.exact_coordinate(dimension).part(count)
    }

    is_filled[cell] = true
    cursor.advance()
  }

  if is_filled.has(false) { panic("a cell has no point") }
}

// Without scrambling, an index of one digit gives that digit over the base.
fn check_unscrambled_dimensions() {
  sampler = Sampler.new(1028, () => u64.max_value())
  for dimension in 0..sampler.dimensions() {
    base = sampler.base(dimension)
    for digit in 0..base {
      value = sampler.exact_coordinate(digit, dimension)
      if value.numerator != digit * (value.denominator / base) { panic("a digit has moved") }
    }
  }
}

fn main() {
  check_unscrambled_dimensions()
  check_many_dimensions()
  check_large_grid()
}
