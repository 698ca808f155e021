// Runs the built package on more than its tests can: 200,000 dimensions, a large grid, and every
// pixel of a 1920 by 1080 image, from all cores at once.

import cores
import halton { Grid, Index }
import ../tests/helpers/samplers { plain, seeded }

fn check_many_dimensions() {
  sampler = seeded(200_000, seed: 1)
  if sampler.base(199_999) != 2_750_159 { panic("the last base isn't the 200,000th prime") }

  var cursor = sampler.cursor(Int.max_value() - 1)
  cursor.advance()
  point = sampler.point(Int.max_value())
  if cursor.point() != point { panic("stepping to the last index gave another point") }
  if not point.all(x => 0.0 <= x < 1.0) { panic("a coordinate is outside the cube") }
}

fn check_large_grid() {
  sampler = seeded(5, seed: 2)
  parts = [32, 27, 25, 7, 11]
  size = sampler.block_size([5, 3, 2, 1, 1])
  var cursor = sampler.cursor((Int.max_value() / size - 1) * size)
  var is_filled = List.filled(size, false)
  for _ in 0..size {
    var cell = 0
    for dimension, count in parts {
      cell = cell * count + cursor.exact_coordinate(dimension).part(count)
    }

    is_filled[cell] = true
    cursor.advance()
  }

  if is_filled.has(false) { panic("a cell has no point") }
}

// Without scrambling, an index of one digit gives that digit over the base.
fn check_unscrambled_dimensions() {
  sampler = plain(1028)
  for dimension in 0..sampler.dimensions() {
    base = sampler.base(dimension)
    for digit in 0..base {
      value = sampler.exact_coordinate(digit, dimension)
      if value.numerator != digit * (value.denominator / base) { panic("a digit has moved") }
    }
  }
}

// Counts the samples that pass a test, among the first few of each pixel of a 1920 by 1080 image.
// The columns are shared out among the cores, which all read one grid.
fn count_in_image(grid: Grid, per_pixel: Int, passes: pure fn(Int, Int, Index) -> Bool) -> Int {
  counts = cores.map(List.filled_by(1920, x => x), x => {
    var count = 0
    for y in 0..1080 {
      samples = grid.samples([x, y])
      for number in 0..per_pixel {
        if passes(x, y, samples.index(number)) { count += 1 }
      }
    }

    count
  })

  counts.sum()
}

fn check_image() {
  sampler = seeded()
  grid = sampler.grid_for_sizes([1920, 1080])
  in_their_pixels = count_in_image(grid, 4, (x, y, index) => {
    point = sampler.exact_point(index)
    point[0].part(2048) == x and point[1].part(2187) == y
  })

  if in_their_pixels != 8_294_400 { panic("a sample is outside its pixel") }

  // A renderer takes the logarithm of each of these, 16 times a pixel.
  in_range = count_in_image(grid, 16, (_, _, index) => {
    place = grid.exact_place_in(index, 2)
    0.0 < place.to_centered_float() < 1.0 and 0.0 < place.to_centered_f32() < 1.0
  })

  if in_range != 33_177_600 { panic("a centered float is 0 or 1") }
}

fn check_cell_of_last_dimension() {
  sampler = plain(200_000)
  var levels = List.filled(200_000, Size(0)), cell = List.filled(200_000, 0)
  (levels[199_999], cell[199_999]) = (2, 7_121_297_180_553)
  grid = sampler.grid(levels)
  samples = grid.samples(cell)
  if samples.index(0) != 123_456_789_012 { panic("the cell has another first sample") }

  last = samples.cursor(samples.last_number())
  if grid.cell_of(last.index) != cell { panic("the last sample is outside its cell") }
  if not last.place().all(x => 0.0 <= x < 1.0) { panic("a place is outside its cell") }
}

fn main() {
  check_unscrambled_dimensions()
  check_many_dimensions()
  check_large_grid()
  check_image()
  check_cell_of_last_dimension()
}
