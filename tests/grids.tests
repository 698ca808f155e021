// Checks, as a user of the package would, how a grid is set up and what it says of an index.

import halton { Fraction, Index, Sampler }
import random
import ./helpers/samplers { any_levels, plain, seeded }

type AnyLevel = Size where it <= 60

test "a grid tells its levels, parts and cells" {
  sampler = plain()
  grid = sampler.grid([2, 1])
  expect grid.levels() == [2, 1] and grid.cell_count() == 12
  expect List.filled_by(3, dimension => grid.parts(dimension)) == [4, 3, 1]
}

test "a grid with no levels has one cell" {
  sampler = seeded(each(0, 3))
  grid = sampler.grid([])
  expect grid.levels().is_empty() and grid.cell_count() == 1
}

test "a grid is refused just as its block is" (levels: [AnyLevel; 3]) {
  sampler = plain()
  size = sampler.block_size(levels) catch refusal {
    expect sampler.grid(levels) fails reported and reported == refusal
    return
  }

  expect sampler.grid(levels).cell_count() == size
}

test "of two problems with a grid, the one in the earlier dimension is reported" {
  sampler = plain()
  expect sampler.grid([53, 33, 23]) fails :too_many_cells
  expect sampler.grid([53, 34, 22]) fails :too_fine(1)
}

test "a size gets the lowest level that has that many parts" {
  sampler = plain()
  image = sampler.grid_for_sizes([1920, 1080])
  expect image.levels() == [11, 7] and image.cell_count() == 4_478_976
  expect sampler.grid_for_sizes([2048, 2187]).levels() == [11, 7]
  expect sampler.grid_for_sizes([2049, 2188]).levels() == [12, 8]

  whole = sampler.grid_for_sizes([1, 1, 1])
  expect whole.levels() == [0, 0, 0] and whole.cell_count() == 1
}

test "a level's own number of parts gets that level, and one more gets the next" {
  sampler = plain()
  dimension = each(0..3)
  var sizes = List.filled(dimension + 1, 1)
  for level in 0..=sampler.digits(dimension) {
    sizes[dimension] = sampler.base(dimension).pow(level)
    expect sampler.grid_for_sizes(sizes).levels()[dimension] == level

    sizes[dimension] += 1
    if level < sampler.digits(dimension) {
      expect sampler.grid_for_sizes(sizes).levels()[dimension] == level + 1
    } else {
      expect sampler.grid_for_sizes(sizes) fails :too_fine(reported) and reported == dimension
    }
  }
}

test "sizes are refused as their levels would be" {
  sampler = plain()
  expect sampler.grid_for_sizes([1, Int.max_value()]) fails :too_fine(1)
  expect sampler.grid_for_sizes([1 << 53, 2187]) fails :too_many_cells
  expect sampler.grid_for_sizes([1 << 53, 2187, Int.max_value()]) fails :too_many_cells
  expect sampler.grid_for_sizes([Int.max_value(), Int.max_value()]) fails :too_fine(0)
}

test "an index has a cell, and a number there" {
  sampler = plain()
  grid = sampler.grid([2, 1])
  expect grid.cell_of(100) == [0, 1] and grid.number_of(100) == 8
}

fn equals(fraction: Fraction, numerator: Int, denominator: Int) -> Bool {
  i128(fraction.numerator) * denominator == i128(numerator) * fraction.denominator
}

test "a place is a point's position within its cell" {
  sampler = plain()
  (point, place) = (sampler.exact_point(14), sampler.grid([2, 1]).exact_place(14))
  expect equals(point[0], 7, 16) and equals(point[1], 22, 27) and equals(point[2], 22, 25)
  expect equals(place[0], 3, 4) and equals(place[1], 4, 9) and equals(place[2], 22, 25)
  expect place.map(fraction => fraction.denominator) == [1 << 51, Int(3).pow(32), Int(5).pow(22)]
}

test "a seed gives the place in a pixel that it always has" {
  sampler = seeded()
  grid = sampler.grid_for_sizes([1920, 1080])
  expect grid.exact_place(37_785) == [
    Fraction { numerator: 2992842208642, denominator: 1 << 42 },
    Fraction { numerator: 1648112217251, denominator: Int(3).pow(26) },
    Fraction { numerator: 322834644181599, denominator: Int(5).pow(22) },
  ]

  expect grid.place(37_785) == [0.6804935330005719, 0.6483867869353491, 0.13540666394294573]
}

test "a place is the coordinate times the parts, less the part number" (index: Index, seed: u64) {
  var rng = random.new(seed)
  sampler = seeded(4, seed)
  grid = sampler.grid(any_levels(sampler, edit rng))
  cell = grid.cell_of(index)
  expect cell.size == grid.levels().size
  for dimension, coordinate in sampler.exact_point(index) {
    part = if dimension < cell.size { cell[dimension] } else { 0 }
    parts = grid.parts(dimension)
    place = grid.exact_place_in(index, dimension)
    expect i128(place.numerator) * parts
      == i128(coordinate.numerator) * parts - i128(part) * coordinate.denominator
    expect place.denominator * parts == coordinate.denominator
    expect grid.exact_place(index)[dimension] == place
    expect grid.place(index)[dimension] == place.to_float()
    expect grid.place_in(index, dimension) == place.to_float()
  }
}

test "a dimension that's cut as finely as its digits has only the place 0" (index: Index) {
  sampler = seeded()
  expect sampler.grid([53, 6]).exact_place_in(index, 0) == Fraction { numerator: 0, denominator: 1 }
}

test "the highest place stays below 1 as a float, at every level" {
  // Random numbers that are all 0 swap the two binary digits, so index 0 has only ones.
  sampler = Sampler.new(1, () => u64(0))
  for level in 0..=53 {
    expect sampler.grid([level]).place(0) == [1.0 - 1.0 / F64(1 << (53 - level))]
  }
}
