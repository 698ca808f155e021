// Checks, as a user of the package would, how a grid is set up and what it says of an index.

import halton { GridError }
import ./samplers { plain, seeded }

type AnyLevel = Size where it <= 60

test "a grid tells its levels, parts and cells" {
  sampler = plain()
  grid = sampler.grid([2, 1])
  expect grid.levels() == [2, 1] and grid.cell_count() == 12
  expect List.filled_by(3, dimension => grid.parts(dimension)) == [4, 3, 1]
}

test "a grid with no levels has one cell" {
  sampler = seeded(each(0, 3))
  grid = sampler.grid([])
  expect grid.levels().is_empty() and grid.cell_count() == 1
}

test "a grid is refused just as its block is" (levels: [AnyLevel; 3]) {
  sampler = plain()
  size = sampler.block_size(levels) catch refusal {
    expect sampler.grid(levels) fails reported and reported == refusal
    return
  }

  expect sampler.grid(levels).cell_count() == size
}

test "of two problems with a grid, the one in the earlier dimension is reported" {
  sampler = plain()
  expect sampler.grid([53, 33, 23]) fails :too_many_cells
  expect sampler.grid([53, 34, 22]) fails :too_fine(1)
}

test "a size gets the lowest level that has that many parts" {
  sampler = plain()
  image = sampler.grid_for_sizes([1920, 1080])
  expect image.levels() == [11, 7] and image.cell_count() == 4_478_976
  expect sampler.grid_for_sizes([2048, 2187]).levels() == [11, 7]
  expect sampler.grid_for_sizes([2049, 2188]).levels() == [12, 8]

  whole = sampler.grid_for_sizes([1, 1, 1])
  expect whole.levels() == [0, 0, 0] and whole.cell_count() == 1
}

test "a level's own number of parts gets that level, and one more gets the next" {
  sampler = plain()
  dimension = each(0..3)
  var sizes = List.filled(dimension + 1, 1)
  for level in 0..=sampler.digits(dimension) {
    sizes[dimension] = sampler.base(dimension).pow(level)
    expect sampler.grid_for_sizes(sizes).levels()[dimension] == level

    sizes[dimension] += 1
    if level < sampler.digits(dimension) {
      expect sampler.grid_for_sizes(sizes).levels()[dimension] == level + 1
    } else {
      expect sampler.grid_for_sizes(sizes) fails :too_fine(reported) and reported == dimension
    }
  }
}

test "sizes are refused as their levels would be" {
  sampler = plain()
  expect sampler.grid_for_sizes([1, Int.max_value()]) fails :too_fine(1)
  expect sampler.grid_for_sizes([1 << 53, 2187]) fails :too_many_cells
  expect sampler.grid_for_sizes([1 << 53, 2187, Int.max_value()]) fails :too_many_cells
  expect sampler.grid_for_sizes([Int.max_value(), Int.max_value()]) fails :too_fine(0)
}
