// Checks, as a user of the package would, how a grid is set up and what it says of an index.

import halton { GridError }
import ./samplers { plain, seeded }

type AnyLevel = Size where it <= 60

test "a grid tells its levels, parts and cells" {
  sampler = plain()
  grid = sampler.grid([2, 1])
  expect grid.levels() == [2, 1] and grid.cell_count() == 12
  expect List.filled_by(3, dimension => grid.parts(dimension)) == [4, 3, 1]
}

test "a grid with no levels has one cell" {
  sampler = seeded(each(0, 3))
  grid = sampler.grid([])
  expect grid.levels().is_empty() and grid.cell_count() == 1
}

test "a grid is refused just as its block is" (levels: [AnyLevel; 3]) {
  sampler = plain()
  size = sampler.block_size(levels) catch refusal {
    expect sampler.grid(levels) fails reported and reported == refusal
    return
  }

  expect sampler.grid(levels).cell_count() == size
}

test "of two problems with a grid, the one in the earlier dimension is reported" {
  sampler = plain()
  expect sampler.grid([53, 33, 23]) fails :too_many_cells
  expect sampler.grid([53, 34, 22]) fails :too_fine(1)
}
