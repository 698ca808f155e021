// Checks, as a user of the package would, that a block of samples has one point in each cell.

import halton { GridError, Index, Sampler }
import ./helpers/samplers { plain, seeded }

type Level = Size where it <= 2

// Whether the block that starts at `start` reaches as many cells as it has points. `parts` says how
// many parts each axis is cut into.
fn fills_grid(sampler: Sampler, parts: [Int], start: Index) -> Bool {
  var cell_count = 1, cells = Set<List<Int>>()
  for count in parts { cell_count *= count }
  for offset in 0..cell_count {
    point = sampler.exact_point(start + offset)
    cells.add(List.filled_by(parts.size, dimension => point[dimension].part(parts[dimension])))
  }

  cells.size == cell_count
}

test "an aligned block fills its grid" (levels: [Level; 3], index: Index, seed: u64) {
  sampler = seeded(3, seed)
  parts = [Int(2).pow(levels[0]), Int(3).pow(levels[1]), Int(5).pow(levels[2])]
  size = sampler.block_size(levels)
  expect size == parts[0] * parts[1] * parts[2]

  // The last aligned block runs past the last index, so this takes the one before.
  start = max(index / size - 1, 0) * size
  expect fills_grid(sampler, parts, start)
}

test "so does a block that isn't aligned, up to the last index" {
  expect fills_grid(seeded(4, 1), [8, 9, 5, 7], each(1, 1_000_003, Int.max_value() - 2519))
}

test "a block fills its grid whatever the random numbers are" (bits: u64) {
  expect fills_grid(Sampler.new(3, () => bits), [4, 3, 5], 120)
}

test "a grid whose parts aren't powers of the bases isn't filled" {
  expect not fills_grid(seeded(2, 1), [9, 8], 0)
}

test "a dimension's last digit tells points apart too" {
  sampler = seeded(2, 1)
  step = Int(3).pow(32)
  numerators = [0, step, 2 * step].map(index => sampler.exact_coordinate(index, 1).numerator)
  lowest = numerators[0] / 3 * 3
  expect numerators.sorted() == [lowest, lowest + 1, lowest + 2]
}

test "dimensions that are left out aren't cut" {
  expect seeded(5, 1).block_size([]) == 1
  expect seeded(5, 1).block_size([3, 0, 1]) == 40
}

test "a grid can be as fine as the digits, and no finer" {
  expect seeded(2, 1).block_size([53]) == 1 << 53
  expect seeded(2, 1).block_size([1, 34]) fails :too_fine(1)
}

test "the highest level that isn't a caller's bug is refused as too fine" {
  expect plain().block_size([1 << 56]) fails :too_fine(0)
}

test "one cut of each of 16 dimensions is too many cells to count" {
  sampler = seeded(16, 1)
  expect sampler.block_size(List.filled(15, Size(1))) == 614_889_782_588_491_410
  expect sampler.block_size(List.filled(16, Size(1))) fails :too_many_cells
}

test "of two problems, the one in the earlier dimension is reported" {
  expect seeded(3, 1).block_size([54, 33, 22]) fails :too_fine(0)
  expect seeded(3, 1).block_size([53, 33, 23]) fails :too_many_cells
  expect seeded(3, 1).block_size([53, 34, 22]) fails :too_fine(1)
}

expect "{GridError.too_fine(2)}" == "the grid cuts dimension 2 more finely than its digits do"
expect "{GridError.too_many_cells}" == "the grid has more cells than an Int can count"
