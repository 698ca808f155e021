// Checks, as a user of the package would, that stepping through a cell is the same as asking.

import halton { CellCursor, Grid, Index, NoSuchSample, Sampler }
import random
import tasks
import ./helpers/samplers { any_levels, plain, seeded }

fn expect_to_be_at(cursor: CellCursor, sampler: Sampler, grid: Grid, number: Int, index: Index) {
  expect cursor.number == number and cursor.index == index
  expect cursor.exact_point() == sampler.exact_point(index)
  expect cursor.point() == sampler.point(index)
  expect cursor.exact_place() == grid.exact_place(index) and cursor.place() == grid.place(index)
  for dimension in 0..sampler.dimensions() {
    expect cursor.exact_coordinate(dimension) == sampler.exact_coordinate(index, dimension)
    expect cursor.coordinate(dimension) == sampler.coordinate(index, dimension)
    expect cursor.exact_place_in(dimension) == grid.exact_place_in(index, dimension)
    expect cursor.place_in(dimension) == grid.place_in(index, dimension)
  }
}

test "a cursor steps from a cell's first sample to its second" {
  sampler = plain()
  grid = sampler.grid([2, 1])
  var cursor = grid.samples([1, 2]).cursor()
  cursor.advance()
  expect_to_be_at(cursor, sampler, grid, 1, 14)
  expect cursor.point() == [7.0 / 16.0, 22.0 / 27.0, 22.0 / 25.0]
  expect cursor.place() == [3.0 / 4.0, 4.0 / 9.0, 22.0 / 25.0]
}

test "a cursor stays at a cell's last sample, and can't start after it" {
  sampler = plain()
  grid = sampler.grid([2, 1])
  samples = grid.samples([1, 2])
  last = 768_614_336_404_564_650
  var cursor = samples.cursor(last)
  expect cursor.advance() fails NoSuchSample {}
  expect_to_be_at(cursor, sampler, grid, last, 9_223_372_036_854_775_802)
  expect samples.cursor(each(last + 1, Int.max_value())) fails NoSuchSample {}
}

test "in a grid of one cell, a cursor reaches the last index" {
  sampler = plain()
  grid = sampler.grid([])
  var cursor = grid.samples([]).cursor(Int.max_value() - 1)
  cursor.advance()
  expect cursor.advance() fails NoSuchSample {}
  expect_to_be_at(cursor, sampler, grid, Int.max_value(), Int.max_value())
}

test "stepping through a cell gives the same as asking directly" (index: Index, seed: u64) {
  var rng = random.new(seed)
  sampler = seeded(4, seed)
  grid = sampler.grid(any_levels(sampler, edit rng))
  samples = grid.samples(grid.cell_of(index))
  start = grid.number_of(index)
  var cursor = samples.cursor(start)
  for step in 0..=min(5, samples.last_number() - start) {
    if step > 0 { cursor.advance() }
    expect_to_be_at(cursor, sampler, grid, start + step, samples.index(start + step))
  }

  if cursor.number == samples.last_number() { expect cursor.advance() fails NoSuchSample {} }
}

test "tasks that share a grid each get their own pixel's samples" {
  sampler = seeded()
  grid = sampler.grid_for_sizes([1920, 1080])
  pixels = [[0, 0], [960, 540], [960, 540], [1919, 1079]]
  found = tasks.map(pixels, pixel => {
    var cursor = grid.samples(pixel).cursor(), places = List<List<F64>>()
    for _ in 0..10 {
      places.push(cursor.place())
      _ = Timer.sleep(1ms)  // This lets the other tasks run in between.
      cursor.advance()
    }

    places
  })

  for at, pixel in pixels {
    expect found[at] == List.filled_by(10, number => grid.place(grid.samples(pixel).index(number)))
  }
}
