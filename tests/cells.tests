// Checks, as a user of the package would, which samples a cell has.

import halton { Grid, Index, NoSuchSample, Sampler }
import random
import ./helpers/samplers { any_levels, plain, seeded }

type Level = Size where it <= 2

test "a cell's samples are found by their numbers, or from an index" {
  sampler = plain()
  grid = sampler.grid([2, 1])
  samples = grid.samples([1, 2])
  expect [0, 1, 2].map(number => samples.index(number)) == [2, 14, 26]
  expect [0, 2, 3, 14, 15].map(index => samples.first_number_from(index)) == [0, 0, 1, 1, 2]
}

test "a cell's samples end where the indexes do" {
  sampler = plain()
  grid = sampler.grid([2, 1])
  samples = grid.samples([1, 2])
  (last, last_index) = (768_614_336_404_564_650, 9_223_372_036_854_775_802)
  expect samples.last_number() == last and samples.index(last) == last_index
  expect samples.first_number_from(last_index) == last
  expect samples.index(each(last + 1, Int.max_value())) fails NoSuchSample {}
  expect samples.first_number_from(each(last_index + 1, Int.max_value())) fails NoSuchSample {}
  expect grid.samples([0, 2]).last_number() == last - 1
}

expect "{NoSuchSample {}}" == "the cell's samples end before that one"

test "with no levels, sample n is index n" (index: Index) {
  sampler = plain()
  grid = sampler.grid([])
  samples = grid.samples([])
  expect samples.index(index) == index and samples.first_number_from(index) == index
  expect samples.last_number() == Int.max_value()
}

test "a seed gives the samples of a pixel that it always has" {
  sampler = seeded()
  grid = sampler.grid_for_sizes([1920, 1080])
  samples = grid.samples([960, 540])
  expect [0, 1, 15, 1_000_000_000_000].map(number => samples.index(number))
    == [37_785, 4_516_761, 67_222_425, 4_478_976_000_000_037_785]
}

test "a cell that's outside the image but inside the grid has samples too" {
  sampler = plain()
  grid = sampler.grid_for_sizes([1920, 1080])
  samples = grid.samples([2047, 2186])
  expect samples.index(0) == 4_478_975 and samples.index(1) == 8_957_951
}

test "a size can cut the first dimension that has no table" {
  set_time_limit(120s)
  sampler = plain(1029)
  grid = sampler.grid_for_sizes(List.filled(1028, 1) + [8210])
  expect grid.levels()[1028] == 2 and grid.cell_count() == 67_387_681

  samples = grid.samples(List.filled(1028, 0) + [1000])
  expect samples.index(0) == 66_162_650 and samples.last_number() == 136_870_298_842
}

test "a cell of a very fine grid has just one or two samples" {
  sampler = seeded()
  grid = sampler.grid([53, 6])
  (highest, lowest) = (grid.samples([(1 << 53) - 1, 728]), grid.samples([0, 0]))
  expect highest.last_number() == 1 and highest.index(0) == 727_271_990_462_563_448
  expect highest.index(1) == 7_293_520_247_168_746_616
  expect lowest.last_number() == 0 and lowest.index(0) == 3_298_946_076_406_659_975
  expect highest.index(2) fails NoSuchSample {}
  expect lowest.index(1) fails NoSuchSample {}
}

// Finds a point's cell without a grid.
fn plain_cell(sampler: Sampler, levels: [Size], index: Index) -> List<Int> {
  List.filled_by(levels.size, dimension => {
    coordinate = sampler.exact_coordinate(index, dimension)
    parts = sampler.base(dimension).pow(levels[dimension])
    Int(i128(coordinate.numerator) * parts / coordinate.denominator)
  })
}

test "a cell's samples are the ones that a scan finds" (levels: [Level; 3], seed: u64) {
  sampler = seeded(3, seed)
  grid = sampler.grid(levels)
  var counts = Map<List<Int>, Int>(), last_found = Map<List<Int>, Int>()
  for index in 0..3 * grid.cell_count() {
    cell = plain_cell(sampler, levels, index)
    samples = grid.samples(cell)
    number = counts.get(cell) else 0
    expect samples.index(number) == index and samples.first_number_from(index) == number
    expect samples.first_number_from((last_found.get(cell) else -1) + 1) == number
    expect grid.cell_of(index) == cell and grid.number_of(index) == number
    counts.increment(cell)
    last_found[cell] = index
  }
}

fn expect_to_be_a_sample(sampler: Sampler, levels: [Size], index: Index) {
  grid = sampler.grid(levels)
  cell = plain_cell(sampler, levels, index)
  samples = grid.samples(cell)
  expect samples.index(grid.number_of(index)) == index
  expect samples.first_number_from(index) == grid.number_of(index)

  last_index = samples.index(samples.last_number())
  expect plain_cell(sampler, levels, last_index) == cell
  expect last_index > Int.max_value() - grid.cell_count()
}

test "any index is a sample of its cell, in any grid" (index: Index, seed: u64) {
  var rng = random.new(seed)
  sampler = seeded(6, seed)
  levels = any_levels(sampler, edit rng)
  for tried in [index, rng.below(Int.max_value()), Int.max_value()] {
    expect_to_be_a_sample(sampler, levels, tried)
  }
}

test "that holds whatever the random numbers are" (bits: u64, index: Index) {
  expect_to_be_a_sample(Sampler.new(3, () => bits), [20, 10, 10], index)
}

test "that holds on both sides of the last table" {
  set_time_limit(120s)
  var rng = random.new(1), levels = List.filled(1030, Size(0))
  sampler = seeded(1030)
  for _ in 0..20 {
    (levels[0], levels[1027], levels[1028]) = (rng.below(10), rng.below(3), rng.below(3))
    expect_to_be_a_sample(sampler, levels, rng.below(Int.max_value()))
  }
}

// Whether a run of a cell's samples reaches as many smaller cells as it has samples. `parts` says
// how many parts each of the cell's sides is cut into.
fn fills_cell(grid: Grid, cell: [Int], parts: [Int; 3], start: Int) -> Bool {
  samples = grid.samples(cell)
  count = parts[0] * parts[1] * parts[2]
  reached = List.filled_by(count, offset => {
    place = grid.exact_place(samples.index(start + offset))
    List.filled_by(3, dimension => place[dimension].part(parts[dimension]))
  })

  Set.of(reached).size == count
}

test "a pixel's samples 7 to 66 put one in each of 4 by 3 by 5 smaller cells" {
  sampler = seeded()
  expect fills_cell(sampler.grid_for_sizes([1920, 1080]), [960, 540], [4, 3, 5], 7)
}

test "any run of a cell's samples fills its smaller cells" (more: [Level; 3], seed: u64) {
  var rng = random.new(seed)
  sampler = seeded(3, seed)
  grid = sampler.grid([rng.below(20), rng.below(12)])
  cell = [rng.below(grid.parts(0)), rng.below(grid.parts(1))]
  parts = [Int(2).pow(more[0]), Int(3).pow(more[1]), Int(5).pow(more[2])]
  last_start = grid.samples(cell).last_number() - (parts[0] * parts[1] * parts[2] - 1)
  expect fills_cell(grid, cell, parts, each(0, rng.below(last_start), last_start))
}
