// The samples of one cell of a grid. Each block of the sequence has one of them, always at the same
// position in the block, so the first gives all the rest.

part of halton

// The indexes whose exact points lie in one cell, in rising order and numbered from 0. There's
// always at least one. It borrows the grid.
pub type CellSamples { grid: read Grid, first_index: Index }
  claim @first_index < @grid.cell_count

// The sample that was asked for would come after the index `Int.max_value()`.
pub data NoSuchSample {}

NoSuchSample is Shown {
  fn text(self) -> Text { "the cell's samples end before that one" }
}

// Finds a cell's samples, without allocating. A cell has one part number for each of the grid's
// levels, counting from 0.
pub fn Grid.samples(self, cell: [Int]) -> CellSamples {
  from self

  require cell.size == @levels.size
  require every dimension in 0..cell.size { 0 <= cell[dimension] < @parts(dimension) }

  claim identical(result.grid, self) and @sampler.cell_at(@levels, result.first_index) == cell
  claim costs_at_most(digits_in(@sampler.axes))
  claim terminates
  claim never panics
  claim never allocates

  spec wanted = @sampler.sample_in_block(@levels, cell, 0)
  proof block_has_a_sample(@sampler, @levels, cell, 0)

  // After each pass, this is the first index that's in the right part of the dimensions so far.
  var first_index = 0
  for dimension, cut in @cuts {
    invariant 0 <= first_index < @sampler.cell_count(@levels, dimension)
    invariant first_index == wanted % @sampler.cell_count(@levels, dimension)
    invariant costs_at_most(digits_in(@sampler.axes[..dimension]))

    proof cut_fits_its_moduli(self, dimension, wanted)
    first_in_part = @sampler.axes[dimension].first_in_part(cut, cell[dimension])
    prove first_in_part == wanted % cut.parts
    first_index = @moduli[dimension].combine(first_index, first_in_part)
    prove first_index == wanted % (@moduli[dimension].first * @moduli[dimension].second)
  }

  CellSamples { grid: self, first_index }
}

// Returns the index of the sample that has this number.
pub fn CellSamples.index(self, number: SampleNumber) -> Index fails NoSuchSample {
  claim succeeds == (number <= @last_number())
  claim if succeeds { result == @sample(number) }
  claim costs_at_most(0)
  claim terminates
  claim never panics
  claim never allocates

  if number > @last_number() { fail NoSuchSample {} }
  @first_index + number * @grid.cell_count
}

pub fn CellSamples.last_number(self) -> SampleNumber {
  claim @sample(result) <= Int.max_value() < @sample(result + 1)
  claim costs_at_most(0)
  claim terminates
  claim never panics
  claim never allocates

  (Int.max_value() - @first_index) / @grid.cell_count
}

// Returns the number of the first sample that's at or after an index, as for carrying on from a run
// through the whole sequence.
pub fn CellSamples.first_number_from(self, index: Index) -> SampleNumber fails NoSuchSample {
  claim fails == (index > @sample(@last_number()))
  claim if succeeds {
    result <= @last_number()
      and index <= @sample(result)
      and (result == 0 or @sample(result - 1) < index)
  }

  claim costs_at_most(0)
  claim terminates
  claim never panics
  claim never allocates

  if index <= @first_index { return 0 }
  number = (index - @first_index).ceil_div(@grid.cell_count)
  if number > @last_number() { fail NoSuchSample {} }
  number
}

// An index is one of a cell's samples just if its exact point lies in that cell, whatever the
// scrambling. `number_of` says which sample it is.
pub proof fn samples_are_the_points_in_a_cell(
  grid: Grid,
  cell: [Int],
  index: Index,
  number: SampleNumber,
) {
  require grid.sampler.is_cell(grid.levels, cell)

  claim (grid.samples(cell).index(number) returns found and found == index)
    == (grid.cell_of(index) == cell and grid.number_of(index) == number)

  first = grid.samples(cell).first_index
  cells_repeat_with_blocks(grid.sampler, grid.levels, first, index)
  index_splits(number, first, grid.cell_count)
}

// A cell's samples rise with their numbers, and no number is skipped.
pub proof fn samples_are_in_order(
  samples: CellSamples,
  earlier: SampleNumber,
  later: SampleNumber,
) {
  require earlier < later

  claim if samples.index(later) returns high { samples.index(earlier) returns low and low < high }
}

// Cut a cell into the smaller cells of a finer grid. Each of those gets exactly one of any run of
// as many of the cell's samples as there are smaller cells.
pub proof fn run_has_one_sample_in_each_smaller_cell(
  samples: CellSamples,
  finer: [Size],
  start: SampleNumber,
  smaller: [Int],
) {
  spec sampler = samples.grid.sampler
  spec levels = samples.grid.levels

  require sampler.is_grid(finer), is_finer(finer, levels), sampler.is_cell(finer, smaller)
  require sampler.is_within(finer, smaller, levels, sampler.cell_at(levels, samples.first_index))

  spec count = sampler.cell_count(finer, finer.size) / samples.grid.cell_count
  claim count * samples.grid.cell_count == sampler.cell_count(finer, finer.size)
  claim any number in start..start + count {
    sampler.cell_at(finer, samples.sample(number)) == smaller
  }

  claim every b in start..start + count {
    every a in start..b {
      sampler.cell_at(finer, samples.sample(a)) != sampler.cell_at(finer, samples.sample(b))
    }
  }

  finer_count_is_a_multiple(sampler, levels, finer, finer.size)
  run_reaches_smaller_cell(samples, finer, start, count, smaller)
  prove every b in start..start + count {
    every a in start..b {
      sampler.cell_at(finer, samples.sample(a)) != sampler.cell_at(finer, samples.sample(b))
    }
  } by {
    near_samples_are_apart(samples, finer, count, a, b)
  }
}

// The claims are written in terms of these definitions, which are never compiled.

pub spec fn is_finer(finer: [Size], levels: [Size]) -> Bool {
  levels.size <= finer.size and every dimension, level in levels { level <= finer[dimension] }
}

// Whether a cell of a finer grid lies within a cell of a coarser one.
pub spec fn Sampler.is_within(
  self,
  finer: [Size],
  smaller: [Int],
  levels: [Size],
  cell: [Int],
) -> Bool {
  cell.size == levels.size
    and smaller.size == finer.size
    and levels.size <= finer.size <= @axes.size
    and every dimension, part in cell {
      part == smaller[dimension] / @axes[dimension].base.power(finer[dimension] - levels[dimension])
    }
}

// The index of a sample, which may be too large for an Int.
pub spec fn CellSamples.sample(self, number: Int) -> Int {
  @first_index + number * @grid.cell_count
}
