// The samples of one cell of a grid. Each block of the sequence has one of them, always at the same
// position in the block, so the first gives all the rest.

part of halton

// The indexes whose exact points lie in one cell, in rising order and numbered from 0. There's
// always at least one. It borrows the grid.
pub type CellSamples { grid: read Grid, first_index: Index }

// The sample that was asked for would come after the index `Int.max_value()`.
pub data NoSuchSample {}

NoSuchSample is Shown {
  fn text(self) -> Text { "the cell's samples end before that one" }
}

// Finds a cell's samples, without allocating. A cell has one part number for each of the grid's
// levels, counting from 0.
pub fn Grid.samples(self, cell: [Int]) -> CellSamples {
  from self

  require cell.size == @levels.size
  require every dimension, part in cell { 0 <= part < @parts(dimension) }

  // After each pass, this is the first index that's in the right part of the dimensions so far.
  var first_index = 0
  for dimension, cut in @cuts {
    first_in_part = @sampler.axes[dimension].first_in_part(cut, cell[dimension])
    first_index = @moduli[dimension].combine(first_index, first_in_part)
  }

  CellSamples { grid: self, first_index }
}

// Returns the index of the sample that has this number.
pub fn CellSamples.index(self, number: SampleNumber) -> Index fails NoSuchSample {
  if number > @last_number() { fail NoSuchSample {} }
  @first_index + number * @grid.cell_count
}

pub fn CellSamples.last_number(self) -> SampleNumber {
  (Int.max_value() - @first_index) / @grid.cell_count
}

// Returns the number of the first sample that's at or after an index, as for carrying on from a run
// through the whole sequence.
pub fn CellSamples.first_number_from(self, index: Index) -> SampleNumber fails NoSuchSample {
  if index <= @first_index { return 0 }
  number = (index - @first_index).ceil_div(@grid.cell_count)
  if number > @last_number() { fail NoSuchSample {} }
  number
}
