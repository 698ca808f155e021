// Stepping through the samples of one cell.

part of halton

// Steps through a cell's samples in order. It borrows the grid, and is no quicker than asking for
// each sample by its number.
pub type CellCursor {
  grid: read Grid,
  pub readonly number: SampleNumber,
  pub readonly index: Index,
}

// Returns a cursor that's at the sample with this number.
pub fn CellSamples.cursor(self, number: SampleNumber = 0) -> CellCursor fails NoSuchSample {
  CellCursor { grid: @grid, number, index: @index(number) }
}

// Moves to the cell's next sample, without allocating. At the last one, it fails and stays there.
pub fn CellCursor.advance(edit self) fails NoSuchSample {
  @index = @index.checked_add(@grid.cell_count) else fail NoSuchSample {}
  @number += 1
}

// These give what the sampler's and the grid's calls of the same names do for the current index.

pub fn CellCursor.exact_coordinate(self, dimension: Size) -> Fraction {
  require dimension < @grid.sampler.dimensions()

  @grid.sampler.exact_coordinate(@index, dimension)
}

pub fn CellCursor.coordinate(self, dimension: Size) -> F64 {
  require dimension < @grid.sampler.dimensions()

  @grid.sampler.coordinate(@index, dimension)
}

pub fn CellCursor.exact_point(self) -> List<Fraction> { @grid.sampler.exact_point(@index) }

pub fn CellCursor.point(self) -> List<F64> { @grid.sampler.point(@index) }

pub fn CellCursor.exact_place_in(self, dimension: Size) -> Fraction {
  require dimension < @grid.sampler.dimensions()

  @grid.exact_place_in(@index, dimension)
}

pub fn CellCursor.place_in(self, dimension: Size) -> F64 {
  require dimension < @grid.sampler.dimensions()

  @grid.place_in(@index, dimension)
}

pub fn CellCursor.exact_place(self) -> List<Fraction> { @grid.exact_place(@index) }

pub fn CellCursor.place(self) -> List<F64> { @grid.place(@index) }
