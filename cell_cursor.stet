// Stepping through the samples of one cell.

part of halton

// Steps through a cell's samples in order. It borrows the grid, and is no quicker than asking for
// each sample by its number.
pub type CellCursor {
  grid: read Grid,
  pub readonly number: SampleNumber,
  pub readonly index: Index,
}
  claim @number <= @index

// Returns a cursor that's at the sample with this number.
pub fn CellSamples.cursor(self, number: SampleNumber = 0) -> CellCursor fails NoSuchSample {
  claim succeeds == (number <= @last_number())
  claim if succeeds { result.is_in(self) and result.number == number }
  claim costs_at_most(0)
  claim terminates
  claim never panics
  claim never allocates

  CellCursor { grid: @grid, number, index: @index(number) }
}

// Moves to the cell's next sample, without allocating. At the last one, it fails and stays there.
pub fn CellCursor.advance(edit self) fails NoSuchSample {
  claim every samples: CellSamples {
    if (old self).is_in(samples) {
      @is_in(samples) and fails == (old @number == samples.last_number())
    }
  }

  claim if succeeds { @number == old @number + 1 } else { identical(self, old self) }
  claim costs_at_most(0)
  claim terminates
  claim never panics
  claim never allocates

  @index = @index.checked_add(@grid.cell_count) else fail NoSuchSample {}
  @number += 1
}

// These give what the sampler's and the grid's calls of the same names do for the current index.

pub fn CellCursor.exact_coordinate(self, dimension: Size) -> Fraction {
  require dimension < @grid.sampler.dimensions()

  claim result == @grid.sampler.exact_coordinate(@index, dimension)
  claim never panics

  @grid.sampler.exact_coordinate(@index, dimension)
}

pub fn CellCursor.coordinate(self, dimension: Size) -> F64 {
  require dimension < @grid.sampler.dimensions()

  claim result == @grid.sampler.coordinate(@index, dimension)
  claim never panics

  @grid.sampler.coordinate(@index, dimension)
}

pub fn CellCursor.exact_point(self) -> List<Fraction> {
  claim result == @grid.sampler.exact_point(@index)
  claim never panics

  @grid.sampler.exact_point(@index)
}

pub fn CellCursor.point(self) -> List<F64> {
  claim result == @grid.sampler.point(@index)
  claim never panics

  @grid.sampler.point(@index)
}

pub fn CellCursor.exact_place_in(self, dimension: Size) -> Fraction {
  require dimension < @grid.sampler.dimensions()

  claim result == @grid.exact_place_in(@index, dimension)
  claim never panics

  @grid.exact_place_in(@index, dimension)
}

pub fn CellCursor.place_in(self, dimension: Size) -> F64 {
  require dimension < @grid.sampler.dimensions()

  claim result == @grid.place_in(@index, dimension)
  claim never panics

  @grid.place_in(@index, dimension)
}

pub fn CellCursor.exact_place(self) -> List<Fraction> {
  claim result == @grid.exact_place(@index)
  claim never panics

  @grid.exact_place(@index)
}

pub fn CellCursor.place(self) -> List<F64> {
  claim result == @grid.place(@index)
  claim never panics

  @grid.place(@index)
}

// Whether a cursor's index is the one that these samples have for its number.
pub spec fn CellCursor.is_in(self, samples: CellSamples) -> Bool {
  identical(@grid, samples.grid) and @index == samples.sample(@number)
}
