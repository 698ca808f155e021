// Stepping through the whole sequence.

part of halton

// Steps through a sampler's points in order, which is quicker than asking for each by its index. It
// borrows the sampler. To carry on in a later run, keep `index` and the random numbers' seed.
pub type Cursor { sampler: read Sampler, pub readonly index: Index, progress: List<Progress> }
  claim @progress.size == @sampler.axes.size
  claim every dimension, axis in @sampler.axes { axis.is_progress_at(@progress[dimension], @index) }

// There's no point after the one at `Int.max_value()`.
pub data EndOfSequence {}

EndOfSequence is Shown {
  fn text(self) -> Text { "the cursor is at the last index" }
}

// Returns a cursor that's at the point with this index.
pub fn Sampler.cursor(self, index: Index = 0) -> Cursor {
  claim result.index == index and identical(result.sampler, self)
  claim if succeeds { costs_at_most(digits_in(@axes)) }
  claim terminates
  claim never panics

  Cursor { sampler: self, index, progress: @axes.map(axis => axis.progress_at(index)) }
}

// Moves to the next point, without allocating.
pub fn Cursor.advance(edit self) fails EndOfSequence {
  claim fails == (old @index == Int.max_value())
  claim @index == old @index + if succeeds { 1 } else { 0 }
  claim identical(@sampler, old @sampler)

  // This is why stepping is quicker. A dimension that doesn't carry takes no division or lookup.
  claim if succeeds { costs_at_most(carrying_digits(@sampler.axes, @index)) }
  claim terminates
  claim never panics
  claim never allocates

  if @index == Int.max_value() { fail EndOfSequence {} }
  @index += 1
  for dimension, axis in @sampler.axes {
    invariant costs_at_most(carrying_digits(@sampler.axes[..dimension], @index))

    @progress[dimension] = axis.step(@progress[dimension], @index)
  }
}

// Returns one coordinate of the current point, without allocating.
pub fn Cursor.exact_coordinate(self, dimension: Size) -> Fraction {
  require dimension < @sampler.dimensions()

  claim result == @sampler.exact_coordinate(@index, dimension)
  claim costs_at_most(1)
  claim terminates
  claim never panics
  claim never allocates

  @sampler.axes[dimension].finish(@progress[dimension])
}

// Returns the F64 that's nearest to `exact_coordinate`.
pub fn Cursor.coordinate(self, dimension: Size) -> F64 {
  require dimension < @sampler.dimensions()

  claim result == @sampler.coordinate(@index, dimension)
  claim costs_at_most(1)
  claim terminates
  claim never panics
  claim never allocates

  @exact_coordinate(dimension).to_float()
}

// Returns all of the current point's coordinates, as exact fractions.
pub fn Cursor.exact_point(self) -> List<Fraction> {
  claim result == @sampler.exact_point(@index)
  claim if succeeds { costs_at_most(@sampler.dimensions()) }
  claim terminates
  claim never panics

  List.filled_by(@sampler.dimensions(), dimension => @exact_coordinate(dimension))
}

// Returns all of the current point's coordinates, as floats.
pub fn Cursor.point(self) -> List<F64> {
  claim result == @sampler.point(@index)
  claim if succeeds { costs_at_most(@sampler.dimensions()) }
  claim terminates
  claim never panics

  List.filled_by(@sampler.dimensions(), dimension => @coordinate(dimension))
}
