// A grid on a sampler, such as an image's pixels.

part of halton

// Cuts a sampler's first few dimensions into equal parts. It borrows the sampler, and never
// changes, so any number of tasks can read it.
pub type Grid {
  sampler: read Sampler,
  levels: List<Size>,
  cuts: List<Cut>,
  // For each cut, how many cells the earlier ones make, and its own number of parts.
  moduli: List<Moduli>,
  cell_count: Int,
}
  claim @sampler.is_grid(@levels) and @cell_count == @sampler.cell_count(@levels, @levels.size)
  claim @cuts.size == @levels.size and @sampler.are_cuts(@cuts, @levels)
  claim @moduli.size == @levels.size and @sampler.are_moduli(@moduli, @levels)
  claim @cell_count >= 1

// Sets up the grid that cuts each dimension `d` into `base(d)` to the power `levels[d]` equal
// parts. Dimensions past the end of `levels` aren't cut. It fails just as `block_size` does.
pub fn Sampler.grid(self, levels: [Size]) -> Grid fails GridError {
  from self

  require levels.size <= @dimensions()

  claim if @block_size(levels) returns size {
    succeeds
      and result.cell_count() == size
      and result.levels() == levels
      and identical(result.sampler, self)
  } else {
    fails
  }

  claim every problem: GridError {
    (fails GridError(reported) and reported == problem)
      == (@block_size(levels) fails GridError(reported) and reported == problem)
  }

  claim terminates
  claim never panics

  cell_count = @block_size(levels)
  var cuts = List<Cut>(), moduli = List<Moduli>(), cells_so_far = 1
  for dimension, level in levels {
    invariant cuts.size == dimension and @are_cuts(cuts, levels)
    invariant moduli.size == dimension and @are_moduli(moduli, levels)
    invariant cells_so_far == @cell_count(levels, dimension)

    proof cell_count_grows(self, levels, dimension + 1, levels.size)
    proof parts_are_coprime_to_earlier_cells(self, levels, dimension)
    cut = @axes[dimension].cut(level)
    moduli.push(Moduli.new(cells_so_far, cut.parts))
    cells_so_far *= cut.parts
    cuts.push(cut)
  }

  Grid { sampler: self, levels: copy levels, cuts, moduli, cell_count }
}

// Sets up the coarsest grid that has at least `sizes[d]` parts in each dimension `d`, as for an
// image's width and height. It fails just as `grid` would for those levels.
pub fn Sampler.grid_for_sizes(self, sizes: [Int]) -> Grid fails GridError {
  from self

  require sizes.size <= @dimensions(), sizes.all(size => size >= 1)

  spec levels =
    range_list(0, sizes.size).map(dimension => lowest_level(@base(dimension), sizes[dimension]))
  claim if @grid(levels) returns _ {
    succeeds and result.levels() == levels and identical(result.sampler, self)
  } else {
    fails
  }

  claim every problem: GridError {
    (fails GridError(reported) and reported == problem)
      == (@grid(levels) fails GridError(reported) and reported == problem)
  }

  claim terminates
  claim never panics

  @grid(List.filled_by(sizes.size, dimension => lowest_level(@base(dimension), sizes[dimension])))
}

// Returns the lowest level that has at least `size` parts. That many parts may not fit in an Int,
// so this divides the size and doesn't multiply them.
fn lowest_level(base: Int, size: Int) -> Size {
  require base >= 2, size >= 1

  claim base.power(result) >= size and (result == 0 or base.power(result - 1) < size)
  claim terminates
  claim never panics

  var level: Size = 0, rest = size
  while rest > 1 {
    invariant rest >= 1 and (rest - 1) * base.power(level) < size <= rest * base.power(level)
    invariant level <= 63 and rest <= 1 << (63 - level)
    decreases rest

    rest = rest.ceil_div(base)
    level += 1
  }

  level
}

// Returns the levels that the grid was set up with. A cell has one part number for each.
pub fn Grid.levels(self) -> [Size] { @levels }

// Returns how many parts a dimension has, which is 1 if it was left out.
pub fn Grid.parts(self, dimension: Size) -> Int {
  require dimension < @sampler.dimensions()

  claim result
    == if dimension < @levels.size { @sampler.base(dimension).power(@levels[dimension]) } else { 1 }
  claim never panics

  if dimension < @cuts.size { @cuts[dimension].parts } else { 1 }
}

pub fn Grid.cell_count(self) -> Int { @cell_count }

// Returns the cell that an index's exact point is in, as one part number for each level.
pub fn Grid.cell_of(self, index: Index) -> List<Int> {
  claim result == @sampler.cell_at(@levels, index)
  claim if succeeds { costs_at_most(digits_in(@sampler.axes)) }
  claim terminates
  claim never panics

  var cell = List<Int>()
  for dimension, cut in @cuts {
    invariant costs_at_most(digits_in(@sampler.axes[..dimension]))

    cell.push(@sampler.exact_coordinate(index, dimension).part(cut.parts))
  }

  cell
}

// Returns an index's number among the samples of its cell.
pub fn Grid.number_of(self, index: Index) -> SampleNumber {
  claim never panics

  index / @cell_count
}

// Returns where a point is within its cell in one dimension, without allocating. That's its
// coordinate times the number of parts, less its part number.
pub fn Grid.exact_place_in(self, index: Index, dimension: Size) -> Fraction {
  require dimension < @sampler.dimensions()

  spec parts = @parts(dimension)
  spec whole = @sampler.exact_coordinate(index, dimension)
  claim result.denominator * parts == whole.denominator
  claim result.numerator == whole.numerator - whole.part(parts) * result.denominator
  claim costs_at_most(@sampler.digits(dimension))
  claim terminates
  claim never panics
  claim never allocates

  proof parts_divide_denominator(self, dimension)
  coordinate = @sampler.exact_coordinate(index, dimension)
  width = coordinate.denominator / @parts(dimension)
  Fraction { numerator: coordinate.numerator % width, denominator: width }
}

// Returns the F64 that's nearest to `exact_place_in`. It's at least 0 and less than 1.
pub fn Grid.place_in(self, index: Index, dimension: Size) -> F64 {
  require dimension < @sampler.dimensions()

  claim result == @exact_place_in(index, dimension).to_float()
  claim 0.0 <= result < 1.0
  claim costs_at_most(@sampler.digits(dimension))
  claim terminates
  claim never panics
  claim never allocates

  @exact_place_in(index, dimension).to_float()
}

// Returns a point's place in each of the sampler's dimensions, as exact fractions.
pub fn Grid.exact_place(self, index: Index) -> List<Fraction> {
  claim result.size == @sampler.dimensions()
  claim every dimension, place in result { place == @exact_place_in(index, dimension) }
  claim if succeeds { costs_at_most(digits_in(@sampler.axes)) }
  claim terminates
  claim never panics

  List.filled_by(@sampler.dimensions(), dimension => @exact_place_in(index, dimension))
}

// Returns a point's place in each of the sampler's dimensions, as floats.
pub fn Grid.place(self, index: Index) -> List<F64> {
  claim result.size == @sampler.dimensions()
  claim every dimension, x in result { x == @place_in(index, dimension) }
  claim every x in result { 0.0 <= x < 1.0 }
  claim if succeeds { costs_at_most(digits_in(@sampler.axes)) }
  claim terminates
  claim never panics

  List.filled_by(@sampler.dimensions(), dimension => @place_in(index, dimension))
}

// The claims are written in terms of these definitions, which are never compiled.

spec fn Sampler.are_cuts(self, cuts: [Cut], levels: [Size]) -> Bool {
  cuts.size <= levels.size <= @axes.size
    and every dimension, cut in cuts { @axes[dimension].is_cut(cut, levels[dimension]) }
}

spec fn Sampler.are_moduli(self, moduli: [Moduli], levels: [Size]) -> Bool {
  every dimension, pair in moduli {
    pair.first == @cell_count(levels, dimension) and pair.second == @part_count(levels, dimension)
  }
}
