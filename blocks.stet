// Grids, and the blocks of samples that fill them.

part of halton

// Why a grid has no block of samples that fills it.
pub type GridError = too_fine(Size) | too_many_cells

GridError is Shown {
  fn text(self) -> Text {
    match self {
      :too_fine(dimension) => "the grid cuts dimension {dimension} more finely than its digits do"
      :too_many_cells => "the grid has more cells than an Int can count"
    }
  }
}

// Returns the number of cells in the grid that cuts each dimension `d` into `base(d)` to the power
// `levels[d]` equal parts. A block of that many consecutive exact points has one in each cell.
// Dimensions past the end of `levels` aren't cut.
pub fn Sampler.block_size(self, levels: [Size]) -> Int fails GridError {
  require levels.size <= @dimensions()

  claim succeeds == (@is_grid(levels) and @cell_count(levels, levels.size) <= Int.max_value())
  claim if succeeds { result == @cell_count(levels, levels.size) }
  claim if fails :too_fine(dimension) {
    dimension < levels.size
      and levels[dimension] > @digits(dimension)
      and @is_grid(levels[..dimension])
      and @cell_count(levels, dimension) <= Int.max_value()
  }

  claim if fails :too_many_cells {
    any count in 1..=levels.size {
      @is_grid(levels[..count]) and @cell_count(levels, count) > Int.max_value()
    }
  }

  claim never panics

  var cells = 1
  for dimension, level in levels {
    invariant cells == @cell_count(levels, dimension) and @is_grid(levels[..dimension])

    if level > @digits(dimension) { fail :too_fine(dimension) }
    proof cell_count_grows(self, levels, dimension + 1, levels.size)
    cells = cells.checked_mul(@base(dimension).pow(level)) else fail :too_many_cells
  }

  cells
}

// Each cell of a grid gets exactly one of the points in a block, whatever the scrambling. The block
// can start at any index, so this covers the aligned ones.
pub proof fn block_has_one_point_in_each_cell(
  sampler: Sampler,
  levels: [Size],
  start: Index,
  cell: [Int],
) {
  require sampler.is_grid(levels), sampler.is_cell(levels, cell)

  spec end = start + sampler.cell_count(levels, levels.size)
  claim any index in start..end { sampler.cell_at(levels, index) == cell }
  claim every b in start..end {
    every a in start..b { sampler.cell_at(levels, a) != sampler.cell_at(levels, b) }
  }

  block_reaches_cell(sampler, levels, start, cell)
  prove every b in start..end {
    every a in start..b { sampler.cell_at(levels, a) != sampler.cell_at(levels, b) }
  } by {
    near_points_are_apart(sampler, levels, a, b)
  }
}

// The cells in that claim are the ones that a caller finds with `exact_coordinate` and `part`.
pub proof fn cell_is_what_callers_see(
  sampler: Sampler,
  levels: [Size],
  index: Index,
  dimension: Size,
  parts: Int,
) {
  require sampler.is_grid(levels), dimension < levels.size
  require parts == sampler.base(dimension).power(levels[dimension])

  claim sampler.cell_at(levels, index)[dimension]
    == sampler.exact_coordinate(index, dimension).part(parts)
}

// Whether a grid is within the sampler's dimensions and precision.
pub spec fn Sampler.is_grid(self, levels: [Size]) -> Bool {
  levels.size <= @axes.size
    and every dimension, level in levels { level <= @axes[dimension].digits() }
}

// How many parts a grid cuts one dimension into.
pub spec fn Sampler.part_count(self, levels: [Size], dimension: Int) -> Int {
  claim result >= 1

  if 0 <= dimension < min(levels.size, @axes.size) {
    @axes[dimension].base.power(levels[dimension])
  } else {
    1
  }
}

// How many cells a grid's first few dimensions make.
pub spec fn Sampler.cell_count(self, levels: [Size], dimensions: Int) -> Int {
  decreases dimensions

  claim result >= 1

  if dimensions <= 0 { return 1 }
  @cell_count(levels, dimensions - 1) * @part_count(levels, dimensions - 1)
}

// A cell names one part of each dimension that's cut.
pub spec fn Sampler.is_cell(self, levels: [Size], cell: [Int]) -> Bool {
  cell.size == levels.size
    and every dimension, part in cell { 0 <= part < @part_count(levels, dimension) }
}

pub spec fn Sampler.cell_at(self, levels: [Size], index: Int) -> [Int] {
  require levels.size <= @axes.size

  range_list(0, levels.size).map(dimension => @axes[dimension].part(index, levels[dimension]))
}
