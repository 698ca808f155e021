// Why a grid can find a cell's samples, and why a run of them fills the cell.

part of halton

// The first index from `start` up to `end` whose point is in a cell, or else `end`.
spec fn Sampler.first_in_cell(self, levels: [Size], cell: [Int], start: Int, end: Int) -> Int {
  require @is_grid(levels), start <= end
  decreases end - start

  claim start <= result <= end and (result == end or @cell_at(levels, result) == cell)
  claim every index in start..result { @cell_at(levels, index) != cell }

  if start == end or @cell_at(levels, start) == cell { return start }
  @first_in_cell(levels, cell, start + 1, end)
}

// The index whose point is in a cell, in the block that begins at `start`.
spec fn Sampler.sample_in_block(self, levels: [Size], cell: [Int], start: Int) -> Int {
  opaque

  require @is_grid(levels)

  @first_in_cell(levels, cell, start, start + @cell_count(levels, levels.size))
}

proof fn block_has_a_sample(sampler: Sampler, levels: [Size], cell: [Int], start: Int) {
  require sampler.is_grid(levels), sampler.is_cell(levels, cell), start >= 0

  spec found = sampler.sample_in_block(levels, cell, start)
  claim start <= found < start + sampler.cell_count(levels, levels.size)
  claim sampler.cell_at(levels, found) == cell

  block_reaches_cell(sampler, levels, start, cell)
}

// Two points are in the same cell just if they're at the same position in their aligned blocks.
proof fn cells_repeat_with_blocks(sampler: Sampler, levels: [Size], first: Int, index: Int) {
  spec size = sampler.cell_count(levels, levels.size)

  require sampler.is_grid(levels), 0 <= first < size, index >= 0

  claim (sampler.cell_at(levels, index) == sampler.cell_at(levels, first))
    == (index % size == first)

  cell = sampler.cell_at(levels, first)
  start = index / size * size
  found = sampler.sample_in_block(levels, cell, start)
  point_is_in_a_cell(sampler, levels, first)
  block_has_a_sample(sampler, levels, cell, start)
  same_cell_has_same_position(sampler, levels, first, found)
  if sampler.cell_at(levels, index) == cell {
    same_cell_has_same_position(sampler, levels, first, index)
  }
}

proof fn same_cell_has_same_position(sampler: Sampler, levels: [Size], first: Int, index: Int) {
  spec size = sampler.cell_count(levels, levels.size)

  require sampler.is_grid(levels), 0 <= first < size, index >= 0
  require sampler.cell_at(levels, index) == sampler.cell_at(levels, first)

  claim index % size == first

  if index < first {
    near_points_are_apart(sampler, levels, index, first)
  } else {
    cell_count_divides_distance(sampler, levels, first, index, levels.size)
  }
}

proof fn cut_fits_its_moduli(grid: Grid, dimension: Int, index: Int) {
  require 0 <= dimension < grid.levels.size

  spec axis = grid.sampler.axes[dimension]
  spec cut = grid.cuts[dimension]
  spec pair = grid.moduli[dimension]
  claim axis.is_cut(cut, cut.level()) and cut.level() <= axis.digits()
  claim grid.sampler.cell_at(grid.levels, index)[dimension] == axis.part(index, cut.level())
  claim pair.first == grid.sampler.cell_count(grid.levels, dimension) and pair.second == cut.parts
  claim pair.first * pair.second == grid.sampler.cell_count(grid.levels, dimension + 1)
}

proof fn finer_count_is_a_multiple(sampler: Sampler, levels: [Size], finer: [Size], count: Int) {
  require sampler.is_grid(finer), is_finer(finer, levels), 0 <= count <= finer.size
  decreases count

  claim sampler.cell_count(finer, count) % sampler.cell_count(levels, min(count, levels.size)) == 0

  if count > 0 {
    last = count - 1
    level = if last < levels.size { levels[last] } else { 0 }
    base = sampler.axes[last].base
    finer_count_is_a_multiple(sampler, levels, finer, last)
    power_of_sum(base, level, finer[last] - level)
  }
}

proof fn near_samples_are_apart(samples: CellSamples, finer: [Size], count: Int, a: Int, b: Int) {
  spec sampler = samples.grid.sampler

  require sampler.is_grid(finer), 0 <= a < b < a + count
  require count * samples.grid.cell_count == sampler.cell_count(finer, finer.size)

  claim sampler.cell_at(finer, samples.sample(a)) != sampler.cell_at(finer, samples.sample(b))

  near_points_are_apart(sampler, finer, samples.sample(a), samples.sample(b))
}

// The run spans a block of the finer grid. That has a point in the smaller cell, which is therefore
// one of the larger cell's samples.
proof fn run_reaches_smaller_cell(
  samples: CellSamples,
  finer: [Size],
  start: Int,
  count: Int,
  smaller: [Int],
) {
  spec sampler = samples.grid.sampler
  spec levels = samples.grid.levels

  require sampler.is_grid(finer), is_finer(finer, levels), sampler.is_cell(finer, smaller)
  require sampler.is_within(finer, smaller, levels, sampler.cell_at(levels, samples.first_index))
  require start >= 0, count * samples.grid.cell_count == sampler.cell_count(finer, finer.size)

  claim any number in start..start + count {
    sampler.cell_at(finer, samples.sample(number)) == smaller
  }

  size = samples.grid.cell_count
  found = sampler.sample_in_block(finer, smaller, start * size)
  block_has_a_sample(sampler, finer, smaller, start * size)
  point_is_in_larger_cell(
    sampler,
    finer,
    levels,
    sampler.cell_at(levels, samples.first_index),
    found,
  )
  same_cell_has_same_position(sampler, levels, samples.first_index, found)
  prove start <= found / size < start + count and samples.sample(found / size) == found
}

proof fn point_is_in_larger_cell(
  sampler: Sampler,
  finer: [Size],
  levels: [Size],
  cell: [Int],
  index: Int,
) {
  require sampler.is_grid(finer), is_finer(finer, levels)
  require sampler.is_within(finer, sampler.cell_at(finer, index), levels, cell)

  claim sampler.cell_at(levels, index) == cell

  prove every dimension in 0..levels.size {
    sampler.cell_at(levels, index)[dimension] == cell[dimension]
  } by {
    parts_nest(sampler.axes[dimension], index, levels[dimension], finer[dimension])
  }
}
