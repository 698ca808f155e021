// Why a block fills its grid. Two points in one cell are a multiple of each dimension's number of
// parts apart. Those numbers are powers of different primes, so the distance is a multiple of their
// product, and no block is that long. With as many points as cells, each cell then has one.

part of halton

proof fn cell_count_grows(sampler: Sampler, levels: [Size], fewer: Int, more: Int) {
  require 0 <= fewer <= more
  decreases more

  claim sampler.cell_count(levels, fewer) <= sampler.cell_count(levels, more)

  if fewer < more { cell_count_grows(sampler, levels, fewer, more - 1) }
}

proof fn later_base_misses_cell_count(sampler: Sampler, levels: [Size], count: Int, later: Int) {
  require sampler.is_grid(levels), 0 <= count <= later < levels.size
  decreases count

  claim sampler.cell_count(levels, count) % sampler.axes[later].base != 0

  if count > 0 {
    prime = sampler.axes[later].base
    last = count - 1
    later_base_misses_cell_count(sampler, levels, last, later)
    primes.prime_misses_power(prime, sampler.axes[last].base, levels[last])
    primes.prime_misses_product(
      prime,
      sampler.cell_count(levels, last),
      sampler.part_count(levels, last),
    )
  }
}

proof fn cell_count_divides_distance(sampler: Sampler, levels: [Size], a: Int, b: Int, count: Int) {
  require sampler.is_grid(levels), 0 <= count <= levels.size, 0 <= a <= b
  require sampler.cell_at(levels, a) == sampler.cell_at(levels, b)
  decreases count

  claim (b - a) % sampler.cell_count(levels, count) == 0

  if count > 0 {
    last = count - 1
    cells = sampler.cell_count(levels, last)
    times = (b - a) / cells
    cell_count_divides_distance(sampler, levels, a, b, last)
    prove sampler.cell_at(levels, a)[last] == sampler.cell_at(levels, b)[last]
    parts_repeat_slowly(sampler.axes[last], a, b, levels[last])
    later_base_misses_cell_count(sampler, levels, last, last)
    primes.power_divides_other_factor(sampler.axes[last].base, levels[last], cells, times)
  }
}

proof fn near_points_are_apart(sampler: Sampler, levels: [Size], a: Int, b: Int) {
  require sampler.is_grid(levels), 0 <= a < b < a + sampler.cell_count(levels, levels.size)

  claim sampler.cell_at(levels, a) != sampler.cell_at(levels, b)

  if sampler.cell_at(levels, a) == sampler.cell_at(levels, b) {
    cell_count_divides_distance(sampler, levels, a, b, levels.size)
  }
}

proof fn point_is_in_a_cell(sampler: Sampler, levels: [Size], index: Int) {
  require sampler.is_grid(levels)

  claim sampler.is_cell(levels, sampler.cell_at(levels, index))

  prove every dimension in 0..levels.size {
    0 <= sampler.cell_at(levels, index)[dimension] < sampler.part_count(levels, dimension)
  } by {
    part_is_on_axis(sampler.axes[dimension], index, levels[dimension])
  }
}

// A cell's position in a list of all the cells of a grid's first `count` dimensions. This lets them
// be counted.
spec fn Sampler.cell_rank(self, levels: [Size], cell: [Int], count: Int) -> Int {
  decreases count

  if not (1 <= count <= cell.size) { return 0 }
  @cell_rank(levels, cell, count - 1) * @part_count(levels, count - 1) + cell[count - 1]
}

proof fn cell_rank_fits(sampler: Sampler, levels: [Size], cell: [Int], count: Int) {
  require sampler.is_cell(levels, cell), 0 <= count <= levels.size
  decreases count

  claim 0 <= sampler.cell_rank(levels, cell, count) < sampler.cell_count(levels, count)

  if count > 0 {
    last = count - 1
    cell_rank_fits(sampler, levels, cell, last)
  }
}

proof fn rank_fixes_cell(sampler: Sampler, levels: [Size], a: [Int], b: [Int], count: Int) {
  require sampler.is_cell(levels, a), sampler.is_cell(levels, b), 0 <= count <= levels.size
  decreases count

  claim if sampler.cell_rank(levels, a, count) == sampler.cell_rank(levels, b, count) {
    a[..count] == b[..count]
  }

  if count > 0 {
    last = count - 1
    rank_fixes_cell(sampler, levels, a, b, last)
  }
}

// The rank of the cell that an index's point is in.
spec fn Sampler.cell_rank_at(self, levels: [Size], index: Int) -> Int {
  opaque

  if @is_grid(levels) { @cell_rank(levels, @cell_at(levels, index), levels.size) } else { 0 }
}

proof fn point_has_a_cell_rank(sampler: Sampler, levels: [Size], index: Int, cell: [Int]) {
  require sampler.is_grid(levels), sampler.is_cell(levels, cell)

  claim 0 <= sampler.cell_rank_at(levels, index) < sampler.cell_count(levels, levels.size)
  claim if sampler.cell_rank_at(levels, index) == sampler.cell_rank(levels, cell, levels.size) {
    sampler.cell_at(levels, index) == cell
  }

  point_is_in_a_cell(sampler, levels, index)
  cell_rank_fits(sampler, levels, sampler.cell_at(levels, index), levels.size)
  rank_fixes_cell(sampler, levels, sampler.cell_at(levels, index), cell, levels.size)
}

proof fn near_cell_ranks_differ(sampler: Sampler, levels: [Size], a: Int, b: Int) {
  require sampler.is_grid(levels), 0 <= a < b < a + sampler.cell_count(levels, levels.size)

  claim sampler.cell_rank_at(levels, a) != sampler.cell_rank_at(levels, b)

  near_points_are_apart(sampler, levels, a, b)
  point_is_in_a_cell(sampler, levels, b)
  point_has_a_cell_rank(sampler, levels, a, sampler.cell_at(levels, b))
}

proof fn block_reaches_cell(sampler: Sampler, levels: [Size], start: Int, cell: [Int]) {
  require sampler.is_grid(levels), sampler.is_cell(levels, cell), start >= 0

  spec size = sampler.cell_count(levels, levels.size)
  claim any index in start..start + size { sampler.cell_at(levels, index) == cell }

  block = range_list(start, start + size)
  wanted = sampler.cell_rank(levels, cell, levels.size)
  prove every j in 0..size {
    every i in 0..j {
      sampler.cell_rank_at(levels, block[i]) != sampler.cell_rank_at(levels, block[j])
    }
  } by {
    near_cell_ranks_differ(sampler, levels, block[i], block[j])
  }

  pigeonhole_in_range(block, index => sampler.cell_rank_at(levels, index), 0, size)
  cell_rank_fits(sampler, levels, cell, levels.size)

  // The block has as many different ranks as there are cells, so it has this cell's.
  prove any index in block { sampler.cell_rank_at(levels, index) == wanted }
  if block.first_where(index => sampler.cell_rank_at(levels, index) == wanted) is some(found) {
    point_has_a_cell_rank(sampler, levels, found, cell)
  }
}
