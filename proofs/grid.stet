// Why a grid's numbers of parts have no common factor, and why each divides its axis's denominator.

part of halton

proof fn parts_are_coprime_to_earlier_cells(sampler: Sampler, levels: [Size], dimension: Int) {
  require sampler.is_grid(levels), 0 <= dimension < levels.size

  spec cells = sampler.cell_count(levels, dimension)
  spec parts = sampler.part_count(levels, dimension)
  claim are_coprime(cells, parts)

  later_base_misses_cell_count(sampler, levels, dimension, dimension)
  prove every divisor: Int {
    if divisor >= 2 and parts % divisor == 0 { cells % divisor != 0 }
  } by {
    prime_divides_divisor_of_power(sampler.axes[dimension].base, levels[dimension], divisor, cells)
  }
}

proof fn prime_divides_divisor_of_power(prime: Int, exponent: Int, divisor: Int, other: Int) {
  require primes.is_prime(prime), exponent >= 0, divisor >= 2, prime.power(exponent) % divisor == 0
  require other >= 0, other % prime != 0

  claim other % divisor != 0

  if divisor % prime != 0 {
    primes.power_divides_other_factor(prime, exponent, divisor, prime.power(exponent) / divisor)
  } else if other % divisor == 0 {
    division_is_unique(other, prime, other / divisor * (divisor / prime), 0)
  }
}

proof fn parts_divide_denominator(grid: Grid, dimension: Size) {
  require dimension < grid.sampler.dimensions()

  claim grid.sampler.axes[dimension].denominator % grid.parts(dimension) == 0

  if dimension < grid.levels.size {
    axis = grid.sampler.axes[dimension]
    power_of_sum(axis.base, grid.levels[dimension], axis.digits() - grid.levels[dimension])
  }
}
