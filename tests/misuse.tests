// A caller's bug has to panic. If it gave a point, nobody would notice.

import halton { Fraction, Sampler }
import sim
import tasks
import ./helpers/samplers { plain }

type Mistake =
  | negative_index
  | negative_start
  | negative_dimension_count
  | no_random_bits
  | too_many_random_bits
  | more_bits_than_u8
  | more_bits_than_u16
  | more_bits_than_u32
  | negative_dimension
  | missing_dimension
  | missing_cursor_dimension
  | base_of_missing_dimension
  | negative_level
  | huge_level
  | too_many_levels
  | no_parts
  | negative_fraction
  | whole_fraction
  | huge_denominator
  | negative_grid_level
  | too_many_grid_levels
  | parts_of_missing_dimension
  | no_size
  | no_size_in_refused_grid
  | too_many_sizes
  | cell_of_negative_index
  | number_of_negative_index
  | place_of_negative_index
  | place_in_negative_dimension
  | place_in_missing_dimension
  | too_few_part_numbers
  | too_many_part_numbers
  | negative_part
  | part_outside_grid
  | part_outside_uncut_dimension
  | negative_sample_number
  | samples_from_negative_index
  | negative_start_in_cell
  | missing_cell_cursor_dimension
  | missing_cell_cursor_place

// An `excess` of 0 is just within the limit, and 1 is just past it.
fn go_near_limit(mistake: Mistake, excess: Int) {
  sampler = Sampler.new(2, () => u64(0))
  grid = sampler.grid([2])
  match mistake {
    :negative_index => _ = sampler.point(-excess)
    :negative_start => _ = sampler.cursor(-excess)
    :negative_dimension_count => _ = Sampler.new(-excess, () => u64(0))
    :no_random_bits => _ = Sampler.new(0, () => u64(0), random_bits: 1 - excess)
    :too_many_random_bits => _ = Sampler.new(0, () => u64(0), random_bits: 64 + excess)
    :more_bits_than_u8 => _ = Sampler.new(0, () => u8(0), random_bits: 8 + excess)
    :more_bits_than_u16 => _ = Sampler.new(0, () => u16(0), random_bits: 16 + excess)
    :more_bits_than_u32 => _ = Sampler.new(0, () => u32(0), random_bits: 32 + excess)
    :negative_dimension => _ = sampler.coordinate(0, -excess)
    :missing_dimension => _ = sampler.coordinate(0, 1 + excess)
    :missing_cursor_dimension => _ = sampler.cursor().coordinate(1 + excess)
    :base_of_missing_dimension => _ = plain().base(2 + excess)
    :negative_level => _ = sampler.block_size([-excess])
    :huge_level => _ = plain().block_size([(1 << 56) + excess]) catch _ {}
    :too_many_levels => _ = sampler.block_size(List.filled(2 + excess, Size(0)))
    :no_parts => _ = sampler.exact_coordinate(0, 0).part(1 - excess)
    :negative_fraction => _ = Fraction { numerator: -excess, denominator: 3 }
    :whole_fraction => _ = Fraction { numerator: 2 + excess, denominator: 3 }
    :huge_denominator => _ = Fraction { numerator: 0, denominator: (1 << 53) + excess }
    :negative_grid_level => _ = sampler.grid([-excess])
    :too_many_grid_levels => _ = sampler.grid(List.filled(2 + excess, Size(0)))
    :parts_of_missing_dimension => _ = grid.parts(1 + excess)
    :no_size => _ = sampler.grid_for_sizes([1 - excess])
    :no_size_in_refused_grid => _ = sampler.grid_for_sizes([1 << 54, 1 - excess]) catch _ {}
    :too_many_sizes => _ = sampler.grid_for_sizes(List.filled(2 + excess, 1))
    :cell_of_negative_index => _ = grid.cell_of(-excess)
    :number_of_negative_index => _ = grid.number_of(-excess)
    :place_of_negative_index => _ = grid.place(-excess)
    :place_in_negative_dimension => _ = grid.place_in(0, -excess)
    :place_in_missing_dimension => _ = grid.place_in(0, 1 + excess)
    :too_few_part_numbers => _ = sampler.grid([2, 1]).samples([1, 2][..2 - excess])
    :too_many_part_numbers => _ = plain().grid([2, 1]).samples([1, 2, 0][..2 + excess])
    :negative_part => _ = grid.samples([-excess])
    :part_outside_grid => _ = sampler.grid([2, 1]).samples([3 + excess, 0])
    :part_outside_uncut_dimension => _ = sampler.grid([2, 0]).samples([0, excess])
    :negative_sample_number => _ = grid.samples([0]).index(-excess)
    :samples_from_negative_index => _ = grid.samples([0]).first_number_from(-excess)
    :negative_start_in_cell => _ = grid.samples([0]).cursor(-excess)
    :missing_cell_cursor_dimension => _ = grid.samples([0]).cursor().coordinate(1 + excess)
    :missing_cell_cursor_place => _ = grid.samples([0]).cursor().place_in(1 + excess)
  }
}

test "a call at a limit works, and one past it panics" {
  mistake = each(Mistake.all)
  go_near_limit(mistake, 0)
  sim.allow_panics(1)
  expect tasks.isolated(() => go_near_limit(mistake, 1)) fails tasks.StopReport {
    reason: :panic,
    ..,
  }
}
