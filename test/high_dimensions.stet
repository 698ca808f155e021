// Checks that the points of high dimensions clump no more than random samples do, for a few seeds.
// It tries runs of up to a million points, in samplers of up to a million dimensions.

import cores
import halton { Sampler }
import ../tests/helpers/samplers { seeded }
import ../tests/helpers/tenths { chi_square }

// Random samples' tenths have a chi-square over this once in a million runs.
const clumped_over = 44.81

// How a run of consecutive points falls in one dimension.
data Tally { tenths: List<Int>, mean: F64 }

fn Tally.new(sampler: Sampler, dimension: Size, start: Int, count: Size) -> Tally {
  var tenths = List.filled(10, 0), sum = 0.0
  for index in start..start + count {
    coordinate = sampler.exact_coordinate(index, dimension)
    tenths[coordinate.part(10)] += 1
    sum += coordinate.to_float()
  }

  Tally { tenths, mean: sum / F64(count) }
}

// For random samples, the root mean square of this is 1.
fn Tally.error(self) -> F64 { (@mean - 0.5) * F64(12 * @tenths.sum()).sqrt() }

// Tallies each dimension from `first` to the sampler's last.
fn tallies_from(sampler: Sampler, first: Size, start: Int, count: Size) -> List<Tally> {
  dimensions = List.filled_by(sampler.dimensions() - first, at => first + at)
  cores.map(dimensions, dimension => Tally.new(sampler, dimension, start, count))
}

fn check_none_is_clumped(tallies: [Tally]) {
  clumped = tallies.count(tally => chi_square(tally.tenths) > clumped_over)
  if clumped > 0 { panic("{clumped} of {tallies.size} dimensions are clumped") }
}

fn check_error(tallies: [Tally], limit: F64) {
  error = (tallies.sum(tally => tally.error().powi(2)) / F64(tallies.size)).sqrt()
  Console.print("the root-mean-square error is {error.to_fixed(2)}, and the limit is {limit}")
  if error > limit { panic("that's too much error") }
}

fn check_near_ten_thousand() {
  sampler = seeded(10_000, seed: 2027)
  tenths = Tally.new(sampler, 9112, 0, 30_000).tenths
  if not tenths.all(count => 2750 <= count <= 3250) { panic("the tenths got {tenths}") }
  check_none_is_clumped(tallies_from(sampler, 9000, 0, 30_000))
}

fn check_near_two_hundred_thousand() {
  sampler = seeded(200_000, seed: 2027)
  mean = Tally.new(sampler, 199_203, 0, 1_000_000).mean
  if not (0.4985 <= mean <= 0.5015) { panic("the coordinates average {mean}") }

  tallies = tallies_from(sampler, 199_000, 0, 100_000)
  check_none_is_clumped(tallies)
  check_error(tallies, 1.1)
}

fn check_far_indexes() {
  check_none_is_clumped(tallies_from(seeded(200_000, seed: 1), 199_900, 1_000_000_000_000, 100_000))
}

fn check_near_a_million() {
  tallies = tallies_from(seeded(1_000_000, seed: 78), 999_900, 5_000_000, 1_000_000)
  check_none_is_clumped(tallies)
  check_error(tallies, 1.3)
}

fn main() {
  check_near_ten_thousand()
  check_near_two_hundred_thousand()
  check_far_indexes()
  check_near_a_million()
}
