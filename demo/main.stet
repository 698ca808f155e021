// A program that uses the package. It plans a few baking trials, and then estimates a volume, as a
// renderer estimates the light that reaches a pixel.

import halton { Sampler }
import math
import random

const sample_count = 4000
const estimate_count = 20

// Each of 2 temperatures meets each of 3 baking times exactly once in 6 trials.
fn plan_trials(sampler: Sampler) {
  temperatures = [180, 220]
  times = [20, 30, 40]
  for index in 0..sampler.block_size([1, 1]) {
    point = sampler.exact_point(index)
    temperature = temperatures[point[0].part(temperatures.size)]
    minutes = times[point[1].part(times.size)]
    salt = 5.0 + 10.0 * point[2].to_float()
    Console.print("trial {index}: {temperature} C, {minutes} min, {salt.to_fixed(1)} g of salt")
  }
}

// Estimates a unit ball's volume from the share of the points that are inside it, and returns how
// far off that is.
fn volume_error(points: [List<F64>]) -> F64 {
  inside = points.count(point => math.dot(point, point) < 1.0)
  (8.0 * F64(inside) / F64(points.size) - 4.0 * math.pi / 3.0).abs()
}

fn halton_points(edit rng: random.Rng) -> List<List<F64>> {
  sampler = Sampler.new(3, () => rng.next())
  var cursor = sampler.cursor(), points = List<List<F64>>()
  for _ in 0..sample_count {
    points.push(cursor.point())
    cursor.advance()
  }

  points
}

fn random_points(edit rng: random.Rng) -> List<List<F64>> {
  List.filled_by(sample_count, _ => List.filled_by(3, _ => rng.float()))
}

// One estimate can be lucky, so this averages the errors of several.
fn compare_estimates(edit rng: random.Rng) {
  var halton_error = 0.0, random_error = 0.0
  for _ in 0..estimate_count {
    halton_error += volume_error(halton_points(edit rng)) / F64(estimate_count)
    random_error += volume_error(random_points(edit rng)) / F64(estimate_count)
  }

  Console.print("mean error in a ball's volume, from {sample_count} points:")
  Console.print("  Halton {halton_error.to_fixed(3)}")
  Console.print("  random {random_error.to_fixed(3)}")
}

fn main() {
  var rng = random.new(2027)
  plan_trials(Sampler.new(3, () => rng.next()))
  compare_estimates(edit rng)
}
