// Checks that a run of consecutive points spreads as evenly as if its digits had been truly
// shuffled. It draws axes by themselves, so it reaches bases that no sampler has the memory for.
// The bases have 10 to 53 bits, and the runs have up to 500,000 points, from any index.

import cores
import random
import ../axis { Axis }
import ../tests/helpers/tenths { chi_square }

const runs_per_size = 30

// Draws an axis whose base is over 2^(bits - 1) and at most 2^bits. Half of the bases are at the
// ends of that range.
fn any_axis(bits: Int, edit rng: random.Rng) -> Axis {
  half = 1 << (bits - 1)
  base = match rng.below(4) {
    0 => half + 1
    1 => 2 * half - rng.below(2)
    else => half + 1 + rng.below(half)
  }

  Axis.draw(base, () => rng.next())
}

fn any_start(count: Int, edit rng: random.Rng) -> Int {
  rng.below(Int.max_value() - count) >> rng.below(63)
}

// Returns the chi-square of a run's tenths, which is scaled to average 9 for true shuffles. They
// never repeat a digit, so they're more even than random samples.
fn unevenness(axis: Axis, start: Int, count: Int) -> F64 {
  var tenths = List.filled(10, 0)
  for index in start..start + count { tenths[axis.coordinate(index).part(10)] += 1 }

  chi_square(tenths) / (1.0 - F64(count) / F64(axis.base))
}

fn check_tenths(sizes: [Int]) {
  scores = cores
    .map(sizes, bits => {
      var rng = random.new(u64(bits))
      List.filled_by(runs_per_size, _ => {
        axis = any_axis(bits, edit rng)
        count = 100 + rng.below(min(axis.base * 3 / 4, 200_000) >> (4 * rng.below(2)))
        unevenness(axis, any_start(count, edit rng), count)
      })
    })
    .flat_map(runs => runs)

  (mean, worst) = (scores.sum() / F64(scores.size), scores.max() else panic("there's no run"))
  Console.print("the unevenness averages {mean.to_fixed(2)}, and reaches {worst.to_fixed(2)}")

  // True shuffles would break either limit about once in a million tries of this script.
  if worst > 61.0 { panic("a run is clumped") }
  if (mean - 9.0).abs() > 5.0 * (18.0 / F64(scores.size)).sqrt() {
    panic("the runs don't spread as true shuffles do")
  }
}

fn count_equal_pairs(take values: List<Int>) -> Int {
  values.sort()
  var pairs = 0, equal_before = 0
  for at in 1..values.size {
    equal_before = if values[at] == values[at - 1] { equal_before + 1 } else { 0 }
    pairs += equal_before
  }

  pairs
}

// Counts the pairs in a run whose leading digits are as far apart as their indexes, either way
// around the base.
fn pairs_in_step(axis: Axis, start: Int, count: Int) -> Int {
  leads = List.filled_by(count, at => axis.coordinate(start + at).part(axis.base))
  [1, -1].sum(way => {
    count_equal_pairs(List.filled_by(count, at => (leads[at] - way * at).floor_mod(axis.base)))
  })
}

// Points that move in step clump together. A run has so many pairs that this finds a flaw which
// its tenths would show only after billions of points.
fn check_pairs(sizes: [Int]) {
  excesses = cores.map(sizes, bits => {
    var rng = random.new(~u64(bits))
    axis = any_axis(bits, edit rng)
    count = min(axis.base / 2, 500_000)
    by_chance = F64(count * (count - 1)) / F64(axis.base - 1)
    found = pairs_in_step(axis, any_start(count, edit rng), count)
    (F64(found) - by_chance) / (by_chance.sqrt() + 1.0)
  })

  failures = excesses.count(excess => excess > 6.0)
  Console.print("{failures} of {sizes.size} runs have more pairs in step than chance gives")
  if failures > 0 { panic("some digits move together") }
}

fn main() {
  sizes = List.filled_by(44, at => 10 + at)
  check_tenths(sizes)
  check_pairs(sizes)
}
