// The cost claims and test/work.stet count work, and don't say how long it takes. This times each
// way to get a point, and checks that a coordinate takes about as long wherever it is.

import halton { Sampler }
import unix { Process }
import ../tests/helpers/samplers { seeded }

// The times that are compared differ by up to 5 times, since a large sampler doesn't fit in the
// cache. A cost that grew with the index, the base or the number of dimensions would make that 30
// or more.
const allowed_ratio = 15
const coordinates_per_try = 64_000
const try_count = 9

type Way = coordinate | exact_point | point | new_cursor | advance | read_cursor

// Returns CPU time in nanoseconds, which leaves out the time that other programs get.
fn time_once(sampler: Sampler, way: Way, start: Int) -> Int {
  last = sampler.dimensions() - 1
  var cursor = sampler.cursor(start), sum = 0.0
  began = Process.read_clock(:thread)
  for index in start..start + coordinates_per_try / sampler.dimensions() {
    match way {
      :coordinate => for dimension in 0..=last { sum += sampler.coordinate(index, dimension) }
      :exact_point => sum += sampler.exact_point(index)[last].to_float()
      :point => sum += sampler.point(index)[last]
      :new_cursor => sum += sampler.cursor(index).coordinate(last)
      :advance => cursor.advance()
      :read_cursor => sum += cursor.point()[last] + cursor.exact_point()[last].to_float()
    }
  }

  elapsed = Process.read_clock(:thread) - began

  // Using the results keeps the work from being optimized away.
  if (sum + cursor.coordinate(last)).is_nan() { panic("a coordinate isn't a number") }
  elapsed
}

// Other work on the machine can only slow a try down, so this compares the quickest of each. They
// take turns, so that a busy spell falls on both.
fn compare(change: Str, small: Sampler, near: Int, large: Sampler, far: Int) {
  for way in Way.all {
    var before = Int.max_value(), after = Int.max_value()
    for _ in 0..try_count {
      before = min(before, time_once(small, way, near))
      after = min(after, time_once(large, way, far))
    }

    Console.print("{way}, with {change}: {before} ns became {after} ns")
    if after > before * allowed_ratio { panic("that's too much slower") }
  }
}

fn main() {
  few = seeded(4, seed: 1)
  (near, far) = (1_000_000, Int.max_value() - 2 * coordinates_per_try)
  compare("a far index", few, near, few, far)
  compare("larger tables", few, far, seeded(1000, seed: 1), far)
  compare("more keyed dimensions", seeded(2000, seed: 1), far, seeded(64_000, seed: 1), far)
}
