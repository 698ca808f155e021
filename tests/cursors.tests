// Checks, as a user of the package would, that stepping through the sequence is the same as asking.

import halton { EndOfSequence, Fraction, Index, Sampler }
import tasks
import ./helpers/samplers { seeded }

fn expect_steps_to_match(sampler: Sampler, start: Index, steps: Size) {
  var cursor = sampler.cursor(start)
  for step in 0..=steps {
    if step > 0 { cursor.advance() }
    expect cursor.index == start + step
    expect cursor.exact_point() == sampler.exact_point(start + step)
    expect cursor.point() == sampler.point(start + step)
  }
}

test "stepping gives the same points as asking directly" (start: Index, seed: u64) {
  expect_steps_to_match(seeded(4, seed), start, min(30, Int.max_value() - start))
}

test "stepping carries through every digit, and past the last" {
  start = each(0, (1 << 32) - 9, (1 << 53) - 9, Int(3).pow(33) - 9, Int.max_value() - 200)
  expect_steps_to_match(seeded(5, 1), start, 200)
}

test "stepping carries in a base that has no table" {
  sampler = seeded(1030, 1)
  expect_steps_to_match(sampler, sampler.base(1029) - 2, 3)
}

test "a cursor stays at the last index" {
  sampler = seeded(2, 1)
  var cursor = sampler.cursor(Int.max_value())
  expect cursor.advance() fails EndOfSequence {}
  expect cursor.index == Int.max_value() and cursor.point() == sampler.point(Int.max_value())
}

test "a sampler of no dimensions takes no random numbers, and its cursor still ends" {
  var count = 0
  sampler = Sampler.new(0, () => {
    count += 1
    u64(0)
  })

  expect count == 0
  var cursor = sampler.cursor(Int.max_value() - 1)
  expect cursor.point() == [] and cursor.exact_point() == []
  cursor.advance()
  expect cursor.index == Int.max_value()
  expect cursor.advance() fails end and "{end}" == "the cursor is at the last index"
}

test "cursors on one sampler don't disturb each other" {
  sampler = seeded(3, 1)
  var first = sampler.cursor(), second = sampler.cursor(100)
  first.advance()
  second.advance()
  expect first.point() == sampler.point(1) and second.point() == sampler.point(101)
}

test "tasks that share a sampler each get their own stretch of the sequence" {
  sampler = seeded(3, 1)
  stretches = tasks.map([0, 10, 20], start => {
    var cursor = sampler.cursor(start), points = List<List<Fraction>>()
    for _ in 0..10 {
      points.push(cursor.exact_point())
      _ = Timer.sleep(1ms)  // This lets the other tasks run in between.
      cursor.advance()
    }

    points
  })

  expect stretches.flat_map(points => points)
    == List.filled_by(30, index => sampler.exact_point(index))
}
