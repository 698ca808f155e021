import random
import ./tests/helpers/failing_source { FailedDraw, FailingSource }
import ./tests/helpers/samplers { plain, seeded }

test "without scrambling, the points are the textbook Halton points" {
  sampler = plain()
  expect sampler.point(0) == [0.0, 0.0, 0.0]
  expect sampler.point(1) == [1.0 / 2.0, 1.0 / 3.0, 1.0 / 5.0]
  expect sampler.point(5) == [5.0 / 8.0, 7.0 / 9.0, 1.0 / 25.0]
}

test "each dimension has the next prime as its base" {
  sampler = seeded(5, 1)
  expect sampler.dimensions() == 5
  expect List.filled_by(5, dimension => sampler.base(dimension)) == [2, 3, 5, 7, 11]
  expect List.filled_by(5, dimension => sampler.digits(dimension)) == [53, 33, 22, 18, 15]
}

expect seeded(0, 1).point(7) == []

test "every way to ask gives the same coordinate, inside the cube" (index: Index, seed: u64) {
  sampler = seeded(4, seed)
  dimension = each(0..4)
  exact = sampler.exact_coordinate(index, dimension)
  expect sampler.exact_point(index)[dimension] == exact
  expect sampler.point(index)[dimension] == exact.to_float()
  expect sampler.coordinate(index, dimension) == exact.to_float()
  expect 0.0 <= exact.to_float() < 1.0
}

test "the same random numbers give the same points, and others don't" (index: Index) {
  expect seeded(3, 1).exact_point(index) == seeded(3, 1).exact_point(index)
  expect seeded(3, 1).exact_point(index) != seeded(3, 2).exact_point(index)
}

test "more dimensions don't change the earlier ones" (index: Index, seed: u64) {
  expect seeded(6, seed).exact_point(index)[..2] == seeded(2, seed).exact_point(index)
}

data OutOfNumbers {}

test "a source's failure reaches the caller" {
  var numbers: List<u64> = [1, 2, 3]
  expect Sampler.new(1, () => numbers.pop() else fail OutOfNumbers {}) fails OutOfNumbers {}
}

test "a failure isn't skipped or retried, whichever draw it comes at" {
  position = each(1..=207)
  var numbers = FailingSource { fails_at: position }
  expect Sampler.new(3, () => numbers.next()) fails FailedDraw { position: reported }
    and reported == position
}

test "a source may be a port, though making a sampler uses none itself" {
  expect Sampler.new(2, () => Random.bytes(8).load_le64(0)).dimensions() == 2
}

test "scrambling breaks up the line that two large bases would draw" {
  // These are the bases 227 and 229.
  expect cells_reached(plain(50), 48, 49) <= 5
  expect cells_reached(seeded(50, each(u64(1), 2, 3)), 48, 49) >= 32
}

test "dimensions past the last table are scrambled too" {
  sampler = seeded(2000, 1)
  expect sampler.base(1999) == 17_389 and sampler.digits(1999) == 3
  expect cells_reached(sampler, 1998, 1999) >= 32
}

test "a plain source unscrambles only the tables, and the axis after them repeats too" {
  set_time_limit(120s)
  sampler = plain(1029)
  period = Int(8209).pow(4)
  expect sampler.exact_coordinate(5, 1027)
    == Fraction { numerator: 2747772559355, denominator: Int(8191).pow(4) }
  expect sampler.exact_coordinate(5, 1028)
    == Fraction { numerator: 2732026896492483, denominator: period }
  expect sampler.exact_coordinate(period + 5, 1028) == sampler.exact_coordinate(5, 1028)
  expect sampler.exact_coordinate(period + 5, 0) != sampler.exact_coordinate(5, 0)
}

// Counts the cells of an 8 by 8 grid that the first 64 points reach. Random points reach about 41.
fn cells_reached(sampler: Sampler, across: Size, down: Size) -> Int {
  cells = List.filled_by(64, index => {
    (sampler.exact_coordinate(index, across).part(8), sampler.exact_coordinate(index, down).part(8))
  })

  Set.of(cells).size
}

test "over many scramblings, the first point falls evenly in a grid that's finer than the bases" {
  var rng = random.new(1), counts = Map<(Int, Int), Int>()
  for _ in 0..4000 {
    point = Sampler.new(2, () => rng.next()).exact_point(0)
    counts.increment((point[0].part(4), point[1].part(4)))
  }

  // A count's standard deviation is 15.
  expect counts.size == 16 and counts.all((_, count) => 200 <= count <= 300)
}
