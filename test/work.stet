// The cost claims count divisions and lookups, so they'd miss a loop that does neither, and timings
// are too noisy to show a small one. This has `stet eval --cost` count all of a call's work. Its
// count is the same on every run, however busy the machine is, so the limits can be tight.

import exec { any_argument }
import ../tests/helpers/samplers { seeded }

const call_count = 500
const far = 4_000_000_000_000_000_000

type Way = coordinate | cursor_coordinate | exact_point | point | new_cursor | advance | read_cursor

type Question =
  | new_sampler
  | new_grid
  | samples
  | index
  | first_number
  | locate
  | place_in
  | place
  | new_cursor
  | advance
  | read_cursor

// `stet eval` runs this. A single coordinate is the last dimension's.
pub fn make_calls(way: Way, dimensions: Size, start: Int, count: Int) -> F64 {
  sampler = seeded(dimensions, seed: 1)
  last = dimensions - 1
  var cursor = sampler.cursor(start), sum = 0.0
  for index in start..start + count {
    match way {
      :coordinate => sum += sampler.coordinate(index, last)
      :cursor_coordinate => sum += cursor.coordinate(last)
      :exact_point => sum += sampler.exact_point(index)[last].to_float()
      :point => sum += sampler.point(index)[last]
      :new_cursor => sum += F64(sampler.cursor(index).index)
      :advance => cursor.advance()
      :read_cursor => sum += cursor.point()[last] + cursor.exact_point()[last].to_float()
    }
  }

  sum + cursor.coordinate(last)
}

// `stet eval` runs this too. Only the last dimension is cut, and the calls are about the cell and
// the sample at `index`.
pub fn ask_grid(question: Question, dimensions: Size, level: Size, index: Int, count: Int) -> F64 {
  sampler = seeded(dimensions, seed: 1)
  last = dimensions - 1
  levels = List.filled(last, Size(0)) + [level]
  grid = sampler.grid(levels)
  (cell, number) = (grid.cell_of(index), grid.number_of(index))
  samples = grid.samples(cell)
  var cursor = samples.cursor(number), sum = 0.0
  for _ in 0..count {
    match question {
      :new_sampler => sum += F64(seeded(dimensions, seed: 1).dimensions())
      :new_grid => sum += F64(sampler.grid(levels).cell_count())
      :samples => sum += F64(grid.samples(cell).last_number())
      :index => sum += F64(samples.index(number))
      :first_number => sum += F64(samples.first_number_from(index))
      :locate => sum += F64(grid.cell_of(index)[last] + grid.number_of(index))
      :place_in => sum += grid.place_in(index, last)
      :place => sum += grid.place(index)[last]
      :new_cursor => sum += F64(samples.cursor(number).index)
      :advance => cursor.advance()
      :read_cursor => sum += cursor.place()[last]
    }
  }

  sum + cursor.place_in(last)
}

fn work_of(way: Way, dimensions: Size, start: Int) -> F64 {
  work_per_call("make_calls", ":{way}, {dimensions}, {start}", call_count)
}

// Every call of a run does the same work, so a few are enough.
fn work_of_asking(question: Question, dimensions: Size, level: Size, index: Int = far) -> F64 {
  work_per_call("ask_grid", ":{question}, {dimensions}, {level}, {index}", 4)
}

// Returns the work of one call, on average. A run with no calls shows what getting ready took.
fn work_per_call(function: Str, arguments: Str, count: Int) -> F64 {
  idle = "{function}({arguments}, 0)"
  busy = "{function}({arguments}, {count})"
  run = exec.run("stet eval test/work.stet --cost {any_argument(idle)} {any_argument(busy)}")
  report = (run.output_if_ok() else panic("stet eval failed")).utf8_lossy()
  counts = report.lines()
    .filter_map(line => { (try line.trim().strip_prefix("cost: ")).cut(' ').0.to_int() })

  if report.contains("PANIC") or counts.size != 2 or counts[1] <= counts[0] {
    panic("the calls weren't counted: {report}")
  }

  F64(counts[1] - counts[0]) / F64(count)
}

fn check(what: Str, work: F64, limit: F64) {
  Console.print("{what}: {work.to_fixed(1)} units of work, and the limit is {limit.to_fixed(1)}")
  if work > limit { panic("that's too much work") }
}

fn digit_count(dimensions: Size) -> F64 {
  sampler = seeded(dimensions, seed: 1)
  F64(List.filled_by(dimensions, dimension => sampler.digits(dimension)).sum())
}

// Dimension 99 has 5 digits, and dimension 0 has 53. More digits share a call's overhead, so if the
// cost is in proportion to them, each one takes less work than one of those 5.
fn check_work_per_digit() {
  limit = work_of(:coordinate, 100, far) / 5.0
  check("a digit of dimension 0", work_of(:coordinate, 1, far) / 53.0, limit)
  for dimensions in [1, 100] {
    digits = digit_count(dimensions)
    for way in [Way.exact_point, Way.point, Way.new_cursor, Way.advance] {
      check("a digit of {way}, of {dimensions}", work_of(way, dimensions, far) / digits, limit)
    }
  }
}

// Dimension 99's base is 541, so both of these indexes fill its 5 digits. The limit above comes
// from that dimension, so this also keeps the limit from growing with the index or the base.
fn check_only_digits_matter() {
  work = work_of(:coordinate, 100, far)
  check("a far index", work, work_of(:coordinate, 100, Int(541).pow(4)))
  check("a digit of a larger base", work / 5.0, 1.5 * work_of(:coordinate, 1, far) / 53.0)

  // These two have 3 digits each, and no tables.
  check("a larger keyed base", work_of(:coordinate, 18_000, far), work_of(:coordinate, 1300, far))
}

// Reading a cursor takes the same work for each dimension, however many digits that has.
fn check_work_to_read() {
  with_most_digits = work_of(:cursor_coordinate, 1, far)
  check("reading dimension 0", with_most_digits, work_of(:cursor_coordinate, 100, far))
  per_dimension = work_of(:read_cursor, 100, far) / 100.0
  check("reading each of 100", per_dimension, work_of(:read_cursor, 1, far))
}

// An advance takes a sixth of a point's work or less. Reading the cursor mustn't use up the saving.
fn check_stepping_is_quicker() {
  for start in [1_000_000, far] {
    (advance, by_index) = (work_of(:advance, 100, start), work_of(:point, 100, start))
    check("advancing from {start}", advance, by_index / 4.0)
    check("advancing and reading", advance + work_of(:read_cursor, 100, start), by_index)
  }
}

// A digit of a grid's answer has the same limit as one of a point.
fn check_work_for_cells() {
  limit = work_of(:coordinate, 100, far) / 5.0
  check("a cell's digit, of 53", work_of_asking(:samples, 1, 53) / 53.0, limit)
  digits = digit_count(100)
  for question in [Question.samples, Question.locate, Question.place, Question.read_cursor] {
    check("a digit of {question}, of 100", work_of_asking(question, 100, 5) / digits, limit)
  }

  // What one more level adds doesn't depend on the base, so no table or base is searched.
  check("a level of a larger table", work_of_level(100), work_of_level(1))
  check("a level of a larger keyed base", work_of_level(18_000), work_of_level(1300))
}

fn work_of_level(dimensions: Size) -> F64 {
  work_of_asking(:samples, dimensions, 2) - work_of_asking(:samples, dimensions, 1)
}

// The first grid has 541 cells and the second has 541^5. Both indexes fill the 5 digits.
fn check_samples_are_found_directly() {
  for question in [
    Question.index,
    Question.first_number,
    Question.place_in,
    Question.new_cursor,
    Question.advance,
  ] {
    limit = work_of_asking(question, 100, 1, Int(541).pow(4))
    check("{question}, far along", work_of_asking(question, 100, 1), limit)
    check("{question}, among more cells", work_of_asking(question, 100, 5), limit)
  }
}

fn check_work_to_set_up() {
  for (dimensions, level) in [(1, 53), (100, 5)] {
    limit = work_of_asking(:new_sampler, dimensions, level)
    check("a grid of {dimensions}", work_of_asking(:new_grid, dimensions, level), limit)
  }
}

fn main() {
  check_work_per_digit()
  check_only_digits_matter()
  check_work_to_read()
  check_stepping_is_quicker()
  check_work_for_cells()
  check_samples_are_found_directly()
  check_work_to_set_up()
}
