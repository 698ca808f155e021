import random

type SmallBase = Int where 2 <= it <= 300

fn images_of(permutation: Permutation, base: Int) -> List<Int> {
  List.filled_by(base, digit => permutation.apply(digit))
}

fn uses_each_digit_once(permutation: Permutation, base: Int) -> Bool {
  images_of(permutation, base).sorted() == List.filled_by(base, digit => digit)
}

test "each digit is used once" (base: SmallBase, seed: u64) {
  var rng = random.new(seed)
  expect uses_each_digit_once(Permutation.draw(base, () => rng.next()), base)
}

test "a source that's stuck on one number still gives a permutation" (base: SmallBase, bits: u64) {
  expect uses_each_digit_once(Permutation.draw(base, () => bits), base)
}

data OutOfNumbers {}

test "a source's failure is passed on, for a table and for a key" {
  var numbers = List<u64>()
  base = each(2, largest_table + 1)
  expect Permutation.draw(base, () => numbers.pop() else fail OutOfNumbers {}) fails OutOfNumbers {}
}

test "the highest random numbers leave every digit as it is" {
  expect images_of(Permutation.draw(5, () => u64.max_value()), 5) == [0, 1, 2, 3, 4]
}

test "the six orders of three digits are equally likely" {
  var rng = random.new(1), counts = Map<List<Int>, Int>()
  for _ in 0..6000 {
    counts.increment(images_of(Permutation.draw(3, () => rng.next()), 3))
  }

  // A count's standard deviation is 29. The usual slip in a shuffle would move it by 111.
  expect counts.size == 6 and counts.all((_, count) => 910 <= count <= 1090)
}

test "each digit is used once, on both sides of the largest table" {
  base = each(largest_table, largest_table + 1, 104_729)
  bits = each(0, 0x1234_5678_9abc_def0, u64.max_value())
  expect uses_each_digit_once(Permutation.draw(base, () => bits), base)
}

test "any key uses each digit once" (base: SmallBase, key: u64) {
  expect uses_each_digit_once(Permutation { base, order: :keyed(key) }, base)
}

test "keys give two neighboring digits independent images" {
  var rng = random.new(1), counts = Map<(Int, Int), Int>()
  for _ in 0..16_000 {
    permutation = Permutation.draw(10_007, () => rng.next())
    counts.increment((permutation.apply(0) * 4 / 10_007, permutation.apply(1) * 4 / 10_007))
  }

  // A count's standard deviation is 31.
  expect counts.size == 16 and counts.all((_, count) => 900 <= count <= 1100)
}

// The pinned points cover one seed, and these plain versions hold the draw still for all the rest.
// They share no helper or constant with the code, so that a change there can't move both.

type TableBase = Int where 2 <= it <= 8192
type KeyedBase = Int where 8192 < it <= 1 << 53

fn plain_pick_below(bits: u64, limit: Int) -> Int { Int((i128(bits) * limit) >> 64) }

fn plain_table(base: Int, edit rng: random.Rng) -> List<Int> {
  var undrawn = List.filled_by(base, digit => digit), drawn = List<Int>()
  while undrawn.size > 1 {
    drawn.push(undrawn.swap_remove(plain_pick_below(rng.next(), undrawn.size)))
  }

  undrawn + drawn.reversed()
}

fn plain_mix(bits: u64) -> u64 {
  first = (bits ^ (bits >> 30)) *% 0xbf58_476d_1ce4_e5b9
  second = (first ^ (first >> 27)) *% 0x94d0_49bb_1331_11eb
  second ^ (second >> 31)
}

// A row is `width` digits in turn, and a column is every `width`th digit.
fn plain_keyed_image(digit: Int, base: Int, key: u64) -> Int {
  var width = 1, image = digit
  while 2 * width * width <= base { width *= 2 }
  for round in 0..12 {
    (line, first, stride, end) = if round % 2 == 0 {
      (image / width, image.round_down(width), 1, min(image.round_down(width) + width, base))
    } else {
      (image % width, image % width, width, base)
    }

    size = (end - first).ceil_div(stride)
    total = plain_pick_below(plain_mix(plain_mix(key +% u64(round)) ^ u64(line)), size)
    image = first + (total - (image - first) / stride).floor_mod(size) * stride
  }

  image
}

test "a table is the one that a plain shuffle draws" (base: TableBase, seed: u64) {
  var rng = random.new(seed), plain_rng = random.new(seed)
  expect images_of(Permutation.draw(base, () => rng.next()), base)
    == plain_table(base, edit plain_rng)
  expect rng.next() == plain_rng.next()
}

test "a large base takes one number as its key" (base: KeyedBase, seed: u64) {
  var rng = random.new(seed), plain_rng = random.new(seed)
  permutation = Permutation.draw(base, () => rng.next())
  key = plain_rng.next()
  expect rng.next() == plain_rng.next()
  for digit in [0, rng.below(base), base - 1] {
    expect permutation.apply(digit) == plain_keyed_image(digit, base, key)
  }
}

test "the last row is shuffled and given back, whether it's missing, short or nearly full" {
  base = (1 << each(14, 15, 52)) + each(-1, 0, 1)
  permutation = Permutation.draw(base, () => u64(2027))
  for digit in base - 300..base {
    expect permutation.apply(digit) == plain_keyed_image(digit, base, 2027)
    expect permutation.inverse().apply(permutation.apply(digit)) == digit
  }
}

test "the rounds' keys wrap around, for a key at either end" {
  key = each(0, u64.max_value() - 7, u64.max_value())
  permutation = Permutation.draw(8209, () => key)
  expect every digit in 0..100 {
    permutation.apply(digit) == plain_keyed_image(digit, 8209, key)
  }
}

test "an inverse gives back every digit of a table" (base: TableBase, seed: u64) {
  var rng = random.new(seed)
  permutation = Permutation.draw(base, () => rng.next())
  inverse = permutation.inverse()
  expect every digit in 0..base { inverse.apply(permutation.apply(digit)) == digit }
}

test "an inverse gives back the digits of a large base" (base: KeyedBase, key: u64, seed: u64) {
  var rng = random.new(seed)
  permutation = Permutation.draw(base, () => key)
  for digit in [0, rng.below(base), base - 1] {
    expect permutation.inverse().apply(permutation.apply(digit)) == digit
  }
}
