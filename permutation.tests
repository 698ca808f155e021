import random

type SmallBase = Int where 2 <= it <= 300

fn images_of(permutation: Permutation, base: Int) -> List<Int> {
  List.filled_by(base, digit => permutation.apply(digit))
}

fn uses_each_digit_once(permutation: Permutation, base: Int) -> Bool {
  images_of(permutation, base).sorted() == List.filled_by(base, digit => digit)
}

test "each digit is used once" (base: SmallBase, seed: u64) {
  var rng = random.new(seed)
  expect uses_each_digit_once(Permutation.draw(base, () => rng.next()), base)
}

test "a source that's stuck on one number still gives a permutation" (base: SmallBase, bits: u64) {
  expect uses_each_digit_once(Permutation.draw(base, () => bits), base)
}

test "the highest random numbers leave every digit in its place" {
  expect images_of(Permutation.draw(5, () => u64.max_value()), 5) == [0, 1, 2, 3, 4]
}

test "the six orders of three digits are equally likely" {
  var rng = random.new(1), counts = Map<List<Int>, Int>()
  for _ in 0..6000 {
    counts.increment(images_of(Permutation.draw(3, () => rng.next()), 3))
  }

  // A count's standard deviation is 29. The usual slip in a shuffle would move it by 111.
  expect counts.size == 6 and counts.all((_, count) => 910 <= count <= 1090)
}

test "each digit is used once, on both sides of the largest table" {
  base = each(largest_table, largest_table + 1, 104_729)
  bits = each(0, 0x1234_5678_9abc_def0, u64.max_value())
  expect uses_each_digit_once(Permutation.draw(base, () => bits), base)
}

test "any key uses each digit once" (base: SmallBase, key: u64) {
  expect uses_each_digit_once(Permutation { base, order: :keyed(key) }, base)
}

test "keys send two neighboring digits to independent places" {
  var rng = random.new(1), counts = Map<(Int, Int), Int>()
  for _ in 0..16_000 {
    permutation = Permutation.draw(10_007, () => rng.next())
    counts.increment((permutation.apply(0) * 4 / 10_007, permutation.apply(1) * 4 / 10_007))
  }

  // A count's standard deviation is 31.
  expect counts.size == 16 and counts.all((_, count) => 900 <= count <= 1100)
}
