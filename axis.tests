import random

type Index = Int where it >= 0

// Writes out every digit of the index, and then reads them back from the other end.
fn plain_coordinate(axis: Axis, index: Int) -> Fraction {
  digits = List.filled_by(axis.digits(), at => index / axis.base.pow(at) % axis.base)
  permutations = axis.slots.map(slot => slot.permutation).reversed()
  var numerator = 0
  for at, digit in digits {
    numerator = numerator * axis.base + permutations[at].apply(digit)
  }

  Fraction { numerator, denominator: axis.base.pow(digits.size) }
}

fn unscrambled(base: Int) -> Axis { Axis.draw(base, () => u64.max_value()) }

test "without scrambling, an axis is the van der Corput sequence" {
  (halves, thirds) = (unscrambled(2), unscrambled(3))
  expect List.filled_by(8, index => halves.coordinate(index).part(8)) == [0, 4, 2, 6, 1, 5, 3, 7]
  expect List.filled_by(9, index => thirds.coordinate(index).part(9)) == [0, 3, 6, 1, 4, 7, 2, 5, 8]
}

test "an axis has as many digits as fit in 53 bits" {
  expect [2, 3, 5, 7919].map(base => unscrambled(base).digits()) == [53, 33, 22, 4]
  expect unscrambled(2).denominator == 1 << 53
}

test "an index's leading zeros are permuted too" {
  // Random numbers that are all 0 swap the two binary digits.
  expect Axis.draw(2, () => 0).coordinate(0).numerator == (1 << 53) - 1
}

test "a coordinate is the index's digits, permuted and mirrored" (index: Index, seed: u64) {
  var rng = random.new(seed)
  axis = Axis.draw(each(2, 3, 7, 101, 104_729), () => rng.next())
  expect axis.coordinate(index) == plain_coordinate(axis, index)
}

test "an axis starts again when it runs out of digits" {
  var rng = random.new(1)
  axis = Axis.draw(each(2, 3, 7919), () => rng.next())
  expect axis.coordinate(axis.denominator + 5) == axis.coordinate(5)
  expect axis.coordinate(axis.denominator - 1) == plain_coordinate(axis, axis.denominator - 1)
  expect axis.coordinate(Int.max_value()) == plain_coordinate(axis, Int.max_value())
}

test "a part's first index is what its other indexes leave as a remainder" (
  index: Index,
  seed: u64,
) {
  var rng = random.new(seed)
  axis = Axis.draw(each(2, 3, 7, 101, 104_729), () => rng.next())
  for level in 0..=axis.digits() {
    cut = axis.cut(level)
    part = plain_coordinate(axis, index).part(cut.parts)
    expect axis.first_in_part(cut, part) == index % axis.base.pow(level)
  }
}
