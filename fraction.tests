fn just_under_one(denominator: Int) -> Fraction {
  Fraction { numerator: denominator - 1, denominator }
}

expect "{Fraction { numerator: 3, denominator: 9 }}" == "3/9"
expect Fraction { numerator: 3, denominator: 8 }.to_float() == 0.375
expect Fraction { numerator: 3, denominator: 8 }.to_f32() == 0.375

test "a boundary belongs to the part above it" {
  parts = List.filled_by(9, numerator => Fraction { numerator, denominator: 9 }.part(3))
  expect parts == [0, 0, 0, 1, 1, 1, 2, 2, 2]
}

test "a part is exact where a float crosses the boundary" {
  fraction = Fraction { numerator: 1, denominator: 49 }
  expect fraction.part(49) == 1
  expect (fraction.to_float() * 49.0).floor() == 0.0
}

test "the largest number of parts doesn't overflow" {
  expect just_under_one(largest_denominator).part(Int.max_value()) == Int.max_value() - 1024
}

test "the highest fractions stay below 1 as floats" {
  fraction =
    just_under_one(each(1, 2, Int(3).pow(33), largest_denominator - 1, largest_denominator))
  expect fraction.to_float() < 1.0 and fraction.to_f32() < 1.0
}

test "both floats are in range, and agree" (fraction: Fraction) {
  (narrow, wide) = (F64(fraction.to_f32()), fraction.to_float())
  expect 0.0 <= narrow <= wide < 1.0 and wide - narrow <= 1.0 / 16_777_216.0
}
