type Value = Int where it >= 2
type Number = Int where it >= 0

test "a quotient is the one that `/` gives" (value: Value, number: Number) {
  expect Divisor.new(value).quotient(number) == number / value
}

test "it's exact on both sides of the highest multiple, where the error is largest" {
  value = each(2, 3, 4, 5, 7, 257, 7919, (1 << 31) - 1, (1 << 62) + 1, Int.max_value())
  multiple = Int.max_value() / value * value
  number = each(multiple - 1, multiple, Int.max_value())
  expect Divisor.new(value).quotient(number) == number / value
}
