// Why two remainders fix a number.

part of moduli

proof fn remainder_stays_coprime(a: Int, b: Int) {
  require a >= 0, b >= 1, are_coprime(a, b)

  claim are_coprime(b, a % b)

  prove every divisor: Int {
    if divisor >= 2 and b % divisor == 0 and a % b % divisor == 0 { a % divisor == 0 }
  } by {
    division_is_unique(a, divisor, a / b * (b / divisor) + a % b / divisor, 0)
  }
}

// Numbers that differ by a multiple of the modulus leave the same remainder.
proof fn same_remainder(a: Int, b: Int, modulus: Int, multiple: Int) {
  require a >= 0, b >= 0, modulus >= 1, a == b + multiple * modulus

  claim a % modulus == b % modulus

  division_is_unique(a, modulus, b / modulus + multiple, b % modulus)
}

proof fn reduced_inverse_is_inverse(number: Int, factor: Int, modulus: Int, multiple: Int) {
  require number >= 1, modulus >= 1, number * factor + modulus * multiple == 1

  spec reduced = factor.floor_mod(modulus)
  claim number * reduced % modulus == 1 % modulus

  times = factor.floor_div(modulus)
  prove factor == times * modulus + reduced
  same_remainder(number * reduced, 1, modulus, -multiple - number * times)
}

// Written with the first modulus as its lowest place and the second as its next, a number has the
// steps that `combine` takes as that next digit.
proof fn steps_are_next_digit(moduli: Moduli, number: Int) {
  require number >= 0

  spec first = moduli.first
  spec second = moduli.second
  spec inverse = moduli.inverse_of_first
  spec gap = (number % second - number % first).floor_mod(second)
  claim number % first + gap * inverse % second * first == number % (first * second)

  higher = number / first
  times = number / second + (number % second - number % first).floor_div(second)
  prove gap == higher * first - times * second
  excess = first * inverse / second - 1 / second
  prove first * inverse == 1 + excess * second
  multiply_both_sides(gap, higher * first - times * second, inverse)
  multiply_both_sides(first * inverse, 1 + excess * second, higher)
  same_remainder(gap * inverse, higher, second, higher * excess - times * inverse)
  divides_in_turn(number, first, second)
}
