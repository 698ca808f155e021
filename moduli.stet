// Finds a number from its remainders, by the Chinese remainder theorem.

// Two numbers that have no common factor, and whose product fits in an Int.
pub type Moduli { first: Int, second: Int, inverse_of_first: Int }

pub fn Moduli.new(first: Int, second: Int) -> Moduli {
  require first >= 1, second >= 1

  Moduli { first, second, inverse_of_first: inverse(first, second) }
}

// Returns the one number below the product of the moduli that leaves these two remainders.
pub fn Moduli.combine(self, by_first: Int, by_second: Int) -> Int {
  require 0 <= by_first < @first, 0 <= by_second < @second

  // Adding the first modulus leaves its own remainder alone, and this many steps mend the other.
  gap = (by_second - by_first).floor_mod(@second)
  steps = Int(i128(gap) * @inverse_of_first % @second)
  by_first + steps * @first
}

// Returns what `number` has to be multiplied by to be 1 more than a multiple of the modulus. This
// is the extended Euclidean algorithm.
fn inverse(number: Int, modulus: Int) -> Int {
  require number >= 1, modulus >= 1

  // Each of the two is `number` times its factor, give or take a multiple of the modulus.
  var larger = modulus, larger_factor = 0
  var smaller = number % modulus, smaller_factor = 1
  while smaller > 0 {
    next_factor = larger_factor - larger / smaller * smaller_factor
    (larger, smaller) = (smaller, larger % smaller)
    (larger_factor, smaller_factor) = (smaller_factor, next_factor)
  }

  larger_factor.floor_mod(modulus)
}
