// Finds a number from its remainders, by the Chinese remainder theorem.

// Two numbers that have no common factor, and whose product fits in an Int.
pub type Moduli { pub readonly first: Int, pub readonly second: Int, inverse_of_first: Int }
  claim @first >= 1 and @second >= 1 and @first * @second <= Int.max_value()
  claim 0 <= @inverse_of_first < @second and @first * @inverse_of_first % @second == 1 % @second

pub fn Moduli.new(first: Int, second: Int) -> Moduli {
  require first >= 1, second >= 1
  proved require are_coprime(first, second) and first * second <= Int.max_value()

  claim result.first == first and result.second == second
  claim terminates
  claim never panics

  Moduli { first, second, inverse_of_first: inverse(first, second) }
}

// Returns the one number below the product of the moduli that leaves these two remainders.
pub fn Moduli.combine(self, by_first: Int, by_second: Int) -> Int {
  require 0 <= by_first < @first, 0 <= by_second < @second

  claim 0 <= result < @first * @second
  claim every number: Int {
    if number >= 0 and number % @first == by_first and number % @second == by_second {
      result == number % (@first * @second)
    }
  }

  claim never panics

  // Adding the first modulus leaves its own remainder alone, and this many steps mend the other.
  gap = (by_second - by_first).floor_mod(@second)
  steps = Int(i128(gap) * @inverse_of_first % @second)
  by_first + steps * @first
}

// Returns what `number` has to be multiplied by to be 1 more than a multiple of the modulus. This
// is the extended Euclidean algorithm.
fn inverse(number: Int, modulus: Int) -> Int {
  require number >= 1, modulus >= 1
  proved require are_coprime(number, modulus)

  claim 0 <= result < modulus and number * result % modulus == 1 % modulus
  claim terminates
  claim never panics

  // Each of the two is `number` times its factor, give or take a multiple of the modulus.
  var larger = modulus, larger_factor = 0
  var smaller = number % modulus, smaller_factor = 1
  spec var larger_multiple = 1
  spec var smaller_multiple = -(number / modulus)
  while smaller > 0 {
    invariant 0 <= smaller < larger <= modulus and are_coprime(larger, smaller)
    invariant larger == number * larger_factor + modulus * larger_multiple
    invariant smaller == number * smaller_factor + modulus * smaller_multiple

    // The factors have opposite signs, and can't outgrow the modulus.
    invariant (larger_factor <= 0 <= smaller_factor
        and smaller_factor * larger - larger_factor * smaller == modulus)
      or (smaller_factor <= 0 <= larger_factor
        and larger_factor * smaller - smaller_factor * larger == modulus)
    decreases smaller

    proof remainder_stays_coprime(larger, smaller)
    spec next_multiple = larger_multiple - larger / smaller * smaller_multiple
    spec larger_multiple = smaller_multiple
    spec smaller_multiple = next_multiple
    next_factor = larger_factor - larger / smaller * smaller_factor
    (larger, smaller) = (smaller, larger % smaller)
    (larger_factor, smaller_factor) = (smaller_factor, next_factor)
  }

  // What's left divides both, and they have no common factor, so it's 1.
  prove larger % larger == 0 and smaller % larger == 0
  larger_factor.floor_mod(modulus)
}

pub spec fn are_coprime(a: Int, b: Int) -> Bool {
  every divisor: Int { divisor < 2 or a % divisor != 0 or b % divisor != 0 }
}

proof fn remainder_stays_coprime(a: Int, b: Int) {
  require a >= 0, b >= 1, are_coprime(a, b)

  claim are_coprime(b, a % b)
}
