// Finds the bases of a sampler's axes.

part proofs/primes

import ./fraction { largest_denominator }

// Returns the first `count` primes, in order.
pub fn first(count: Size) -> List<Int> {
  claim result.size == count and are_first_primes(result)
  claim every prime in result { prime <= largest_denominator }
  claim terminates
  claim never panics except [run_out_of_primes]

  var primes = List<Int>(), candidate = 2
  while primes.size < count {
    // This is what `is_next_prime` relies on.
    invariant primes.size <= count and candidate >= 2 and are_primes_below(primes, candidate)
    decreases largest_denominator + 1 - candidate

    if candidate > largest_denominator { run_out_of_primes(primes, count) }
    if is_next_prime(candidate, primes) { primes.push(candidate) }
    candidate += 1
  }

  primes
}

// A base has to fit in a Fraction. More than 10^14 primes do, so memory would run out first.
fn run_out_of_primes(found: [Int], wanted: Size) -> never {
  proved require are_primes_below(found, (1 << 53) + 1) and found.size < wanted

  panic("there are only {found.size} primes that fit in 53 bits, and {wanted} are needed")
}

// Tests a number by dividing it by the primes up to its square root. `smaller` has all the primes
// below it, in order.
fn is_next_prime(candidate: Int, smaller: [Int]) -> Bool {
  proved require candidate >= 2 and are_primes_below(smaller, candidate)
  claim result == is_prime(candidate)

  proof least_factor_is_prime(candidate)
  for prime in smaller {
    if i128(prime) * prime > candidate { return true }
    if candidate % prime == 0 { return false }
  }

  true
}

pub spec fn is_prime(number: Int) -> Bool {
  number >= 2 and every divisor in 2..number { number % divisor != 0 }
}

// Whether a list is 2, 3, 5, 7 and so on, with nothing added or left out.
pub spec fn are_first_primes(primes: [Int]) -> Bool {
  are_primes_below(primes, if primes.size == 0 { 2 } else { primes[primes.size - 1] + 1 })
}

spec fn are_primes_below(primes: [Int], limit: Int) -> Bool {
  (every prime in primes { is_prime(prime) and prime < limit })
    and (every number in 2..limit {
      if is_prime(number) { primes.has(number) }
    })
    and every j in 0..primes.size {
      every i in 0..j { primes[i] < primes[j] }
    }
}

// A prime that divides neither factor doesn't divide their product. This is Euclid's lemma.
pub proof fn prime_misses_product(prime: Int, a: Int, b: Int) {
  require is_prime(prime), a >= 0, b >= 0, a % prime != 0, b % prime != 0

  claim a * b % prime != 0

  prime_misses_small_multiple(prime, a % prime, b)
  ignores_multiples(a % prime * b, a / prime * b, prime)
}

pub proof fn prime_misses_power(prime: Int, other: Int, exponent: Int) {
  require is_prime(prime), 1 <= other < prime, exponent >= 0

  claim other.power(exponent) % prime != 0

  if exponent > 0 {
    prime_misses_power(prime, other, exponent - 1)
    prime_misses_product(prime, other, other.power(exponent - 1))
  }
}

// A power of a prime that misses one factor of a product has to divide the other.
pub proof fn power_divides_other_factor(prime: Int, exponent: Int, a: Int, b: Int) {
  require is_prime(prime), exponent >= 0, a >= 0, b >= 0
  require a % prime != 0, a * b % prime.power(exponent) == 0
  decreases exponent

  claim b % prime.power(exponent) == 0

  if exponent > 0 {
    lower = prime.power(exponent - 1)
    times = a * b / prime.power(exponent)
    division_is_unique(a * b, prime, times * lower, 0)
    if b % prime != 0 { prime_misses_product(prime, a, b) }
    power_divides_other_factor(prime, exponent - 1, a, b / prime)
  }
}
