// Facts about primes.

part of primes

// The least number that's at least `from` and divides `number`.
spec fn least_factor(number: Int, from: Int) -> Int {
  require 2 <= from <= number
  decreases number - from

  claim from <= result <= number and number % result == 0
  claim every divisor in from..result { number % divisor != 0 }

  if number % from == 0 { from } else { least_factor(number, from + 1) }
}

// This is why it's enough to try the primes up to a number's square root.
proof fn least_factor_is_prime(number: Int) {
  require number >= 2

  spec factor = least_factor(number, 2)
  claim is_prime(factor)
  claim factor == number or factor * factor <= number

  other = number / factor

  if other >= 2 { division_is_unique(number, other, factor, 0) }
}

proof fn ignores_multiples(number: Int, times: Int, divisor: Int) {
  require number >= 0, times >= 0, divisor >= 1

  claim (number + times * divisor) % divisor == number % divisor
}

// If the prime divided this multiple, it would also divide the one for `prime % times`, which is
// smaller, and so on down to 1.
proof fn prime_misses_small_multiple(prime: Int, times: Int, number: Int) {
  require is_prime(prime), 1 <= times < prime, number >= 0, number % prime != 0
  decreases times

  claim times * number % prime != 0

  if times > 1 and times * number % prime == 0 {
    smaller = prime % times
    prime_misses_small_multiple(prime, smaller, number)
    share = prime / times * (times * number / prime)
    prove smaller * number + share * prime == number * prime
  }
}
