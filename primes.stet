// Finds the bases of a sampler's axes.

// Returns the first `count` primes, in order.
pub fn first(count: Size) -> List<Int> {
  var primes = List<Int>(), candidate = 2
  while primes.size < count {
    if is_next_prime(candidate, primes) { primes.push(candidate) }
    candidate += 1
  }

  primes
}

// Tests a number by dividing it by the primes up to its square root. `smaller` has all the primes
// below it, in order.
fn is_next_prime(candidate: Int, smaller: [Int]) -> Bool {
  for prime in smaller {
    if prime * prime > candidate { return true }
    if candidate % prime == 0 { return false }
  }

  true
}
