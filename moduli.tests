import random

fn finds(first: Int, second: Int, number: Int) -> Bool {
  Moduli.new(first, second).combine(number % first, number % second) == number
}

test "every number is found from its remainders, for all small moduli" {
  for first in 1..=20 {
    for second in 1..=20 {
      if first.gcd(second) > 1 { continue }
      expect every number in 0..first * second { finds(first, second, number) }
    }
  }
}

test "moduli whose product only just fits don't overflow" (seed: u64) {
  var rng = random.new(seed)

  // The last two are neighboring Fibonacci numbers, which take Euclid's algorithm the longest.
  (a, b) = each(
    (1, Int.max_value()),
    (1 << 53, 729),
    (1024, Int(3).pow(33)),
    (1_836_311_903, 2_971_215_073),
  )
  for number in [0, rng.below(a * b), a * b - 1] {
    expect finds(a, b, number) and finds(b, a, number)
  }
}
