expect first(0) == []
expect first(10) == [2, 3, 5, 7, 11, 13, 17, 19, 23, 29]

test "the primes are the numbers that nothing smaller divides" {
  var expected = List<Int>()
  for n in 2..2000 {
    if not any divisor in 2..n { n % divisor == 0 } { expected.push(n) }
  }

  expect first(expected.size) == expected
}

test "the thousandth and ten thousandth primes are the published ones" {
  primes = first(10_000)
  expect primes[999] == 7919 and primes[9999] == 104_729
}
