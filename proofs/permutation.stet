// Why the swap-or-not shuffle is a permutation.

part of permutation

proof fn rounds_keep_apart(a: Int, b: Int, base: Int, key: u64, rounds: Int) {
  require 0 <= a < base <= Int.max_value(), 0 <= b < base, a != b, 0 <= rounds <= round_count

  claim after_rounds(a, base, key, rounds) != after_rounds(b, base, key, rounds)

  if rounds > 0 {
    rounds_keep_apart(a, b, base, key, rounds - 1)
    round_undoes_itself(after_rounds(a, base, key, rounds - 1), base, mix(key +% u64(rounds - 1)))
  }
}

proof fn round_undoes_itself(digit: Int, base: Int, key: u64) {
  require 0 <= digit < base <= Int.max_value()

  claim swap_or_not(swap_or_not(digit, base, key), base, key) == digit

  prove partner(partner(digit, base, key), base, key) == digit
}

proof fn key_is_undone(base: Int, key: u64) {
  require 1 <= base <= Int.max_value()

  claim every digit in 0..base {
    before_rounds(after_rounds(digit, base, key, round_count), base, key, round_count) == digit
  } by {
    rounds_are_undone(digit, base, key, round_count)
  }
}

proof fn rounds_are_undone(digit: Int, base: Int, key: u64, rounds: Int) {
  require 0 <= digit < base <= Int.max_value(), 0 <= rounds <= round_count

  claim before_rounds(after_rounds(digit, base, key, rounds), base, key, rounds) == digit

  if rounds > 0 {
    rounds_are_undone(digit, base, key, rounds - 1)
    round_undoes_itself(
      after_rounds(digit, base, key, rounds - 1),
      base,
      mix(key +% u64(rounds - 1)),
    )
  }
}
