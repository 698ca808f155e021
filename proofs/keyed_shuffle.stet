// Why a key's shuffle is a permutation.

part of permutation

proof fn key_is_undone(base: Int, key: u64) {
  require 1 <= base <= Int.max_value()

  claim every digit in 0..base {
    keyed_preimage_spec(keyed_image_spec(digit, base, key), base, key) == digit
  } by {
    rounds_are_undone(Sheet.new(base), Sheet.new(base).spot_of(digit), key, round_count)
  }
}

proof fn rounds_are_undone(sheet: Sheet, spot: Spot, key: u64, rounds: Int) {
  require sheet.has(spot), 0 <= rounds <= round_count

  claim sheet.before_rounds(sheet.after_rounds(spot, key, rounds), key, rounds) == spot

  if rounds > 0 {
    rounds_are_undone(sheet, spot, key, rounds - 1)
    round_undoes_itself(sheet, sheet.after_rounds(spot, key, rounds - 1), key, rounds - 1)
  }
}

proof fn round_undoes_itself(sheet: Sheet, spot: Spot, key: u64, round: Int) {
  require sheet.has(spot), 0 <= round < round_count

  claim sheet.reflect(sheet.reflect(spot, key, round), key, round) == spot
}
