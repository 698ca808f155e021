// The permutations of the dimensions from 1,028 on, which are worked out from one random key each.
//
// Every constant and step here fixes those dimensions' saved points, so it has to stay as it is.

part of permutation

// Two digits keep their distance only while they share a row, and each round along the columns
// parts them but for a chance of 1 in the number of rows. After 6 of those, that's about base^-3,
// which is far below the 1 / base that a true shuffle has.
const round_count = 12

// Follows one digit through a shuffle that needs no table. It's a Feistel network, which writes the
// digits in a rough square, and then reflects every row and every column in turn.
fn keyed_image(digit: Int, base: Int, key: u64) -> Int {
  require 0 <= digit < base

  claim result == keyed_image_spec(digit, base, key)
  claim Sheet.reflect.calls.size <= round_count

  sheet = Sheet.new(base)
  var spot = sheet.spot_of(digit)
  for round in 0..round_count { spot = sheet.reflect(spot, key, round) }

  sheet.digit_at(spot)
}

// Each of `keyed_image`'s rounds undoes itself, so this takes them in the opposite order.
fn keyed_preimage(image: Int, base: Int, key: u64) -> Int {
  require 0 <= image < base

  claim result == keyed_preimage_spec(image, base, key)
  claim Sheet.reflect.calls.size <= round_count

  sheet = Sheet.new(base)
  var spot = sheet.spot_of(image)
  for round in reverse 0..round_count {
    invariant sheet.before_rounds(spot, key, round)
      == sheet.before_rounds(sheet.spot_of(image), key, round_count)

    spot = sheet.reflect(spot, key, round)
  }

  sheet.digit_at(spot)
}

// A base's digits, written in rows. Those that are left over begin one more row, so the first
// `left_over` columns are one longer than the rest.
type Sheet { base: Int, width: Int, full_rows: Int, left_over: Int }
  claim @full_rows >= 0 and 0 <= @left_over < @width
  claim @full_rows * @width + @left_over == @base

data Spot { row: Int, column: Int }

// The width is a power of two that's near the base's square root.
fn Sheet.new(base: Int) -> Sheet {
  require base >= 1

  claim result.base == base

  width = 1 << (base.bit_width() / 2)
  Sheet { base, width, full_rows: base / width, left_over: base % width }
}

fn Sheet.spot_of(self, digit: Int) -> Spot {
  require 0 <= digit < @base

  claim @has(result)

  Spot { row: digit / @width, column: digit % @width }
}

fn Sheet.digit_at(self, spot: Spot) -> Int {
  proved require @has(spot)

  claim 0 <= result < @base

  spot.row * @width + spot.column
}

// Moves a spot along its row in an even round, and along its column in an odd one. Each row and
// column has its own key, so digits that don't share one move independently.
fn Sheet.reflect(self, spot: Spot, key: u64, round: Int) -> Spot {
  require round >= 0
  proved require @has(spot)

  claim @has(result)

  round_key = mix(key +% u64(round))
  if round % 2 == 0 {
    size = if spot.row < @full_rows { @width } else { @left_over }
    Spot { ..spot, column: partner(spot.column, size, mix(round_key ^ u64(spot.row))) }
  } else {
    size = @full_rows + Int(spot.column < @left_over)
    Spot { ..spot, row: partner(spot.row, size, mix(round_key ^ u64(spot.column))) }
  }
}

// Returns the position that adds up with this one, modulo `size`, to a total that the key chooses.
fn partner(position: Int, size: Int, key: u64) -> Int {
  require 0 <= position < size

  claim 0 <= result < size

  total = pick_below(key, size)
  total - position + Int(position > total) * size
}

// Makes each bit of the result depend on every bit of the input. This is SplitMix64's finalizer.
fn mix(bits: u64) -> u64 {
  var mixed = (bits ^ (bits >> 30)) *% 0xbf58_476d_1ce4_e5b9
  mixed = (mixed ^ (mixed >> 27)) *% 0x94d0_49bb_1331_11eb
  mixed ^ (mixed >> 31)
}

// The claims are written in terms of these definitions, which are never compiled.

spec fn Sheet.has(self, spot: Spot) -> Bool {
  0 <= spot.row <= @full_rows
    and 0 <= spot.column < @width
    and (spot.row < @full_rows or spot.column < @left_over)
}

// What `keyed_image` has to return.
spec fn keyed_image_spec(digit: Int, base: Int, key: u64) -> Int {
  require 0 <= digit < base <= Int.max_value()

  claim 0 <= result < base

  sheet = Sheet.new(base)
  sheet.digit_at(sheet.after_rounds(sheet.spot_of(digit), key, round_count))
}

spec fn Sheet.after_rounds(self, spot: Spot, key: u64, rounds: Int) -> Spot {
  require @has(spot), 0 <= rounds <= round_count
  decreases rounds

  claim @has(result)

  if rounds == 0 { return spot }
  @reflect(@after_rounds(spot, key, rounds - 1), key, rounds - 1)
}

// What `keyed_preimage` has to return.
spec fn keyed_preimage_spec(image: Int, base: Int, key: u64) -> Int {
  require 0 <= image < base <= Int.max_value()

  claim 0 <= result < base

  sheet = Sheet.new(base)
  sheet.digit_at(sheet.before_rounds(sheet.spot_of(image), key, round_count))
}

spec fn Sheet.before_rounds(self, spot: Spot, key: u64, rounds: Int) -> Spot {
  require @has(spot), 0 <= rounds <= round_count
  decreases rounds

  claim @has(result)

  if rounds == 0 { return spot }
  @before_rounds(@reflect(spot, key, rounds - 1), key, rounds - 1)
}
