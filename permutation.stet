// A random order of the digits of one base.
//
// Users keep a seed and expect the same points later, so every constant here, and the order in
// which random numbers are used, has to stay as it is.

part proofs/permutation

// A table is the quickest to read, but tables for n dimensions take memory in proportion to n
// squared. Those up to this base cover 1,028 dimensions, in about 32 MB.
const largest_table = 1 << 13

// Two digits keep their distance only while they share a row, and each round along the columns
// parts them but for a chance of 1 in the number of rows. After 6 of those, that's about base^-3,
// which is far below the 1 / base that a true shuffle has.
const round_count = 12

type Order = listed(List<u16>) | keyed(u64)

pub type Permutation { pub readonly base: Int, order: Order }
  claim @base >= 2
  claim if @order is :listed(images) { @base <= largest_table and is_table(images, @base) }

// Draws a permutation of the digits below `base`. Any random numbers give a valid one.
pub fn Permutation.draw<E>(base: Int, next_random: fn() -> u64 fails E) -> Permutation fails E {
  require base >= 2

  claim if succeeds { result.base == base }

  if base > largest_table { return Permutation { base, order: :keyed(next_random()) } }

  // This is the Fisher-Yates shuffle.
  var images = List.filled_by(base, digit => u16(digit))
  for last in reverse 1..base { images.swap(last, scale(next_random(), last + 1)) }
  Permutation { base, order: :listed(images) }
}

// Returns the digit that takes the place of `digit`.
pub fn Permutation.apply(self, digit: Int) -> Int {
  proved require 0 <= digit < @base  // A guard would slow every read of a table.

  claim result == @image(digit)

  // The number of rounds doesn't grow with the base or the digit.
  claim Sheet.reflect.calls.size <= 12
  claim terminates

  match @order {
    :listed(images) => images[digit]
    :keyed(key) => keyed_image(digit, @base, key)
  }
}

// Follows one digit through a shuffle that needs no table. It's a Feistel network, which writes the
// digits in a rough square, and then reflects every row and every column in turn.
fn keyed_image(digit: Int, base: Int, key: u64) -> Int {
  require 0 <= digit < base

  claim result == shuffled(digit, base, key)
  claim Sheet.reflect.calls.size <= round_count

  sheet = Sheet.new(base)
  var spot = sheet.spot_of(digit)
  for round in 0..round_count { spot = sheet.reflect(spot, key, round) }

  sheet.digit_at(spot)
}

// A permutation that's run backward. A sampler doesn't keep these, since their tables would double
// its memory.
pub type Inverse { pub readonly base: Int, order: Order }
  claim @base >= 2
  claim if @order is :listed(digits) {
    digits.size == @base and every digit in digits { digit < @base }
  }

pub fn Permutation.inverse(self) -> Inverse {
  claim result.undoes(self)
  claim never panics

  proof if @order is :keyed(key) { key_is_undone(@base, key) }
  :listed(images) = @order else return Inverse { base: @base, order: @order }
  var digits = List.filled(@base, u16(0))
  for digit, image in images { digits[image] = u16(digit) }

  Inverse { base: @base, order: :listed(digits) }
}

// Returns the digit that the permutation replaces with `image`.
pub fn Inverse.apply(self, image: Int) -> Int {
  require 0 <= image < @base

  claim result == @digit(image)
  claim Sheet.reflect.calls.size <= 12
  claim terminates

  match @order {
    :listed(digits) => digits[image]
    :keyed(key) => keyed_digit(image, @base, key)
  }
}

// Each of `keyed_image`'s rounds undoes itself, so this takes them in the opposite order.
fn keyed_digit(image: Int, base: Int, key: u64) -> Int {
  require 0 <= image < base

  claim result == unshuffled(image, base, key)
  claim Sheet.reflect.calls.size <= round_count

  sheet = Sheet.new(base)
  var spot = sheet.spot_of(image)
  for round in reverse 0..round_count {
    invariant sheet.before_rounds(spot, key, round)
      == sheet.before_rounds(sheet.spot_of(image), key, round_count)

    spot = sheet.reflect(spot, key, round)
  }

  sheet.digit_at(spot)
}

// A base's digits, written in rows. Those that are left over begin one more row, so the first
// `left_over` columns are one longer than the rest.
type Sheet { base: Int, width: Int, full_rows: Int, left_over: Int }
  claim @full_rows >= 0 and 0 <= @left_over < @width
  claim @full_rows * @width + @left_over == @base

data Spot { row: Int, column: Int }

// The width is a power of two that's near the base's square root.
fn Sheet.new(base: Int) -> Sheet {
  require base >= 1

  claim result.base == base

  width = 1 << (base.bit_width() / 2)
  Sheet { base, width, full_rows: base / width, left_over: base % width }
}

fn Sheet.spot_of(self, digit: Int) -> Spot {
  require 0 <= digit < @base

  claim @has(result)

  Spot { row: digit / @width, column: digit % @width }
}

fn Sheet.digit_at(self, spot: Spot) -> Int {
  proved require @has(spot)

  claim 0 <= result < @base

  spot.row * @width + spot.column
}

// Moves a spot along its row in an even round, and along its column in an odd one. Each row and
// column has its own key, so digits that don't share one move independently.
fn Sheet.reflect(self, spot: Spot, key: u64, round: Int) -> Spot {
  require round >= 0
  proved require @has(spot)

  claim @has(result)

  round_key = mix(key +% u64(round))
  if round % 2 == 0 {
    size = if spot.row < @full_rows { @width } else { @left_over }
    Spot { ..spot, column: partner(spot.column, size, mix(round_key ^ u64(spot.row))) }
  } else {
    size = @full_rows + Int(spot.column < @left_over)
    Spot { ..spot, row: partner(spot.row, size, mix(round_key ^ u64(spot.column))) }
  }
}

// Returns the position that adds up with this one, modulo `size`, to a total that the key chooses.
fn partner(position: Int, size: Int, key: u64) -> Int {
  require 0 <= position < size

  claim 0 <= result < size

  total = scale(key, size)
  total - position + Int(position > total) * size
}

// Makes each bit of the result depend on every bit of the input. This is SplitMix64's finalizer.
fn mix(bits: u64) -> u64 {
  var mixed = (bits ^ (bits >> 30)) *% 0xbf58_476d_1ce4_e5b9
  mixed = (mixed ^ (mixed >> 27)) *% 0x94d0_49bb_1331_11eb
  mixed ^ (mixed >> 31)
}

// Turns 64 random bits into a number below `limit`. No result's chance is off by more than 2^-64.
// Drawing again would remove that, but would never end for a source that's stuck on one number.
fn scale(bits: u64, limit: Int) -> Int {
  require limit >= 1

  claim 0 <= result < limit
  claim result == Int(bits) * limit / (1 << 64)

  Int(bits.mul_high(u64(limit)))
}

// Whether a table has each of a base's digits once.
spec fn is_table(images: [u16], base: Int) -> Bool {
  images.size == base
    and (every image in images { image < base })
    and images.all_distinct(image => image)
}

// What `apply` returns, for claims that can't call code.
pub spec fn Permutation.image(self, digit: Int) -> Int {
  opaque

  claim 0 <= result < @base

  if not (0 <= digit < @base) { return 0 }
  match @order {
    :listed(images) => Int(images[digit])
    :keyed(key) => shuffled(digit, @base, key)
  }
}

spec fn Sheet.has(self, spot: Spot) -> Bool {
  0 <= spot.row <= @full_rows
    and 0 <= spot.column < @width
    and (spot.row < @full_rows or spot.column < @left_over)
}

spec fn shuffled(digit: Int, base: Int, key: u64) -> Int {
  require 0 <= digit < base <= Int.max_value()

  claim 0 <= result < base

  sheet = Sheet.new(base)
  sheet.digit_at(sheet.after_rounds(sheet.spot_of(digit), key, round_count))
}

spec fn Sheet.after_rounds(self, spot: Spot, key: u64, rounds: Int) -> Spot {
  require @has(spot), 0 <= rounds <= round_count
  decreases rounds

  claim @has(result)

  if rounds == 0 { return spot }
  @reflect(@after_rounds(spot, key, rounds - 1), key, rounds - 1)
}

// What an inverse's `apply` returns.
pub spec fn Inverse.digit(self, image: Int) -> Int {
  opaque

  claim 0 <= result < @base

  if not (0 <= image < @base) { return 0 }
  match @order {
    :listed(digits) => Int(digits[image])
    :keyed(key) => unshuffled(image, @base, key)
  }
}

spec fn unshuffled(image: Int, base: Int, key: u64) -> Int {
  require 0 <= image < base <= Int.max_value()

  claim 0 <= result < base

  sheet = Sheet.new(base)
  sheet.digit_at(sheet.before_rounds(sheet.spot_of(image), key, round_count))
}

spec fn Sheet.before_rounds(self, spot: Spot, key: u64, rounds: Int) -> Spot {
  require @has(spot), 0 <= rounds <= round_count
  decreases rounds

  claim @has(result)

  if rounds == 0 { return spot }
  @before_rounds(@reflect(spot, key, rounds - 1), key, rounds - 1)
}

pub spec fn Inverse.undoes(self, permutation: Permutation) -> Bool {
  @base == permutation.base
    and every digit in 0..@base { @digit(permutation.image(digit)) == digit }
}

// No two digits have the same image.
pub proof fn keeps_digits_apart(permutation: Permutation, a: Int, b: Int) {
  require 0 <= a < permutation.base, 0 <= b < permutation.base, a != b

  claim permutation.image(a) != permutation.image(b)

  if permutation.order is :keyed(key) { key_is_undone(permutation.base, key) }
}
