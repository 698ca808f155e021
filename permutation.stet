// A random order of the digits of one base.
//
// Users keep a seed and expect the same points later, so every constant here, and the order in
// which random numbers are used, has to stay as it is.

part proofs/permutation

// A table is the quickest to read, but tables for n dimensions take memory in proportion to n
// squared. Those up to this base cover 1,028 dimensions, in about 32 MB.
const largest_table = 1 << 13

// Two digits stay the same distance apart only if they swap in all the same rounds, which is a
// chance of about 2^-16.
const round_count = 16

type Order = listed(List<u16>) | keyed(u64)

pub type Permutation { pub readonly base: Int, order: Order }
  claim @base >= 2
  claim if @order is :listed(images) { @base <= largest_table and is_table(images, @base) }

// Draws a permutation of the digits below `base`. Any random numbers give a valid one.
pub fn Permutation.draw<E>(base: Int, next_random: fn() -> u64 fails E) -> Permutation fails E {
  require base >= 2

  claim if succeeds { result.base == base }

  if base > largest_table { return Permutation { base, order: :keyed(next_random()) } }

  // This is the Fisher-Yates shuffle.
  var images = List.filled_by(base, digit => u16(digit))
  for last in reverse 1..base { images.swap(last, scale(next_random(), last + 1)) }
  Permutation { base, order: :listed(images) }
}

// Returns the digit that takes the place of `digit`.
pub fn Permutation.apply(self, digit: Int) -> Int {
  require 0 <= digit < @base

  claim result == @image(digit)

  // The number of rounds doesn't grow with the base or the digit.
  claim swap_or_not.calls.size <= 16
  claim terminates

  match @order {
    :listed(images) => images[digit]
    :keyed(key) => keyed_image(digit, @base, key)
  }
}

// Follows one digit through the swap-or-not shuffle of Hoang, Morris and Rogaway (2012), which
// needs no table.
fn keyed_image(digit: Int, base: Int, key: u64) -> Int {
  require 0 <= digit < base

  claim result == after_rounds(digit, base, key, round_count)
  claim swap_or_not.calls.size <= round_count

  // A digit could sit out every round, so this first step makes each image equally likely.
  var image = partner(digit, base, key)
  for round in 0..round_count { image = swap_or_not(image, base, mix(key +% u64(round))) }

  image
}

// A permutation that's run backward. A sampler doesn't keep these, since their tables would double
// its memory.
pub type Inverse { pub readonly base: Int, order: Order }
  claim @base >= 2
  claim if @order is :listed(digits) {
    digits.size == @base and every digit in digits { digit < @base }
  }

pub fn Permutation.inverse(self) -> Inverse {
  claim result.undoes(self)
  claim never panics

  proof if @order is :keyed(key) { key_is_undone(@base, key) }
  :listed(images) = @order else return Inverse { base: @base, order: @order }
  var digits = List.filled(@base, u16(0))
  for digit, image in images { digits[image] = u16(digit) }

  Inverse { base: @base, order: :listed(digits) }
}

// Returns the digit that the permutation replaces with `image`.
pub fn Inverse.apply(self, image: Int) -> Int {
  require 0 <= image < @base

  claim result == @digit(image)
  claim swap_or_not.calls.size <= 16
  claim terminates

  match @order {
    :listed(digits) => digits[image]
    :keyed(key) => keyed_digit(image, @base, key)
  }
}

// Each of `keyed_image`'s steps undoes itself, so this takes them in the opposite order.
fn keyed_digit(image: Int, base: Int, key: u64) -> Int {
  require 0 <= image < base

  claim result == before_rounds(image, base, key, round_count)
  claim swap_or_not.calls.size <= round_count

  var digit = image
  for round in reverse 0..round_count { digit = swap_or_not(digit, base, mix(key +% u64(round))) }

  partner(digit, base, key)
}

// Pairs up the digits, and tosses a coin for each pair to decide whether its two trade places.
fn swap_or_not(digit: Int, base: Int, key: u64) -> Int {
  require 0 <= digit < base

  claim 0 <= result < base

  other = partner(digit, base, key)

  // Both digits of a pair have to see the same coin.
  coin = Int(mix(key ^ u64(max(digit, other))) >> 63)

  // An `if` here would be mispredicted half the time.
  digit + coin * (other - digit)
}

// Returns the digit that adds up with this one, modulo the base, to a total that the key chooses.
fn partner(digit: Int, base: Int, key: u64) -> Int {
  require 0 <= digit < base

  claim 0 <= result < base

  total = scale(key, base)
  total - digit + Int(digit > total) * base
}

// Makes each bit of the result depend on every bit of the input. This is SplitMix64's finalizer.
fn mix(bits: u64) -> u64 {
  var mixed = (bits ^ (bits >> 30)) *% 0xbf58_476d_1ce4_e5b9
  mixed = (mixed ^ (mixed >> 27)) *% 0x94d0_49bb_1331_11eb
  mixed ^ (mixed >> 31)
}

// Turns 64 random bits into a number below `limit`. No result's chance is off by more than 2^-64.
// Drawing again would remove that, but would never end for a source that's stuck on one number.
fn scale(bits: u64, limit: Int) -> Int {
  require limit >= 1

  claim 0 <= result < limit
  claim result == Int(bits) * limit / (1 << 64)

  Int(bits.mul_high(u64(limit)))
}

// Whether a table has each of a base's digits once.
spec fn is_table(images: [u16], base: Int) -> Bool {
  images.size == base
    and (every image in images { image < base })
    and images.all_distinct(image => image)
}

// What `apply` returns, for claims that can't call code.
pub spec fn Permutation.image(self, digit: Int) -> Int {
  opaque

  claim 0 <= result < @base

  if not (0 <= digit < @base) { return 0 }
  match @order {
    :listed(images) => Int(images[digit])
    :keyed(key) => after_rounds(digit, @base, key, round_count)
  }
}

spec fn after_rounds(digit: Int, base: Int, key: u64, rounds: Int) -> Int {
  require 0 <= digit < base <= Int.max_value(), 0 <= rounds <= round_count

  claim 0 <= result < base

  if rounds == 0 { return partner(digit, base, key) }
  swap_or_not(after_rounds(digit, base, key, rounds - 1), base, mix(key +% u64(rounds - 1)))
}

// What an inverse's `apply` returns.
pub spec fn Inverse.digit(self, image: Int) -> Int {
  opaque

  claim 0 <= result < @base

  if not (0 <= image < @base) { return 0 }
  match @order {
    :listed(digits) => Int(digits[image])
    :keyed(key) => before_rounds(image, @base, key, round_count)
  }
}

spec fn before_rounds(image: Int, base: Int, key: u64, rounds: Int) -> Int {
  require 0 <= image < base <= Int.max_value(), 0 <= rounds <= round_count
  decreases rounds

  claim 0 <= result < base

  if rounds == 0 { return partner(image, base, key) }
  before_rounds(swap_or_not(image, base, mix(key +% u64(rounds - 1))), base, key, rounds - 1)
}

pub spec fn Inverse.undoes(self, permutation: Permutation) -> Bool {
  @base == permutation.base
    and every digit in 0..@base { @digit(permutation.image(digit)) == digit }
}

// No two digits have the same image.
pub proof fn keeps_digits_apart(permutation: Permutation, a: Int, b: Int) {
  require 0 <= a < permutation.base, 0 <= b < permutation.base, a != b

  claim permutation.image(a) != permutation.image(b)

  if permutation.order is :keyed(key) {
    rounds_keep_apart(a, b, permutation.base, key, round_count)
  }
}
