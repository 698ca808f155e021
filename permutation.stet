// A random order of the digits of one base. It's a table in the dimensions 0 to 1,027
// (table_shuffle.stet), and comes from a key in the later ones (keyed_shuffle.stet).
//
// Users keep a seed and expect the same points later. Both kinds depend on `largest_table` and
// `pick_below`, and on the order in which random numbers are used, so none of those may change.

part table_shuffle, keyed_shuffle, inverse, proofs/keyed_shuffle

// A table is the quickest to read, but tables for n dimensions take memory in proportion to n
// squared. Those up to this base cover 1,028 dimensions, in about 32 MB.
const largest_table = 1 << 13

type Order = listed(List<u16>) | keyed(u64)

pub type Permutation { pub readonly base: Int, order: Order }
  claim @base >= 2
  claim if @order is :listed(images) { @base <= largest_table and is_table(images, @base) }

// Draws a permutation of the digits below `base`. Any random numbers give a valid one.
pub fn Permutation.draw<E>(base: Int, next_random: fn() -> u64 fails E) -> Permutation fails E {
  require base >= 2

  claim if succeeds { result.base == base }

  if base > largest_table { return Permutation { base, order: :keyed(next_random()) } }
  Permutation { base, order: :listed(draw_table(base, next_random)) }
}

// Returns the digit that replaces `digit`.
pub fn Permutation.apply(self, digit: Int) -> Int {
  proved require 0 <= digit < @base  // A guard would slow every read of a table.

  claim result == @image(digit)

  // The number of rounds doesn't grow with the base or the digit.
  claim Sheet.reflect.calls.size <= promised_rounds()
  claim terminates

  match @order {
    :listed(images) => images[digit]
    :keyed(key) => keyed_image(digit, @base, key)
  }
}

// Turns 64 random bits into a number below `limit`. No result's chance is off by more than 2^-64.
// Drawing again would remove that, but would never end for a source that's stuck on one number.
fn pick_below(bits: u64, limit: Int) -> Int {
  require limit >= 1

  claim 0 <= result < limit
  claim result == Int(bits) * limit / (1 << 64)

  Int(bits.mul_high(u64(limit)))
}

// The claims are written in terms of these definitions, which are never compiled.

// README.md promises that a lookup takes no more rounds than this. It mustn't be written as
// `round_count`, or the code would set its own limit, and more rounds would still be proved.
spec fn promised_rounds() -> Int { 12 }

// What `apply` returns, for claims that can't call code.
pub spec fn Permutation.image(self, digit: Int) -> Int {
  opaque

  claim 0 <= result < @base

  if not (0 <= digit < @base) { return 0 }
  match @order {
    :listed(images) => Int(images[digit])
    :keyed(key) => keyed_image_spec(digit, @base, key)
  }
}

// No two digits have the same image.
pub proof fn keeps_digits_apart(permutation: Permutation, a: Int, b: Int) {
  require 0 <= a < permutation.base, 0 <= b < permutation.base, a != b

  claim permutation.image(a) != permutation.image(b)

  if permutation.order is :keyed(key) { key_is_undone(permutation.base, key) }
}
