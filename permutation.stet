// A random order of the digits of one base.

pub const largest_base = 1 << 16

pub type Permutation { images: List<u16> }

// Draws a permutation of the digits below `base`. Any random numbers give a valid one.
pub fn Permutation.draw<E>(base: Int, next_random: fn() -> u64 fails E) -> Permutation fails E {
  require 2 <= base <= largest_base

  // This is the Fisher-Yates shuffle.
  var images = List.filled_by(base, digit => u16(digit))
  for last in reverse 1..base { images.swap(last, scale(next_random(), last + 1)) }
  Permutation { images }
}

// Returns the digit that takes the place of `digit`.
pub fn Permutation.apply(self, digit: Int) -> Int { @images[digit] }

// Turns 64 random bits into a number below `limit`. No result's chance is off by more than 2^-64.
// Drawing again would remove that, but would never end for a source that's stuck on one number.
fn scale(bits: u64, limit: Int) -> Int {
  require limit >= 1

  Int(bits.mul_high(u64(limit)))
}
