// Undoes a permutation, so that a grid can go from a cell to its indexes. No point depends on this.

part of permutation

// A permutation that's run backward. A sampler doesn't keep these, since their tables would double
// its memory.
pub type Inverse { pub readonly base: Int, order: Order }
  claim @base >= 2
  claim if @order is :listed(digits) {
    digits.size == @base and every digit in digits { digit < @base }
  }

pub fn Permutation.inverse(self) -> Inverse {
  claim result.undoes(self)
  claim never panics

  proof if @order is :keyed(key) { key_is_undone(@base, key) }
  :listed(images) = @order else return Inverse { base: @base, order: @order }
  var digits = List.filled(@base, u16(0))
  for digit, image in images { digits[image] = u16(digit) }

  Inverse { base: @base, order: :listed(digits) }
}

// Returns the digit that the permutation replaces with `image`.
pub fn Inverse.apply(self, image: Int) -> Int {
  require 0 <= image < @base

  claim result == @digit(image)
  claim Sheet.reflect.calls.size <= promised_rounds()
  claim terminates

  match @order {
    :listed(digits) => digits[image]
    :keyed(key) => keyed_preimage(image, @base, key)
  }
}

// The claims are written in terms of these definitions, which are never compiled.

// What an inverse's `apply` returns.
pub spec fn Inverse.digit(self, image: Int) -> Int {
  opaque

  claim 0 <= result < @base

  if not (0 <= image < @base) { return 0 }
  match @order {
    :listed(digits) => Int(digits[image])
    :keyed(key) => keyed_preimage_spec(image, @base, key)
  }
}

pub spec fn Inverse.undoes(self, permutation: Permutation) -> Bool {
  @base == permutation.base
    and every digit in 0..@base { @digit(permutation.image(digit)) == digit }
}
