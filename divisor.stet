// Divides by a fixed number with a multiplication and a shift, as in Granlund and Montgomery
// (1994). Each digit of an index has to wait for the division before it, so this sets the pace.

pub type Divisor { pub readonly value: Int, multiplier: u64, shift: Shift }
  claim 2 <= @value <= 2 << @shift
  // The multiplier is 2^(64 + shift) / value, rounded up.
  claim 0 <= Int(@multiplier) * @value - (1 << 64) * (1 << @shift) < @value

type Shift = Int where 0 <= it <= 62

pub fn Divisor.new(value: Int) -> Divisor {
  require value >= 2

  claim result.value == value
  claim never panics

  // This is the shift for which 2^shift < value <= 2^(shift + 1).
  shift = (value - 1).bit_width() - 1
  multiplier = (i128(1 << shift) * (1 << 64) + value - 1) / value
  Divisor { value, multiplier: u64(multiplier), shift }
}

pub fn Divisor.quotient(self, number: Int) -> Int {
  require number >= 0

  claim result == number / @value

  proof rounding_is_harmless(number, @value, Int(@multiplier), 1 << @shift)
  Int(u64(number).mul_high(@multiplier) >> @shift)
}

// Rounding the multiplier up adds less than 1 / value to the quotient, which can't reach the next
// whole number.
proof fn rounding_is_harmless(number: Int, value: Int, multiplier: Int, scale: Int) {
  require 0 <= number < 1 << 63, 2 <= value <= 2 * scale, multiplier >= 0
  require 0 <= multiplier * value - (1 << 64) * scale < value

  claim number * multiplier / (1 << 64) / scale == number / value

  whole = (1 << 64) * scale
  excess = multiplier * value - whole
  quotient = number / value

  // What the rounding adds to the product is less than `whole`.
  product_grows(number, excess, (1 << 63) - 1, 2 * scale)

  // The number is between two multiples of the value, and stays there when all three are scaled.
  mul_monotonic(quotient * value, number, whole)

  // That leaves room above it for what the rounding adds.
  mul_monotonic(number + 1, (quotient + 1) * value, whole)

  // So the product is in the same multiple of `whole` as the exact one would be.
  prove quotient * whole <= number * multiplier < (quotient + 1) * whole
}
