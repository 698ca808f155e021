// Divides by a fixed number with a multiplication and a shift, as in Granlund and Montgomery
// (1994). Each digit of an index has to wait for the division before it, so this sets the pace.

pub type Divisor { pub readonly value: Int, multiplier: u64, shift: Shift }

type Shift = Int where 0 <= it <= 62

pub fn Divisor.new(value: Int) -> Divisor {
  require value >= 2

  // This is the shift for which 2^shift < value <= 2^(shift + 1).
  shift = (value - 1).bit_width() - 1
  multiplier = ((i128(1) << (64 + shift)) + value - 1) / value
  Divisor { value, multiplier: u64(multiplier), shift }
}

// Returns `number / value`.
pub fn Divisor.quotient(self, number: Int) -> Int {
  require number >= 0

  Int(u64(number).mul_high(@multiplier) >> @shift)
}
