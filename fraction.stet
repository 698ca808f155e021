// A coordinate's exact value.

part proofs/fraction

// An F64 holds every integer up to this one exactly.
pub const largest_denominator = 1 << 53

// Any center times `scale` fits in an Int. A tiny one, which is under 2^-32, would keep too few
// bits that way, and has room for `tiny_scale`.
const scale = 1 << 62
const tiny_scale = 1 << 94

const highest_f64_below_one = 1.0 - F64.epsilon() / 2.0
const highest_f32_below_one = 1.0 - F32.epsilon() / 2.0

// An exact number that's at least 0 and less than 1. It isn't reduced, so all the coordinates on
// one axis have the same denominator, and can be compared by their numerators.
pub data Fraction { numerator: Int, denominator: Int }
  where 0 <= numerator < denominator <= largest_denominator

Fraction is Shown {
  fn text(self) -> Text { "{@numerator}/{@denominator}" }
}

// Cuts the range from 0 to 1 into this many equal parts, and returns the one that the fraction is
// in, counting from 0. A boundary belongs to the part above it. Nothing is rounded on the way.
pub fn Fraction.part(self, parts: Int) -> Int {
  require parts >= 1

  claim result == @numerator * parts / @denominator
  claim 0 <= result < parts
  claim never panics

  Int(i128(@numerator) * parts / @denominator)
}

// Returns the nearest F64, which is always less than 1. It may be just across a boundary from the
// fraction itself, so use `part` to find a cell.
pub fn Fraction.to_float(self) -> F64 {
  claim 0.0 <= result < 1.0

  // It's off by no more than one rounding, which is 2^-53 or 1.1102e-16 of its value. `mul_add`
  // doesn't round the product, so it finds that error.
  claim result.mul_add(F64(@denominator), -F64(@numerator)).abs() <= F64(@numerator) * 1.111e-16
  claim never panics

  proof highest_stays_below_one(@denominator)
  F64(@numerator) / F64(@denominator)
}

// Rounds down to a multiple of 2^-24. The nearest F32 could be 1, and this never is.
pub fn Fraction.to_f32(self) -> F32 {
  claim 0.0 <= result < 1.0
  claim (F64(result) - F64(@numerator) / F64(@denominator)).abs() <= 2e-7
  claim never panics

  F32(@part(1 << 24)) / 16_777_216.0
}

// A fraction stands for the step from its numerator to the next, and its center is the middle of
// that. This returns the F64 that's nearest to the center, or the even one in a tie. It's never 0,
// and where the nearest would be 1, it's the highest F64 below that.
pub fn Fraction.to_centered_float(self) -> F64 {
  claim 0.0 < result < 1.0
  claim @is_near_center(result, 1e-15)
  claim terminates
  claim never panics
  claim never allocates

  // Below 1/2, an F64 holds this number exactly, so only the first division rounds.
  half_steps = 2 * @numerator + 1
  if half_steps < @denominator { return F64(half_steps) / F64(@denominator) / 2.0 }
  min(F64(@scaled_center(scale)) / F64(scale), highest_f64_below_one)
}

// The same as `to_centered_float`, for an F32. Converting that F64 would round twice, which can
// give another F32, or 1.
pub fn Fraction.to_centered_f32(self) -> F32 {
  claim 0.0 < result < 1.0
  claim @is_near_center(result, 2e-7)
  claim terminates
  claim never panics
  claim never allocates

  if @has_tiny_center() { return F32(@scaled_center(tiny_scale)) / F32(tiny_scale) }
  min(F32(@scaled_center(scale)) / F32(scale), highest_f32_below_one)
}

fn Fraction.has_tiny_center(self) -> Bool { i128(2 * @numerator + 1) << 31 < @denominator }

// Returns the center times a power of 2, rounded to odd: if that isn't a whole number, it gives the
// odd one next to it. As long as this has two bits more than a float does, it can't look like a tie
// unless it is one, so converting it gives the same float as rounding just once would.
fn Fraction.scaled_center(self, factor: i128) -> Int {
  proved require factor == scale or (factor == tiny_scale and @has_tiny_center())

  spec error = result * 2 * @denominator - (2 * @numerator + 1) * factor
  claim error == 0 or (result % 2 == 1 and error.abs() < 2 * @denominator)
  claim 0 < result < scale
  claim terminates
  claim never panics

  half = (2 * @numerator + 1) * (factor / 4)
  Int(2 * (half / @denominator) + (half % @denominator).sign())
}

// Whether a float is off by no more than this share of the center. It's only for claims.
spec fn Fraction.is_near_center(self, float: F64, tolerance: F64) -> Bool {
  center = (2.0 * F64(@numerator) + 1.0) / (2.0 * F64(@denominator))
  (float - center).abs() <= center * tolerance
}
