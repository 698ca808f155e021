// Why a fraction's F64 is below 1, and why centered floats keep their order.

part of fraction

// The highest fraction is 1 - 2^-53, and the prover allows for a little more rounding than that, so
// the last few denominators are worked out one by one.

// No fraction with this denominator rounds to more than its highest one does.
proof fn highest_stays_below_one(denominator: Int) {
  require 1 <= denominator <= largest_denominator

  claim F64(denominator - 1) / F64(denominator) < 1.0

  if denominator > largest_denominator - 128 {
    closest_stay_below_one(largest_denominator - denominator)
  } else {
    prove F64(denominator) - F64(denominator - 1) == 1.0
  }
}

proof fn closest_stay_below_one(gap: Int) {
  require 0 <= gap < 128

  // With each gap as a constant, the division is worked out and not just bounded.
  claim F64(largest_denominator - gap - 1) / F64(largest_denominator - gap) < 1.0
}

// Of two fractions with one denominator, the larger never has the smaller centered float.
pub proof fn centered_floats_keep_order(low: Fraction, high: Fraction) {
  require low.denominator == high.denominator, low.numerator <= high.numerator

  claim low.to_centered_float() <= high.to_centered_float()
  claim low.to_centered_f32() <= high.to_centered_f32()

  centered_f64s_keep_order(low, high)
  centered_f32s_keep_order(low, high)
}

// Each width has two ways to work out a float. Both keep the order, and so does the change from one
// to the other, which is at a center that's a float itself.

proof fn centered_f64s_keep_order(low: Fraction, high: Fraction) {
  require low.denominator == high.denominator, low.numerator <= high.numerator

  claim low.to_centered_float() <= high.to_centered_float()

  if 2 * high.numerator + 1 < high.denominator {
    quotients_keep_order(2 * low.numerator + 1, 2 * high.numerator + 1, high.denominator)
  } else if 2 * low.numerator + 1 < low.denominator {
    // 1/2 is between the two floats.
    f64s_meet_at_half(low)
    f64s_meet_at_half(high)
  } else {
    scaled_floats_keep_order(low.scaled_center(scale), high.scaled_center(scale))
  }
}

proof fn centered_f32s_keep_order(low: Fraction, high: Fraction) {
  require low.denominator == high.denominator, low.numerator <= high.numerator

  claim low.to_centered_f32() <= high.to_centered_f32()

  if high.has_tiny_center() {
    scaled_floats_keep_order(low.scaled_center(tiny_scale), high.scaled_center(tiny_scale))
  } else if low.has_tiny_center() {
    f32s_meet_at_tiny(low)
    f32s_meet_at_tiny(high)
  } else {
    scaled_floats_keep_order(low.scaled_center(scale), high.scaled_center(scale))
  }
}

proof fn quotients_keep_order(low: Int, high: Int, denominator: Int) {
  require 0 < low <= high < denominator <= largest_denominator

  claim F64(low) / F64(denominator) / 2.0 <= F64(high) / F64(denominator) / 2.0
}

proof fn scaled_floats_keep_order(low: Int, high: Int) {
  require 0 < low <= high < scale

  claim F64(low) / F64(scale) <= F64(high) / F64(scale)
  claim F32(low) / F32(scale) <= F32(high) / F32(scale)
  claim F32(low) / F32(tiny_scale) <= F32(high) / F32(tiny_scale)
}

proof fn f64s_meet_at_half(fraction: Fraction) {
  claim if 2 * fraction.numerator + 1 < fraction.denominator {
    fraction.to_centered_float() <= 0.5
  } else {
    fraction.to_centered_float() >= 0.5
  }

  if 2 * fraction.numerator + 1 < fraction.denominator {
    prove F64(2 * fraction.numerator + 1) / F64(fraction.denominator) <= 1.0
  } else {
    prove 1 << 61 <= fraction.scaled_center(scale) <= scale
  }
}

proof fn f32s_meet_at_tiny(fraction: Fraction) {
  claim if fraction.has_tiny_center() {
    fraction.to_centered_f32() <= 1.0 / 4_294_967_296.0
  } else {
    fraction.to_centered_f32() >= 1.0 / 4_294_967_296.0
  }

  if not fraction.has_tiny_center() { prove 1 << 30 <= fraction.scaled_center(scale) <= scale }
}
