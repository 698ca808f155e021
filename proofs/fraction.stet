// Why a fraction's F64 is below 1. The highest fraction is 1 - 2^-53, and the prover allows for a
// little more rounding than that, so the last few denominators are worked out one by one.

part of fraction

// No fraction with this denominator rounds to more than its highest one does.
proof fn highest_stays_below_one(denominator: Int) {
  require 1 <= denominator <= largest_denominator

  claim F64(denominator - 1) / F64(denominator) < 1.0

  if denominator > largest_denominator - 128 {
    closest_stay_below_one(largest_denominator - denominator)
  } else {
    prove F64(denominator) - F64(denominator - 1) == 1.0
  }
}

proof fn closest_stay_below_one(gap: Int) {
  require 0 <= gap < 128

  // With each gap as a constant, the division is worked out and not just bounded.
  claim F64(largest_denominator - gap - 1) / F64(largest_denominator - gap) < 1.0
}
