// Finds how near floats are to a ratio. It works in integers, so that nothing is rounded.

// An F64's lowest bits hold its significand, and those above them hold its exponent plus a bias.
const significand_bits = 52
const exponent_bias = 1023

// Takes a positive float between its two neighbors, in rising order, and returns how far each of
// them is from the ratio. The unit is the lowest bit of the first, over the denominator.
pub fn distances_from(numerator: Int, denominator: Int, floats: [F64; 3]) -> List<i128> {
  exponent = Int(floats[0].bits() >> significand_bits) - exponent_bias
  shift = significand_bits - exponent
  target = i128(numerator) << shift
  floats.map(float => (i128(float.ldexp(shift)) * denominator - target).abs())
}
