// One dimension of the sequence, which turns an index into a coordinate.

import ./fraction { Fraction, largest_denominator }
import ./permutation { Permutation }

// One digit of a coordinate's numerator.
type Place {
  permutation: Permutation,
  // What a 1 in this place is worth.
  weight: Int,
  // What this place and those below it add up to, if the index has only zeros for them. That isn't
  // 0, since zeros are permuted too.
  sum_for_zeros: Int,
}

// The places run from the numerator's lowest to its highest, so the last one gets the index's
// lowest digit.
pub type Axis { pub readonly base: Int, pub readonly denominator: Int, places: List<Place> }

// Draws an axis that has as many digits as a Fraction can hold.
pub fn Axis.draw<E>(base: Int, next_random: fn() -> u64 fails E) -> Axis fails E {
  require base >= 2

  var places = List<Place>(), weight = 1, sum_for_zeros = 0
  while weight <= largest_denominator / base {
    permutation = Permutation.draw(base, next_random)
    sum_for_zeros += permutation.apply(0) * weight
    places.push(Place { permutation, weight, sum_for_zeros })
    weight *= base
  }

  Axis { base, denominator: weight, places }
}

pub fn Axis.digits(self) -> Size { @places.size }

// Returns the coordinate of the point at `index`. Digits that the axis has no place for are
// dropped.
pub fn Axis.coordinate(self, index: Int) -> Fraction {
  require index >= 0

  Fraction { numerator: @mirror(index, @places.size), denominator: @denominator }
}

// Permutes the lowest `count` digits of a number, and returns them in the opposite order.
fn Axis.mirror(self, number: Int, count: Size) -> Int {
  var rest = number, sum = 0
  for at in reverse 0..count {
    place = @places[at]
    if rest == 0 { return sum + place.sum_for_zeros }
    sum += place.permutation.apply(rest % @base) * place.weight
    rest /= @base
  }

  sum
}
