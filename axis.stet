// One dimension of the sequence, which turns an index into a coordinate.

import ./divisor { Divisor }
import ./fraction { Fraction, largest_denominator }
import ./permutation { Permutation }

// One digit of a coordinate's numerator.
type Place {
  permutation: Permutation,
  // What a 1 in this place is worth.
  weight: Int,
  // What this place and those below it add up to, if the index has only zeros for them. That isn't
  // 0, since zeros are permuted too.
  sum_for_zeros: Int,
}

// The places run from the numerator's lowest to its highest, so the last one gets the index's
// lowest digit.
pub type Axis {
  pub readonly base: Int,
  pub readonly denominator: Int,
  divisor: Divisor,
  places: List<Place>,
}

// Draws an axis that has as many digits as a Fraction can hold.
pub fn Axis.draw<E>(base: Int, next_random: fn() -> u64 fails E) -> Axis fails E {
  require 2 <= base <= largest_denominator

  var places = List<Place>(), weight = 1, sum_for_zeros = 0
  while weight <= largest_denominator / base {
    permutation = Permutation.draw(base, next_random)
    sum_for_zeros += permutation.apply(0) * weight
    places.push(Place { permutation, weight, sum_for_zeros })
    weight *= base
  }

  Axis { base, denominator: weight, divisor: Divisor.new(base), places }
}

pub fn Axis.digits(self) -> Size { @places.size }

// Returns the coordinate of the point at `index`. Digits that the axis has no place for are
// dropped.
pub fn Axis.coordinate(self, index: Int) -> Fraction {
  require index >= 0

  Fraction { numerator: @mirror(index, @places.size), denominator: @denominator }
}

// An index that's partly mirrored. Most steps change only its lowest digit, so what the other
// digits add up to is kept.
pub type Progress { lowest_digit: Int, sum_of_others: Int }

pub fn Axis.progress_at(self, index: Int) -> Progress {
  require index >= 0

  higher = @divisor.quotient(index)
  Progress {
    lowest_digit: index - higher * @base,
    sum_of_others: @mirror(higher, @places.size - 1),
  }
}

// Returns the progress at `index`, given that at the index before it.
pub fn Axis.step(self, previous: Progress, index: Int) -> Progress {
  require index >= 1

  if previous.lowest_digit == @base - 1 { return @progress_at(index) }
  Progress { ..previous, lowest_digit: previous.lowest_digit + 1 }
}

// Returns the coordinate for the index that `progress` is at.
pub fn Axis.finish(self, progress: Progress) -> Fraction {
  highest = @places[@places.size - 1]
  lead = highest.permutation.apply(progress.lowest_digit) * highest.weight
  Fraction { numerator: lead + progress.sum_of_others, denominator: @denominator }
}

// Permutes the lowest `count` digits of a number, and returns them in the opposite order.
fn Axis.mirror(self, number: Int, count: Size) -> Int {
  var rest = number, sum = 0
  for at in reverse 0..count {
    place = @places[at]
    if rest == 0 { return sum + place.sum_for_zeros }
    higher = @divisor.quotient(rest)
    sum += place.permutation.apply(rest - higher * @base) * place.weight
    rest = higher
  }

  sum
}
