// One dimension of the sequence, which turns an index into a coordinate.

part cut, proofs/axis, proofs/cut

import ./divisor { Divisor }
import ./fraction { Fraction, largest_denominator }
import ./permutation { Inverse, Permutation, keeps_digits_apart }

// The position of one digit in a coordinate's numerator.
type Slot {
  permutation: Permutation,
  // What a 1 in this slot is worth.
  weight: Int,
  // What this slot and those below it add up to, if the index has only zeros for them. That isn't
  // 0, since zeros are permuted too.
  sum_for_zeros: Int,
}

// The slots run from the numerator's lowest to its highest, so the last one gets the index's
// lowest digit.
pub type Axis {
  pub readonly base: Int,
  pub readonly denominator: Int,
  divisor: Divisor,
  slots: List<Slot>,
}
  claim @base >= 2 and @divisor.value == @base and @slots.size >= 1
  claim @denominator == @base.power(@slots.size)
  claim @denominator <= largest_denominator < @denominator * @base
  claim are_slots(@slots, @base)

// Draws an axis that has as many digits as a Fraction can hold.
pub fn Axis.draw<E>(base: Int, next_random: fn() -> u64 fails E) -> Axis fails E {
  require 2 <= base <= largest_denominator

  claim if succeeds { result.base == base }
  claim never panics

  var slots = List<Slot>(), weight = 1, sum_for_zeros = 0
  while weight <= largest_denominator / base {
    invariant 1 <= weight <= largest_denominator and weight == base.power(slots.size)
    invariant are_slots(slots, base) and sum_for_zeros == zeros_below(slots, slots.size)
    invariant 0 <= sum_for_zeros < weight

    permutation = Permutation.draw(base, next_random)
    sum_for_zeros += permutation.apply(0) * weight
    slots.push(Slot { permutation, weight, sum_for_zeros })
    weight *= base
  }

  Axis { base, denominator: weight, divisor: Divisor.new(base), slots }
}

pub fn Axis.digits(self) -> Size { @slots.size }

// Returns the coordinate of the point at `index`. Digits that the axis has no slot for are
// dropped.
pub fn Axis.coordinate(self, index: Int) -> Fraction {
  require index >= 0

  claim result.numerator == @numerator(index) and result.denominator == @denominator
  claim Permutation.apply.calls.size <= @digits() and Divisor.quotient.calls.size <= @digits()
  claim never panics

  proof mirrored_fits(self, index, @slots.size)
  Fraction { numerator: @mirror(index, @slots.size), denominator: @denominator }
}

// An index that's partly mirrored. Most steps change only its lowest digit, so what the other
// digits add up to is kept.
pub type Progress { lowest_digit: Int, sum_of_others: Int }

pub fn Axis.progress_at(self, index: Int) -> Progress {
  require index >= 0

  claim @is_progress_at(result, index)
  claim Permutation.apply.calls.size <= @digits() and Divisor.quotient.calls.size <= @digits()

  higher = @divisor.quotient(index)
  Progress { lowest_digit: index - higher * @base, sum_of_others: @mirror(higher, @slots.size - 1) }
}

// Returns the progress at `index`, given that at the index before it.
pub fn Axis.step(self, previous: Progress, index: Int) -> Progress {
  require index >= 1

  claim if @is_progress_at(previous, index - 1) { @is_progress_at(result, index) }
  claim Permutation.apply.calls.size <= @digits() and Divisor.quotient.calls.size <= @digits()

  // Only a carry changes the other digits, so no other step may work on them.
  claim if @is_progress_at(previous, index - 1) and index % @base != 0 {
    Permutation.apply.calls.size == 0 and Divisor.quotient.calls.size == 0
  }

  if previous.lowest_digit == @base - 1 { return @progress_at(index) }
  Progress { ..previous, lowest_digit: previous.lowest_digit + 1 }
}

// Returns the coordinate for the index that `progress` is at.
pub fn Axis.finish(self, progress: Progress) -> Fraction {
  proved require any index: Int { @is_progress_at(progress, index) }

  claim result.denominator == @denominator
  claim every index: Int {
    if @is_progress_at(progress, index) { result.numerator == @numerator(index) }
  }

  claim never panics

  prove every index: Int {
    @mirrored(index / @base, @slots.size - 1) < @base.power(@slots.size - 1)
      and @mirrored(index / @base, @slots.size - 1) >= 0
  } by {
    mirrored_fits(self, index / @base, @slots.size - 1)
  }

  highest = @slots[@slots.size - 1]
  lead = highest.permutation.apply(progress.lowest_digit) * highest.weight
  Fraction { numerator: lead + progress.sum_of_others, denominator: @denominator }
}

// Permutes the lowest `count` digits of a number, and returns them in the opposite order.
fn Axis.mirror(self, number: Int, count: Size) -> Int {
  require number >= 0, count <= @slots.size

  claim result == @mirrored(number, count)
  claim Permutation.apply.calls.size <= count and Divisor.quotient.calls.size <= count
  claim never panics

  proof mirrored_fits(self, number, count)
  proof power_grows_with_exponent(@base, count, @slots.size)
  var rest = number, sum = 0
  for at in reverse 0..count {
    invariant rest >= 0 and sum >= 0 and sum + @mirrored(rest, at) == @mirrored(number, count)

    proof zeros_are_mirrored(self, at + 1)
    proof mirrored_fits(self, rest / @base, at)
    slot = @slots[at]
    if rest == 0 { return sum + slot.sum_for_zeros }
    higher = @divisor.quotient(rest)
    sum += slot.permutation.apply(rest - higher * @base) * slot.weight
    rest = higher
  }

  sum
}

// The claims are written in terms of these definitions, which are never compiled.

pub spec fn Axis.numerator(self, index: Int) -> Int { @mirrored(index, @slots.size) }

// A number's lowest digit is permuted and becomes the highest of `count`, and the rest follow it.
spec fn Axis.mirrored(self, number: Int, count: Int) -> Int {
  require 0 <= count <= @slots.size
  decreases count

  if count == 0 { return 0 }
  digit = @slots[count - 1].permutation.image(number % @base)
  digit * @base.power(count - 1) + @mirrored(number / @base, count - 1)
}

pub spec fn Axis.is_progress_at(self, progress: Progress, index: Int) -> Bool {
  index >= 0
    and progress.lowest_digit == index % @base
    and progress.sum_of_others == @mirrored(index / @base, @slots.size - 1)
}

spec fn are_slots(slots: [Slot], base: Int) -> Bool {
  every at, slot in slots {
    slot.permutation.base == base
      and slot.weight == base.power(at)
      and slot.sum_for_zeros == zeros_below(slots, at) + slot.permutation.image(0) * slot.weight
  }
}

spec fn zeros_below(slots: [Slot], at: Int) -> Int {
  if 1 <= at <= slots.size { slots[at - 1].sum_for_zeros } else { 0 }
}

// Which of `base` to the power `level` equal parts of the axis a point is in.
pub spec fn Axis.part(self, index: Int, level: Int) -> Int {
  @numerator(index) * @base.power(level) / @denominator
}

pub proof fn part_is_on_axis(axis: Axis, index: Int, level: Int) {
  claim 0 <= axis.part(index, level) < axis.base.power(level)

  mirrored_fits(axis, index, axis.slots.size)
}

// Two points share a part only if the number of parts divides the distance between their indexes.
pub proof fn parts_repeat_slowly(axis: Axis, a: Int, b: Int, level: Int) {
  require 0 <= a <= b, 0 <= level <= axis.digits(), axis.part(a, level) == axis.part(b, level)

  claim (b - a) % axis.base.power(level) == 0

  part_is_leading_digits(axis, a, level)
  leading_digits_fix_remainder(axis, a, b, axis.slots.size, level)
}

// Each part of a finer level lies within one part of a coarser level.
pub proof fn parts_nest(axis: Axis, index: Int, coarse: Int, fine: Int) {
  require 0 <= coarse <= fine <= axis.digits()

  claim axis.part(index, coarse) == axis.part(index, fine) / axis.base.power(fine - coarse)

  count = axis.slots.size
  part_is_leading_digits(axis, index, coarse)
  part_is_leading_digits(axis, index, fine)
  power_of_sum(axis.base, count - fine, fine - coarse)
}
