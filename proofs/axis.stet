// Facts about mirrored digits.

part of axis

proof fn zeros_are_mirrored(axis: Axis, count: Int) {
  require 0 <= count <= axis.slots.size

  claim zeros_below(axis.slots, count) == axis.mirrored(0, count)

  if count > 0 { zeros_are_mirrored(axis, count - 1) }
}

proof fn mirrored_fits(axis: Axis, number: Int, count: Int) {
  require 0 <= count <= axis.slots.size

  claim 0 <= axis.mirrored(number, count) < axis.base.power(count)

  if count > 0 { mirrored_fits(axis, number / axis.base, count - 1) }
}

// The highest `level` digits of `mirrored(number, count)`.
spec fn Axis.leading(self, number: Int, count: Int, level: Int) -> Int {
  require 0 <= level <= count <= @slots.size

  @mirrored(number, count) / @base.power(count - level)
}

proof fn part_is_leading_digits(axis: Axis, index: Int, level: Int) {
  require 0 <= level <= axis.slots.size

  claim axis.part(index, level) == axis.leading(index, axis.slots.size, level)

  numerator = axis.numerator(index)
  parts = axis.base.power(level)
  width = axis.base.power(axis.slots.size - level)
  mirrored_fits(axis, index, axis.slots.size)
  power_of_sum(axis.base, level, axis.slots.size - level)
  division_is_unique(numerator * parts, parts * width, numerator / width, numerator % width * parts)
}

// The first leading digit is the image of the number's lowest, and the others come from the rest.
proof fn leading_digits_split(axis: Axis, number: Int, count: Int, level: Int) {
  require 1 <= level <= count <= axis.slots.size

  spec first = axis.slots[count - 1].permutation.image(number % axis.base)
  spec others = axis.leading(number / axis.base, count - 1, level - 1)
  spec weight = axis.base.power(level - 1)
  claim axis.leading(number, count, level) / weight == first
  claim axis.leading(number, count, level) % weight == others

  width = axis.base.power(count - level)
  rest = axis.mirrored(number / axis.base, count - 1)
  mirrored_fits(axis, number / axis.base, count - 1)
  power_of_sum(axis.base, level - 1, count - level)
  division_is_unique(axis.mirrored(number, count), width, first * weight + others, rest % width)
}

proof fn leading_digits_fix_remainder(axis: Axis, a: Int, b: Int, count: Int, level: Int) {
  require 0 <= a <= b, 0 <= level <= count <= axis.slots.size
  require axis.leading(a, count, level) == axis.leading(b, count, level)
  decreases level

  claim (b - a) % axis.base.power(level) == 0

  if level > 0 {
    base = axis.base
    leading_digits_split(axis, a, count, level)
    leading_digits_split(axis, b, count, level)
    if a % base != b % base {
      keeps_digits_apart(axis.slots[count - 1].permutation, a % base, b % base)
    }

    // Their lowest digits have the same image, so they're the same digit.
    prove a % base == b % base
    leading_digits_fix_remainder(axis, a / base, b / base, count - 1, level - 1)
  }
}
