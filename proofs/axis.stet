// Facts about mirrored digits.

part of axis

proof fn zeros_are_mirrored(axis: Axis, count: Int) {
  require 0 <= count <= axis.places.size

  claim zeros_below(axis.places, count) == axis.mirrored(0, count)

  if count > 0 { zeros_are_mirrored(axis, count - 1) }
}

proof fn next_number(number: Int, base: Int) {
  require number >= 0, base >= 2

  claim if number % base != base - 1 {
    (number + 1) / base == number / base and (number + 1) % base == number % base + 1
  }

  if number % base != base - 1 {
    division_is_unique(number + 1, base, number / base, number % base + 1)
  }
}

proof fn mirrored_fits(axis: Axis, number: Int, count: Int) {
  require 0 <= count <= axis.places.size

  claim 0 <= axis.mirrored(number, count) < axis.base.power(count)

  if count > 0 {
    mirrored_fits(axis, number / axis.base, count - 1)
    digit = axis.places[count - 1].permutation.image(number % axis.base)
    product_grows(digit, axis.base.power(count - 1), axis.base - 1, axis.base.power(count - 1))
  }
}
