// Why a part's number gives back the lowest digits of its indexes.

part of axis

// A part's lowest digit is put through an inverse and becomes the highest of `count`, and the rest
// follow it.
spec fn Axis.restored(self, cut: Cut, part: Int, count: Int) -> Int {
  require 0 <= count <= cut.inverses.size
  decreases count

  if count == 0 { return 0 }
  digit = cut.inverses[count - 1].digit(part % @base)
  digit * @base.power(count - 1) + @restored(cut, part / @base, count - 1)
}

// Each level adds the image of the number's next digit to the leading digits.
proof fn leading_digits_grow(axis: Axis, number: Int, count: Int, level: Int) {
  require number >= 0, 1 <= level <= count <= axis.slots.size
  decreases level

  spec digit = number / axis.base.power(level - 1) % axis.base
  claim axis.leading(number, count, level)
    == axis.leading(number, count, level - 1) * axis.base
      + axis.slots[count - level].permutation.image(digit)

  leading_digits_split(axis, number, count, level)
  mirrored_fits(axis, number, count)
  if level > 1 {
    leading_digits_split(axis, number, count, level - 1)
    leading_digits_grow(axis, number / axis.base, count - 1, level - 1)
    divides_in_turn(number, axis.base, axis.base.power(level - 2))
  }
}

proof fn restoring_undoes_mirroring(axis: Axis, cut: Cut, index: Int, level: Int) {
  require index >= 0, axis.is_cut(cut, cut.level()), 0 <= level <= cut.level()
  decreases level

  claim axis.restored(cut, axis.part(index, level), level) == index % axis.base.power(level)

  if level > 0 {
    weight = axis.base.power(level - 1)
    digit = index / weight % axis.base
    image = axis.slots[axis.slots.size - level].permutation.image(digit)
    restoring_undoes_mirroring(axis, cut, index, level - 1)
    part_is_leading_digits(axis, index, level)
    leading_digits_grow(axis, index, axis.slots.size, level)
    division_is_unique(axis.part(index, level), axis.base, axis.part(index, level - 1), image)
    divides_in_turn(index, weight, axis.base)
  }
}

// Dividing by a product is the same as dividing by each factor in turn.
proof fn divides_in_turn(number: Int, first: Int, second: Int) {
  require number >= 0, first >= 1, second >= 1

  claim number / (first * second) == number / first / second
  claim number % (first * second) == number / first % second * first + number % first
}
