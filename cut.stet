// An axis that's cut into equal parts. A part's number is a coordinate's highest digits, which come
// from the index's lowest. So the indexes in a part all leave one remainder when they're divided by
// the number of parts.

part of axis

// The inverses undo the permutations of an index's digits, from its lowest up.
pub type Cut { pub readonly parts: Int, inverses: List<Inverse> }

pub fn Axis.cut(self, level: Size) -> Cut {
  require level <= @digits()

  claim @is_cut(result, level)
  claim never panics

  inverses = List.filled_by(level, at => @slots[@slots.size - 1 - at].permutation.inverse())
  Cut { parts: @base.pow(level), inverses }
}

// Returns the lowest index whose coordinate is in this part of one of the axis's own cuts.
pub fn Axis.first_in_part(self, cut: Cut, part: Int) -> Int {
  require 0 <= part < cut.parts
  proved require @is_cut(cut, cut.level())

  spec level = cut.level()
  claim 0 <= result < cut.parts
  claim every index: Int {
    if index >= 0 and @part(index, level) == part { result == index % cut.parts }
  } by {
    restoring_undoes_mirroring(self, cut, index, level)
  }

  claim Inverse.apply.calls.size <= level and Divisor.quotient.calls.size <= level
  claim never panics

  var rest = part, first = 0
  for at in reverse 0..cut.inverses.size {
    invariant rest >= 0 and 0 <= first < @base.power(level - at)
    invariant first * @base.power(at) + @restored(cut, rest, at) == @restored(cut, part, level)

    proof power_grows_with_exponent(@base, level - at, @slots.size)
    higher = @divisor.quotient(rest)
    first = first * @base + cut.inverses[at].apply(rest - higher * @base)
    rest = higher
  }

  first
}

// The claims are written in terms of these definitions, which are never compiled.

pub spec fn Cut.level(self) -> Int { @inverses.size }

pub spec fn Axis.is_cut(self, cut: Cut, level: Int) -> Bool {
  level == cut.inverses.size
    and level <= @slots.size
    and cut.parts == @base.power(level)
    and every at, inverse in cut.inverses {
      inverse.undoes(@slots[@slots.size - 1 - at].permutation)
    }
}
