// An axis that's cut into equal parts. A part's number is a coordinate's highest digits, which come
// from the index's lowest. So the indexes in a part all leave one remainder when they're divided by
// the number of parts.

part of axis

// The inverses undo the permutations of an index's digits, from its lowest up.
pub type Cut { pub readonly parts: Int, inverses: List<Inverse> }

pub fn Axis.cut(self, level: Size) -> Cut {
  require level <= @digits()

  inverses = List.filled_by(level, at => @places[@places.size - 1 - at].permutation.inverse())
  Cut { parts: @base.pow(level), inverses }
}

// Returns the lowest index whose coordinate is in this part of one of the axis's own cuts.
pub fn Axis.first_in_part(self, cut: Cut, part: Int) -> Int {
  require 0 <= part < cut.parts

  var rest = part, index = 0
  for at in reverse 0..cut.inverses.size {
    higher = @divisor.quotient(rest)
    index = index * @base + cut.inverses[at].apply(rest - higher * @base)
    rest = higher
  }

  index
}
