// An axis that's cut into equal parts, by a coordinate's highest digits.

part of axis

pub type Cut { pub readonly parts: Int }

pub fn Axis.cut(self, level: Size) -> Cut {
  require level <= @digits()

  Cut { parts: @base.pow(level) }
}
