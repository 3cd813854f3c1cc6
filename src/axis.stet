// Lines through the origin, which have no head or tail.

import ./direction { Direction }
import ./numbers { fine_length }
import ./problems { InputProblem }

// `direction` is whichever end has a positive z, or if z is 0 then y, and then x.
pub type Axis { pub readonly direction: Direction }

pub Axis is Equal

pub Axis is Shown {
  fn text(self) -> Text { "±{@direction}" }
}

// Returns the axis along a vector, which may have any length but 0.
pub fn Axis.new(x: F64, y: F64, z: F64) -> Axis fails InputProblem {
  Axis.along(Direction(x, y, z))
}

// A direction and its opposite give equal axes.
pub fn Axis.along(end: Direction) -> Axis {
  claim result.direction == end or result.direction == end.opposite()

  deciding_part = if end.z != 0.0 { end.z } else if end.y != 0.0 { end.y } else { end.x }
  Axis { direction: if deciding_part > 0.0 { end } else { end.opposite() } }
}

// Returns the angle between the two lines, from 0 to pi / 2.
pub fn Axis.angle_to(self, other: Axis) -> F64 {
  (from, to) = (@direction.vector(), other.direction.vector())
  sine = fine_length(from.cross(to))
  sine.atan2(from.dot(to).abs())
}

pub proof fn an_axis_has_no_head(end: Direction) {
  claim Axis.along(end) == Axis.along(end.opposite())
}
