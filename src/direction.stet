// Unit vectors in three dimensions.

import math { tau }
import vectors { Vec3, vec3 }
import ./problems { InputProblem }

pub type Direction { pub readonly x: F64, pub readonly y: F64, pub readonly z: F64 }
  claim (@x * @x + @y * @y + @z * @z - 1.0).abs() <= 1e-14

pub Direction is Equal

pub Direction is Shown {
  fn text(self) -> Text { "({@x}, {@y}, {@z})" }
}

// Returns the direction of a vector, which may have any length but 0.
pub fn Direction.new(x: F64, y: F64, z: F64) -> Direction fails InputProblem {
  claim never panics
  claim succeeds
    == (x.is_finite() and y.is_finite() and z.is_finite() and (x != 0.0 or y != 0.0 or z != 0.0))

  if not (x.is_finite() and y.is_finite() and z.is_finite()) { fail :not_finite }
  if x == 0.0 and y == 0.0 and z == 0.0 { fail :zero_length }

  // Dividing by the largest part first keeps the squares from overflowing or vanishing.
  largest = max(x.abs(), max(y.abs(), z.abs()))
  normalize(vec3(ratio(x, largest), ratio(y, largest), ratio(z, largest)))
}

internal fn ratio(part: F64, largest: F64) -> F64 {
  proved require part.abs() <= largest, largest > 0.0, largest.is_finite()

  claim result.abs() <= 1.0
  claim if part.abs() == largest { result.abs() == 1.0 }

  prove if part == largest { part / largest == 1.0 }
  prove if part == -largest { part / largest == -1.0 }
  part / largest
}

// Returns the direction at an angle from +z, and an azimuth that runs from +x toward +y.
pub fn Direction.from_angles(polar: F64, azimuth: F64) -> Direction fails InputProblem {
  claim never panics

  radius = polar.sin_full_range()
  x = radius * azimuth.cos_full_range()
  y = radius * azimuth.sin_full_range()
  Direction(x, y, polar.cos_full_range())
}

pub fn Direction.plus_z() -> Direction { Direction { x: 0.0, y: 0.0, z: 1.0 } }

// Scales a vector whose length is already near 1.
internal fn normalize(v: Vec3<F64>) -> Direction {
  require v.x.abs() <= 2.0, v.y.abs() <= 2.0, v.z.abs() <= 2.0
  require v.x * v.x + v.y * v.y + v.z * v.z >= 0.25

  length = (v.x * v.x + v.y * v.y + v.z * v.z).sqrt()
  Direction { x: v.x / length, y: v.y / length, z: v.z / length }
}

pub fn Direction.vector(self) -> Vec3<F64> { vec3(@x, @y, @z) }

pub fn Direction.opposite(self) -> Direction {
  claim result.x == -@x and result.y == -@y and result.z == -@z

  prove -@x * -@x == @x * @x
  prove -@y * -@y == @y * @y
  prove -@z * -@z == @z * @z
  Direction { x: -@x, y: -@y, z: -@z }
}

// Returns the cosine of the angle between the two directions.
pub fn Direction.dot(self, other: Direction) -> F64 { @vector().dot(other.vector()) }

// Returns the angle between the two directions, from 0 to pi.
pub fn Direction.angle_to(self, other: Direction) -> F64 {
  // The arccosine of the dot product would lose half its digits near 0 and pi.
  2.0 * (@vector() - other.vector()).length().atan2((@vector() + other.vector()).length())
}

// Returns the direction at some angle from this one, given that angle's cosine and sine. `turn`
// says how far around this one it lies, where 1 is a full circle.
internal fn Direction.tilted(self, cosine: F64, sine: F64, turn: F64) -> Direction {
  // These two are at right angles to self and to each other, and are accurate at both poles. See
  // Duff et al., "Building an Orthonormal Basis, Revisited" (2017).
  side = F64.copysign(1.0, @z)
  scale = -1.0 / (side + @z)
  first = vec3(1.0 + side * @x * @x * scale, side * @x * @y * scale, -side * @x)
  second = vec3(@x * @y * scale, side + @y * @y * scale, -@y)

  azimuth = tau * turn
  normalize(@vector() * cosine + first * (sine * azimuth.cos()) + second * (sine * azimuth.sin()))
}
