// Unit vectors in three dimensions.

part direction_lemmas

import math { tau }
import vectors { Vec3, vec3 }
import ./circle { cosine_and_sine, is_on_circle, scaled_circle }
import ./matrices { Matrix, is_orthonormal }
import ./numbers { fine_length, ratio, tiny }
import ./problems { InputProblem, length_is_far_off, math_is_inaccurate }

pub type Direction { pub readonly x: F64, pub readonly y: F64, pub readonly z: F64 }
  claim (@x * @x + @y * @y + @z * @z - 1.0).abs() <= 1e-14

pub Direction is Equal

pub Direction is Shown {
  fn text(self) -> Text { "({@x}, {@y}, {@z})" }
}

// Returns the direction of a vector, which may have any length but 0.
pub fn Direction.new(x: F64, y: F64, z: F64) -> Direction fails InputProblem {
  claim never panics
  claim succeeds
    == (x.is_finite() and y.is_finite() and z.is_finite() and (x != 0.0 or y != 0.0 or z != 0.0))

  if not (x.is_finite() and y.is_finite() and z.is_finite()) { fail :not_finite }
  if x == 0.0 and y == 0.0 and z == 0.0 { fail :zero_length }

  // Dividing by the largest part first keeps the squares from overflowing or vanishing.
  largest = max(x.abs(), max(y.abs(), z.abs()))
  normalize(vec3(ratio(x, largest), ratio(y, largest), ratio(z, largest)))
}

// Returns the direction at an angle from +z, and an azimuth that runs from +x toward +y.
pub fn Direction.from_angles(polar: F64, azimuth: F64) -> Direction fails InputProblem {
  claim never panics

  radius = polar.sin_full_range()
  x = radius * azimuth.cos_full_range()
  y = radius * azimuth.sin_full_range()
  Direction(x, y, polar.cos_full_range())
}

pub fn Direction.plus_z() -> Direction { Direction { x: 0.0, y: 0.0, z: 1.0 } }

// Scales a vector whose length is already near 1.
internal fn normalize(v: Vec3<F64>) -> Direction {
  if not can_normalize(v) { length_is_far_off() }
  length = (v.x * v.x + v.y * v.y + v.z * v.z).sqrt()
  Direction { x: v.x / length, y: v.y / length, z: v.z / length }
}

fn can_normalize(v: Vec3<F64>) -> Bool {
  v.x.abs() <= 2.0
    and v.y.abs() <= 2.0
    and v.z.abs() <= 2.0
    and v.x * v.x + v.y * v.y + v.z * v.z >= 0.25
}

pub fn Direction.vector(self) -> Vec3<F64> { vec3(@x, @y, @z) }

pub fn Direction.opposite(self) -> Direction {
  claim result.x == -@x and result.y == -@y and result.z == -@z

  prove -@x * -@x == @x * @x
  prove -@y * -@y == @y * @y
  prove -@z * -@z == @z * @z
  Direction { x: -@x, y: -@y, z: -@z }
}

// Returns this direction turned half a circle about `center`.
internal fn Direction.twin_about(self, center: Direction) -> Direction {
  claim never panics
  claim are_twins(center, self, result)

  // Together, the two lean to no side of the center.
  spec lean = center.vector().cross(@vector() + result.vector())
  claim lean.x.abs() <= 1e-12 and lean.y.abs() <= 1e-12 and lean.z.abs() <= 1e-12

  turned = center.vector() * (2.0 * center.vector().dot(@vector())) - @vector()
  proof half_turn_keeps_length(center, self)
  proof normalizing_barely_moves(turned)
  normalize(turned)
}

// Whether `twin` is `draw` turned half a circle about `center`. With each part this near, the angle
// between them is under 1e-12 radians.
pub spec fn are_twins(center: Direction, draw: Direction, twin: Direction) -> Bool {
  along = center.x * draw.x + center.y * draw.y + center.z * draw.z
  (twin.x - (2.0 * along * center.x - draw.x)).abs() <= 2e-13
    and (twin.y - (2.0 * along * center.y - draw.y)).abs() <= 2e-13
    and (twin.z - (2.0 * along * center.z - draw.z)).abs() <= 2e-13
}

// Returns the cosine of the angle between the two directions, from -1 to 1.
pub fn Direction.dot(self, other: Direction) -> F64 {
  spec plain = @x * other.x + @y * other.y + @z * other.z
  claim -1.0 <= result <= 1.0
  claim if -1.0 <= plain <= 1.0 { identical(result, plain) }
  claim (result - plain).abs() <= 1e-13

  // Lengths are only 1 to within rounding, which can carry the product just past either end.
  @vector().dot(other.vector()).clamp(-1.0, 1.0)
}

// Returns the angle between the two directions, from 0 to pi.
pub fn Direction.angle_to(self, other: Direction) -> F64 {
  claim if identical(self, other) { result == 0.0 }
  tested claim if result == 0.0 { self == other }

  prove @x.abs() <= 1.01 and @y.abs() <= 1.01 and @z.abs() <= 1.01
  chord = fine_length(@vector() - other.vector())
  if chord < tiny { return chord }

  // The arccosine of the dot product would lose half its digits near 0 and pi.
  2.0 * chord.atan2((@vector() + other.vector()).length())
}

// Returns the direction at some angle from this one, given that angle's cosine and sine. `turn`
// says how far around this one it lies, where 1 is a full circle. It's inline so that each caller
// can prove that it doesn't panic.
internal inline fn Direction.tilted(self, cosine: F64, sine: F64, turn: F64) -> Direction {
  moved = @tilted_vector(cosine, sine, turn)
  prove if is_on_circle(cosine, sine) { can_normalize(moved) }
  normalize(moved)
}

fn Direction.tilted_vector(self, cosine: F64, sine: F64, turn: F64) -> Vec3<F64> {
  claim never panics except [math_is_inaccurate]
  claim if is_on_circle(cosine, sine) { can_normalize(result) }

  (first, second) = @perpendiculars()
  (along_first, along_second) = cosine_and_sine(tau * turn)
  (u, v) = (sine * along_first, sine * along_second)
  moved = @vector() * cosine + first * u + second * v

  prove if is_on_circle(cosine, sine) { can_normalize(moved) } by {
    scaled_circle(sine, along_first, along_second)
    prove (cosine * cosine + u * u + v * v - 1.0).abs() <= 1e-5
    basis_keeps_lengths(@vector(), first, second, cosine, u, v)
    prove (moved.length_squared() - 1.0).abs() <= 1e-4
    can_be_normalized(moved)
  }

  moved
}

// Returns two unit vectors at right angles to this one and to each other. They're accurate at both
// poles. See Duff et al., "Building an Orthonormal Basis, Revisited" (2017).
fn Direction.perpendiculars(self) -> (Vec3<F64>, Vec3<F64>) {
  claim is_orthonormal(rows_of(@vector(), result.0, result.1), 1e-12)

  // The paper copies z's sign, but then 0 and -0 would give equal centers different draws.
  side = if @z < 0.0 { -1.0 } else { 1.0 }
  scale = -1.0 / (side + @z)
  first = vec3(1.0 + side * @x * @x * scale, side * @x * @y * scale, -side * @x)
  second = vec3(@x * @y * scale, side + @y * @y * scale, -@y)

  proof basis_is_orthonormal(@x, @y, @z, side, scale)
  (first, second)
}

spec fn rows_of(a: Vec3<F64>, b: Vec3<F64>, c: Vec3<F64>) -> Matrix {
  [[a.x, a.y, a.z], [b.x, b.y, b.z], [c.x, c.y, c.z]]
}
