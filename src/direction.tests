import math { pi }
import random
import ./checks { has_digits_of, tiny_angle }

test "a vector of any size keeps its direction" {
  size = each(5e-324, 1e-200, 1.0, 1e200, 4e307)
  direction = Direction(3.0 * size, 0.0, -4.0 * size)
  expect direction.x.is_near(0.6, 1e-15) and direction.y == 0.0
  expect direction.z.is_near(-0.8, 1e-15)
}

test "any vector is refused or gets unit length" (x: F64, y: F64, z: F64) {
  direction = Direction(x, y, z) catch _ { return }
  expect direction.vector().length().is_near(1.0, 1e-15)
}

expect Direction(0.0, -0.0, 0.0) fails :zero_length
expect Direction(1.0, F64.nan(), 0.0) fails :not_finite
expect Direction(1.0, 0.0, F64.infinity()) fails :not_finite
expect Direction.from_angles(0.0, F64.infinity()) fails :not_finite
expect "{Direction(0.0, -2.0, 0.0)}" == "(0, -1, 0)"

test "angles are measured from +z, and from +x toward +y" {
  expect Direction.from_angles(0.0, 1.0) == Direction.plus_z()
  expect Direction.from_angles(pi / 2.0, 0.0).x == 1.0
  expect Direction.from_angles(pi / 2.0, pi / 2.0).y == 1.0
}

test "an angle keeps its digits near 0 and pi" {
  angle = each(0.0, 1e-12, 1e-6, 1.0, pi / 2.0, pi - 1e-12, pi)
  direction = Direction.from_angles(angle, 2.0)
  expect Direction.plus_z().angle_to(direction).is_near(angle, 1e-15 * angle)
  expect Direction.plus_z().dot(direction).is_near(angle.cos(), 1e-15)
  expect direction.angle_to(direction.opposite()) == pi
}

test "an angle keeps its digits, however tiny it is" (seed: u32) {
  var rng = random.new(seed)
  (x, y) = (tiny_angle(edit rng), tiny_angle(edit rng))
  expect has_digits_of(Direction.plus_z().angle_to(Direction(x, -y, 1.0)), x.hypot(y))
  expect has_digits_of(Direction(3.0, 0.0, 4.0).angle_to(Direction(3.0, 5.0 * y, 4.0)), y)
}

expect Direction.plus_z().angle_to(Direction(5e-324, 0.0, 1.0)) == 5e-324

// The proofs that draws are inside their cone all measure by `angle_to`.
test "an angle from any direction agrees with the cross and dot products" (seed: u32) {
  var rng = random.new(seed)
  from = Direction(rng.normal(), rng.normal(), rng.normal())
  for step in [0.0, 1e-16, 1e-12, 1e-8, 1e-3, 1.0, 100.0] {
    v = from.vector() + vec3(rng.normal(), rng.normal(), rng.normal()) * step
    for to in [Direction(v.x, v.y, v.z), Direction(-v.x, -v.y, -v.z)] {
      expected = from.vector().cross(to.vector()).length().atan2(from.vector().dot(to.vector()))
      expect from.angle_to(to).is_near(expected, 2e-15)
      expect 0.0 <= from.angle_to(to) <= pi
    }
  }
}

test "a huge angle still gives its direction" {
  // This is the well-known sine and cosine of 1e22.
  (sine, cosine) = (-0.8522008497671888, 0.523214785395139)
  expected = Direction(sine * cosine, sine * sine, cosine)
  expect Direction.from_angles(1e22, 1e22).angle_to(expected) < 1e-15
}

test "a dot product that would round past 1 or -1 stops there" {
  direction = each(Direction(1.0, 1.0, 1.0), Direction(3.0, 4.0, 12.0))
  expect direction.dot(direction) == 1.0
  expect direction.dot(direction.opposite()) == -1.0
}

expect Direction(1.0, 0.0, 0.0).dot(Direction(0.0, 1.0, 0.0)) == 0.0
expect Direction(1.0, 0.0, 0.0).dot(Direction(1.0, 1.0, 0.0)) == 0.7071067811865475
