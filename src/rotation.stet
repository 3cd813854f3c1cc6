// Rotations in three dimensions. Space is right-handed, and a positive angle goes counterclockwise
// as seen from the tip of its axis.

part rotation_lemmas

import math { pi, tau }
import vectors { Vec3, vec3, vec4 }
import ./circle { cosine_and_sine, cosine_and_sine_full_range, is_on_circle, scaled_circle }
import ./direction { Direction, is_as_long_as_a_direction, normalize }
import ./matrices {
  Matrix, columns, determinant, is_nearly_in_range, is_nudged, is_orthonormal, keeps_lengths,
  row_product, stays_a_rotation,
}
import ./numbers { Fraction, fine_length, ratio }
import ./problems { InputProblem, length_is_far_off, math_is_inaccurate }

// A unit quaternion, whose real part is `w`. Negating all four parts gives the same rotation, so
// compare two by `angle_to`.
pub type Rotation {
  pub readonly w: F64,
  pub readonly x: F64,
  pub readonly y: F64,
  pub readonly z: F64,
}
  claim (@w * @w + @x * @x + @y * @y + @z * @z - 1.0).abs() <= 1e-14

pub Rotation is Shown {
  fn text(self) -> Text { "(w: {@w}, x: {@x}, y: {@y}, z: {@z})" }
}

pub fn Rotation.identity() -> Rotation { Rotation { w: 1.0, x: 0.0, y: 0.0, z: 0.0 } }

// The quaternion may have any length but 0.
pub fn Rotation.from_quaternion(w: F64, x: F64, y: F64, z: F64) -> Rotation fails InputProblem {
  claim never panics
  claim succeeds
    == (w.is_finite()
      and x.is_finite()
      and y.is_finite()
      and z.is_finite()
      and (w != 0.0 or x != 0.0 or y != 0.0 or z != 0.0))

  if not vec4(x, y, z, w).is_finite() { fail :not_finite }

  // Dividing by the largest part first keeps the squares from overflowing or vanishing.
  largest = vec4(x, y, z, w).max_abs_component()
  if largest == 0.0 { fail :zero_length }
  rescale(ratio(w, largest), ratio(x, largest), ratio(y, largest), ratio(z, largest))
}

// A matrix that was rounded to three decimals is well within this of being orthonormal.
const matrix_tolerance = 0.01

// Reads a measured or rounded matrix, and refuses one that mirrors, stretches or shears.
pub fn Rotation.from_matrix(matrix: Matrix) -> Rotation fails InputProblem {
  claim never panics

  // Such a matrix has a determinant near 1 or -1, so only the sign is in question.
  claim if succeeds {
    is_orthonormal(matrix, 0.01) and determinant(matrix) > -1e-12
  }

  claim if is_orthonormal(matrix, 0.01) and determinant(matrix) > 1e-12 { succeeds }

  (a, b, c) = (row_vector(matrix[0]), row_vector(matrix[1]), row_vector(matrix[2]))
  if not (a.is_finite() and b.is_finite() and c.is_finite()) { fail :not_finite }
  errors = [a.dot(a) - 1.0, b.dot(b) - 1.0, c.dot(c) - 1.0, a.dot(b), a.dot(c), b.dot(c)]
  if not errors.all(error => error.abs() <= matrix_tolerance) { fail :stretches }
  if a.dot(b.cross(c)) < 0.0 { fail :mirrors }

  prove is_small(a) and is_small(b) and is_small(c)
  [w, x, y, z] = unscaled_quaternion(a, b, c)
  Rotation.from_quaternion(w, x, y, z)
}

spec fn is_small(v: Vec3<F64>) -> Bool {
  v.x.abs() <= 2.0 and v.y.abs() <= 2.0 and v.z.abs() <= 2.0
}

// Returns a multiple of the quaternion of the rotation whose matrix has these rows.
fn unscaled_quaternion(a: Vec3<F64>, b: Vec3<F64>, c: Vec3<F64>) -> [F64; 4] {
  claim if is_small(a) and is_small(b) and is_small(c) {
    result[0].is_finite()
      and result[1].is_finite()
      and result[2].is_finite()
      and result[3].is_finite()
      and (result[0] != 0.0 or result[1] != 0.0 or result[2] != 0.0 or result[3] != 0.0)
  }

  // Each of these is the quaternion times four times one of its own parts, which may be near 0. The
  // largest is the most accurate.
  multiples = [
    [1.0 + a.x + b.y + c.z, c.y - b.z, a.z - c.x, b.x - a.y],
    [c.y - b.z, 1.0 + a.x - b.y - c.z, a.y + b.x, a.z + c.x],
    [a.z - c.x, a.y + b.x, 1.0 - a.x + b.y - c.z, b.z + c.y],
    [b.x - a.y, a.z + c.x, b.z + c.y, 1.0 - a.x - b.y + c.z],
  ]
  (w, x, y, z) = (multiples[0][0], multiples[1][1], multiples[2][2], multiples[3][3])
  prove if is_small(a) and is_small(b) and is_small(c) { w + x + y + z >= 3.9 }
  if w >= x and w >= y and w >= z { return multiples[0] }
  if x >= y and x >= z { return multiples[1] }
  if y >= z { multiples[2] } else { multiples[3] }
}

pub fn Rotation.about(axis: Direction, angle: F64) -> Rotation fails InputProblem {
  claim never panics except [math_is_inaccurate]
  claim succeeds == angle.is_finite()

  if not angle.is_finite() { fail :not_finite }
  (cosine, sine) = cosine_and_sine_full_range(angle / 2.0)
  from_half_angle(axis, cosine, sine)
}

// Turns three evenly spread numbers of your own into an evenly spread rotation. Different triples
// give different rotations, apart from rounding, unless one has a 0 or a 1 in it. See Shoemake,
// "Uniform Random Rotations" (1992).
pub fn Rotation.even_at(share: Fraction, first_turn: Fraction, second_turn: Fraction) -> Rotation {
  claim never panics except [math_is_inaccurate]

  (first, second) = ((1.0 - share).sqrt(), share.sqrt())

  // A quaternion and its negative are the same rotation, so Shoemake's two full circles would reach
  // each one twice. Half of this circle keeps just the quaternion whose x is positive.
  (w, x) = cosine_and_sine(pi * first_turn)
  (y, z) = cosine_and_sine(tau * second_turn)
  prove is_on_circle(first, second)
  proof two_circles(first, second, w, x, y, z)
  rescale(first * w, first * x, second * y, second * z)
}

// Returns a rotation about `axis`, given the cosine and sine of half its angle. It's inline so that
// each caller can prove that it doesn't panic.
internal inline fn from_half_angle(axis: Direction, cosine: F64, sine: F64) -> Rotation {
  (w, x, y, z) = half_angle_quaternion(axis, cosine, sine)
  prove if is_on_circle(cosine, sine) { can_rescale(w, x, y, z) }
  rescale(w, x, y, z)
}

fn half_angle_quaternion(axis: Direction, cosine: F64, sine: F64) -> (F64, F64, F64, F64) {
  claim never panics
  claim if is_on_circle(cosine, sine) { can_rescale(result.0, result.1, result.2, result.3) }

  (cosine, sine * axis.x, sine * axis.y, sine * axis.z)
}

// Scales a quaternion whose length is already near 1.
internal fn rescale(w: F64, x: F64, y: F64, z: F64) -> Rotation {
  if not can_rescale(w, x, y, z) { length_is_far_off() }
  length = (w * w + x * x + y * y + z * z).sqrt()
  Rotation { w: w / length, x: x / length, y: y / length, z: z / length }
}

fn can_rescale(w: F64, x: F64, y: F64, z: F64) -> Bool {
  w.abs() <= 2.0
    and x.abs() <= 2.0
    and y.abs() <= 2.0
    and z.abs() <= 2.0
    and w * w + x * x + y * y + z * z >= 0.25
}

pub fn Rotation.inverse(self) -> Rotation {
  claim never panics

  rescale(@w, -@x, -@y, -@z)
}

// Returns the rotation that makes this one first, and `next` after it.
pub fn Rotation.then(self, next: Rotation) -> Rotation {
  claim never panics

  (first_part, next_part) = (vec3(@x, @y, @z), vec3(next.x, next.y, next.z))
  part = first_part * next.w + next_part * @w + next_part.cross(first_part)
  w = next.w * @w - next_part.dot(first_part)
  prove can_rescale(w, part.x, part.y, part.z)
  rescale(w, part.x, part.y, part.z)
}

// Returns the angle of the smallest turn from this rotation to the other, from 0 to pi.
pub fn Rotation.angle_to(self, other: Rotation) -> F64 {
  claim never panics

  between = @inverse().then(other)
  2.0 * fine_length(vec3(between.x, between.y, between.z)).atan2(between.w.abs())
}

pub fn Rotation.matrix(self) -> Matrix {
  // It doesn't mirror, stretch or shear.
  claim (determinant(result) - 1.0).abs() <= 1e-12
  claim is_orthonormal(result, 1e-12)
  claim is_orthonormal(columns(result), 1e-12)

  // Every entry is from -1 to 1, and one that the formula puts there is kept exactly.
  spec plain = @plain_matrix()
  claim every i in 0..3, j in 0..3 { -1.0 <= result[i][j] <= 1.0 }
  claim every i in 0..3, j in 0..3 {
    if -1.0 <= plain[i][j] <= 1.0 { identical(result[i][j], plain[i][j]) }
  }

  [top, middle, bottom] = @plain_matrix()
  rows = [clamp_row(top), clamp_row(middle), clamp_row(bottom)]
  proof plain_matrix_is_a_rotation(self)
  proof entries_are_nearly_in_range(self)
  proof stays_a_rotation(plain, rows)
  rows
}

fn clamp_row(row: [F64; 3]) -> [F64; 3] {
  claim if is_nearly_in_range(row) { is_nudged(row, result) }

  [row[0].clamp(-1.0, 1.0), row[1].clamp(-1.0, 1.0), row[2].clamp(-1.0, 1.0)]
}

// The quaternion's length is only 1 to within rounding, which can carry an entry just past -1 or 1.
fn Rotation.plain_matrix(self) -> Matrix {
  (w, x, y, z) = (@w, @x, @y, @z)
  [
    [w * w + x * x - y * y - z * z, 2.0 * (x * y - w * z), 2.0 * (x * z + w * y)],
    [2.0 * (x * y + w * z), w * w - x * x + y * y - z * z, 2.0 * (y * z - w * x)],
    [2.0 * (x * z - w * y), 2.0 * (y * z + w * x), w * w - x * x - y * y + z * z],
  ]
}

pub fn Rotation.rotate_vector(self, v: Vec3<F64>) -> Vec3<F64> {
  claim identical(result.x, row_product(@matrix()[0], [v.x, v.y, v.z]))
  claim identical(result.y, row_product(@matrix()[1], [v.x, v.y, v.z]))
  claim identical(result.z, row_product(@matrix()[2], [v.x, v.y, v.z]))
  claim if v.x.abs() <= 2.0 and v.y.abs() <= 2.0 and v.z.abs() <= 2.0 {
    (result.length_squared() - v.length_squared()).abs() <= 1e-10
  }

  [top, middle, bottom] = @matrix()
  proof keeps_lengths(@matrix(), v.x, v.y, v.z)
  vec3(row_vector(top).dot(v), row_vector(middle).dot(v), row_vector(bottom).dot(v))
}

pub fn Rotation.rotate(self, direction: Direction) -> Direction {
  claim never panics

  turned = @rotate_vector(direction.vector())
  prove direction.x.abs() <= 1.01 and direction.y.abs() <= 1.01 and direction.z.abs() <= 1.01

  // Without this lemma, the search gets lost in the matrix's entries.
  proof is_as_long_as_a_direction(turned, direction)
  normalize(turned)
}

fn row_vector(row: [F64; 3]) -> Vec3<F64> { vec3(row[0], row[1], row[2]) }
