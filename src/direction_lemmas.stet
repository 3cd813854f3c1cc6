// The facts about rounding that direction.stet's proofs use.

part of direction

import vectors { Vec3, vec3 }
import ./matrices { is_orthonormal, keeps_lengths }

proof fn can_be_normalized(v: Vec3<F64>) {
  require (v.length_squared() - 1.0).abs() <= 1e-4

  claim can_normalize(v)
}

internal proof fn is_as_long_as_a_direction(v: Vec3<F64>, unit: Direction) {
  require (v.length_squared() - unit.vector().length_squared()).abs() <= 1e-10

  claim can_normalize(v)
}

proof fn half_turn_keeps_length(center: Direction, draw: Direction) {
  spec (c, d) = (center.vector(), draw.vector())
  spec along = c.dot(d)
  spec turned = c * (2.0 * along) - d
  claim (turned.length_squared() - 1.0).abs() <= 3e-13

  prove c.x.abs() <= 1.01 and c.y.abs() <= 1.01 and c.z.abs() <= 1.01
  prove d.x.abs() <= 1.01 and d.y.abs() <= 1.01 and d.z.abs() <= 1.01
  prove along.abs() <= 1.01

  // The squared length gains only this, which is 0 but for rounding.
  gain = 4.0 * along * along * (c.length_squared() - 1.0)
  prove gain.abs() <= 4.2e-14
  prove (turned.length_squared() - d.length_squared() - gain).abs() <= 2e-13
}

proof fn normalizing_barely_moves(v: Vec3<F64>) {
  require (v.length_squared() - 1.0).abs() <= 3e-13

  spec length = (v.x * v.x + v.y * v.y + v.z * v.z).sqrt()
  claim can_normalize(v)
  claim (v.x / length - v.x).abs() <= 2e-13
  claim (v.y / length - v.y).abs() <= 2e-13
  claim (v.z / length - v.z).abs() <= 2e-13
}

proof fn basis_is_orthonormal(x: F64, y: F64, z: F64, side: F64, scale: F64) {
  require x.abs() <= 1.01, y.abs() <= 1.01, z.abs() <= 1.01, scale.abs() <= 1.01
  require (x * x + y * y + z * z - 1.0).abs() <= 1e-14
  require side == 1.0 or side == -1.0, (scale * (side + z) + 1.0).abs() <= 1e-15

  spec center = vec3(x, y, z)
  spec first = vec3(1.0 + side * x * x * scale, side * x * y * scale, -side * x)
  spec second = vec3(x * y * scale, side + y * y * scale, -y)
  claim center.dot(first).abs() <= 1e-12
  claim center.dot(second).abs() <= 1e-12
  claim first.dot(second).abs() <= 1e-12
  claim (first.dot(first) - 1.0).abs() <= 1e-12
  claim (second.dot(second) - 1.0).abs() <= 1e-12

  // Each error is a sum of multiples of these three, which are 0 but for rounding.
  (excess, slip, flip) = (x * x + y * y + z * z - 1.0, scale * (side + z) + 1.0, side * side - 1.0)
  prove side.abs() <= 1.0
  prove flip.abs() <= 1e-15

  lean = scale * (x * x + y * y) + side - z
  prove (lean - (scale * excess + (side - z) * slip - scale * flip)).abs() <= 1e-14
  prove (scale * excess).abs() <= 2e-14
  prove ((side - z) * slip).abs() <= 1e-14
  prove (scale * flip).abs() <= 1e-14
  prove lean.abs() <= 6e-14
  prove (center.dot(first) - (side * x * lean - x * flip)).abs() <= 1e-13
  prove (side * x * lean).abs() <= 1e-13
  prove (x * flip).abs() <= 1e-13
  prove (center.dot(second) - y * lean).abs() <= 1e-13
  prove (y * lean).abs() <= 1e-13

  skew = scale * scale * (x * x + y * y) + 2.0 * side * scale + 1.0
  prove (skew - (scale * lean + slip)).abs() <= 1e-14
  prove (scale * lean).abs() <= 7e-14
  prove skew.abs() <= 1e-13
  prove (first.dot(second) - (side * x * y * skew - x * y * scale * flip)).abs() <= 1e-13
  prove (side * x * y * skew).abs() <= 2e-13
  prove (x * y * scale * flip).abs() <= 1e-13
  prove (
    first.dot(first) - 1.0 - (side * side * x * x * skew - 2.0 * side * x * x * scale * flip)
  ).abs() <= 1e-13
  prove (side * side * x * x * skew).abs() <= 2e-13
  prove (2.0 * side * x * x * scale * flip).abs() <= 1e-13
  prove (second.dot(second) - 1.0 - (y * y * skew + flip)).abs() <= 1e-13
  prove (y * y * skew).abs() <= 2e-13
}

proof fn basis_keeps_lengths(a: Vec3<F64>, b: Vec3<F64>, c: Vec3<F64>, x: F64, y: F64, z: F64) {
  require is_orthonormal(rows_of(a, b, c), 1e-12), x.abs() <= 2.0, y.abs() <= 2.0, z.abs() <= 2.0

  claim ((a * x + b * y + c * z).length_squared() - (x * x + y * y + z * z)).abs() <= 1e-10

  keeps_lengths([[a.x, b.x, c.x], [a.y, b.y, c.y], [a.z, b.z, c.z]], x, y, z)
}
