// The facts about rounding that rotation.stet's proofs use.

part of rotation

import ./circle { is_on_circle }
import ./matrices { columns, determinant, is_nearly_in_range, is_orthonormal, row_product }

proof fn two_circles(r: F64, s: F64, w: F64, x: F64, y: F64, z: F64) {
  require is_on_circle(r, s), is_on_circle(w, x), is_on_circle(y, z)

  claim can_rescale(r * w, r * x, s * y, s * z)
}

proof fn plain_matrix_is_a_rotation(turn: Rotation) {
  spec rows = turn.plain_matrix()
  claim (determinant(rows) - 1.0).abs() <= 2e-13
  claim is_orthonormal(rows, 2e-13)
  claim is_orthonormal(columns(rows), 2e-13)

  (w, x, y, z) = (turn.w, turn.x, turn.y, turn.z)

  // But for rounding, the determinant and each row's squared length are powers of the quaternion's
  // length.
  squared_length = w * w + x * x + y * y + z * z
  prove w.abs() <= 1.01 and x.abs() <= 1.01 and y.abs() <= 1.01 and z.abs() <= 1.01
  prove (squared_length * squared_length - 1.0).abs() <= 3e-14
  prove (squared_length * squared_length * squared_length - 1.0).abs() <= 5e-14
  prove (determinant(rows) - squared_length * squared_length * squared_length).abs() <= 1e-13
  prove (row_product(rows[0], rows[0]) - squared_length * squared_length).abs() <= 1e-13
  prove (row_product(rows[1], rows[1]) - squared_length * squared_length).abs() <= 1e-13
  prove (row_product(rows[2], rows[2]) - squared_length * squared_length).abs() <= 1e-13
  cs = columns(rows)
  prove (row_product(cs[0], cs[0]) - squared_length * squared_length).abs() <= 1e-13
  prove (row_product(cs[1], cs[1]) - squared_length * squared_length).abs() <= 1e-13
  prove (row_product(cs[2], cs[2]) - squared_length * squared_length).abs() <= 1e-13
  prove row_product(cs[0], cs[1]).abs() <= 2e-13
  prove row_product(cs[0], cs[2]).abs() <= 2e-13
  prove row_product(cs[1], cs[2]).abs() <= 2e-13
}

// Rounding can't carry an entry far past -1 or 1.
proof fn entries_are_nearly_in_range(turn: Rotation) {
  spec rows = turn.plain_matrix()
  claim is_nearly_in_range(rows[0]) and is_nearly_in_range(rows[1]) and is_nearly_in_range(rows[2])

  (w, x, y, z) = (turn.w, turn.x, turn.y, turn.z)
  prove w.abs() <= 1.01 and x.abs() <= 1.01 and y.abs() <= 1.01 and z.abs() <= 1.01
  diagonal_is_nearly_in_range(w * w, x * x, y * y, z * z)
  products_are_nearly_in_range(x, y, w, z)
  products_are_nearly_in_range(x, z, w, y)
  products_are_nearly_in_range(y, z, w, x)
}

proof fn diagonal_is_nearly_in_range(a: F64, b: F64, c: F64, d: F64) {
  require 0.0 <= a <= 1.1, 0.0 <= b <= 1.1, 0.0 <= c <= 1.1, 0.0 <= d <= 1.1
  require (a + b + c + d - 1.0).abs() <= 1e-14

  claim is_nearly_in_range([a + b - c - d, a - b + c - d, a - b - c + d])
}

proof fn products_are_nearly_in_range(a: F64, b: F64, c: F64, d: F64) {
  require a.abs() <= 1.01, b.abs() <= 1.01, c.abs() <= 1.01, d.abs() <= 1.01
  require a * a + b * b + c * c + d * d <= 1.0 + 1.2e-14

  claim (2.0 * (a * b + c * d)).abs() <= 1.0 + 1.5e-14
  claim (2.0 * (a * b - c * d)).abs() <= 1.0 + 1.5e-14

  // Twice a product is at most the sum of the two squares.
  prove (2.0 * (a * b)).abs() <= a * a + b * b + 1e-15

  // The same holds for the other pair.
  prove (2.0 * (c * d)).abs() <= c * c + d * d + 1e-15
}
