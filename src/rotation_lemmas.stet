// Why rounding can't carry an entry of a rotation's matrix far past -1 or 1.

part of rotation

import ./matrices { is_nearly_in_range }

proof fn entries_are_nearly_in_range(turn: Rotation) {
  spec rows = turn.plain_matrix()
  claim is_nearly_in_range(rows[0]) and is_nearly_in_range(rows[1]) and is_nearly_in_range(rows[2])

  (w, x, y, z) = (turn.w, turn.x, turn.y, turn.z)
  prove w.abs() <= 1.01 and x.abs() <= 1.01 and y.abs() <= 1.01 and z.abs() <= 1.01
  diagonal_is_nearly_in_range(w * w, x * x, y * y, z * z)
  products_are_nearly_in_range(x, y, w, z)
  products_are_nearly_in_range(x, z, w, y)
  products_are_nearly_in_range(y, z, w, x)
}

proof fn diagonal_is_nearly_in_range(a: F64, b: F64, c: F64, d: F64) {
  require 0.0 <= a <= 1.1, 0.0 <= b <= 1.1, 0.0 <= c <= 1.1, 0.0 <= d <= 1.1
  require (a + b + c + d - 1.0).abs() <= 1e-14

  claim is_nearly_in_range([a + b - c - d, a - b + c - d, a - b - c + d])
}

proof fn products_are_nearly_in_range(a: F64, b: F64, c: F64, d: F64) {
  require a.abs() <= 1.01, b.abs() <= 1.01, c.abs() <= 1.01, d.abs() <= 1.01
  require a * a + b * b + c * c + d * d <= 1.0 + 1.2e-14

  claim (2.0 * (a * b + c * d)).abs() <= 1.0 + 1.5e-14
  claim (2.0 * (a * b - c * d)).abs() <= 1.0 + 1.5e-14

  // Twice a product is at most the sum of the two squares.
  prove (2.0 * (a * b)).abs() <= a * a + b * b + 1e-15
  prove (2.0 * (c * d)).abs() <= c * c + d * d + 1e-15
}
