// Matrices of three rows, with the terms and lemmas that proofs about them use.

// Three rows, which multiply a column vector on their right.
pub type Matrix = [[F64; 3]; 3]

pub spec fn determinant(m: Matrix) -> F64 {
  m[0][0] * (m[1][1] * m[2][2] - m[1][2] * m[2][1])
    - m[0][1] * (m[1][0] * m[2][2] - m[1][2] * m[2][0])
    + m[0][2] * (m[1][0] * m[2][1] - m[1][1] * m[2][0])
}

pub spec fn is_orthonormal(m: Matrix, tolerance: F64) -> Bool {
  (row_product(m[0], m[0]) - 1.0).abs() <= tolerance
    and (row_product(m[1], m[1]) - 1.0).abs() <= tolerance
    and (row_product(m[2], m[2]) - 1.0).abs() <= tolerance
    and row_product(m[0], m[1]).abs() <= tolerance
    and row_product(m[0], m[2]).abs() <= tolerance
    and row_product(m[1], m[2]).abs() <= tolerance
}

pub spec fn row_product(a: [F64; 3], b: [F64; 3]) -> F64 { a[0] * b[0] + a[1] * b[1] + a[2] * b[2] }

pub spec fn columns(m: Matrix) -> Matrix {
  [[m[0][0], m[1][0], m[2][0]], [m[0][1], m[1][1], m[2][1]], [m[0][2], m[1][2], m[2][2]]]
}

pub proof fn keeps_lengths(m: Matrix, x: F64, y: F64, z: F64) {
  require is_orthonormal(columns(m), 1e-12)

  spec v = [x, y, z]
  spec turned = [row_product(m[0], v), row_product(m[1], v), row_product(m[2], v)]
  claim if x.abs() <= 2.0 and y.abs() <= 2.0 and z.abs() <= 2.0 {
    (row_product(turned, turned) - row_product(v, v)).abs() <= 1e-10
  }

  if x.abs() <= 2.0 and y.abs() <= 2.0 and z.abs() <= 2.0 {
    [a, b, c] = columns(m)
    prove a[0].abs() <= 1.01 and a[1].abs() <= 1.01 and a[2].abs() <= 1.01
    prove b[0].abs() <= 1.01 and b[1].abs() <= 1.01 and b[2].abs() <= 1.01
    prove c[0].abs() <= 1.01 and c[1].abs() <= 1.01 and c[2].abs() <= 1.01
    (aa, bb, cc) = (row_product(a, a), row_product(b, b), row_product(c, c))
    (ab, ac, bc) = (row_product(a, b), row_product(a, c), row_product(b, c))
    squares = aa * x * x + bb * y * y + cc * z * z
    mixed = ab * x * y + ac * x * z + bc * y * z
    prove (row_product(turned, turned) - (squares + 2.0 * mixed)).abs() <= 1e-11
    squares_are_kept(aa, bb, cc, x, y, z)
    mixed_terms_vanish(ab, ac, bc, x, y, z)
    prove 0.0 <= row_product(v, v) <= 13.0
    errors_add_up(row_product(turned, turned), squares, mixed, row_product(v, v))
  }
}

proof fn squares_are_kept(a: F64, b: F64, c: F64, x: F64, y: F64, z: F64) {
  require (a - 1.0).abs() <= 1e-12, (b - 1.0).abs() <= 1e-12, (c - 1.0).abs() <= 1e-12
  require x.abs() <= 2.0, y.abs() <= 2.0, z.abs() <= 2.0

  claim (a * x * x + b * y * y + c * z * z - (x * x + y * y + z * z)).abs() <= 2e-11
}

proof fn mixed_terms_vanish(a: F64, b: F64, c: F64, x: F64, y: F64, z: F64) {
  require a.abs() <= 1e-12, b.abs() <= 1e-12, c.abs() <= 1e-12
  require x.abs() <= 2.0, y.abs() <= 2.0, z.abs() <= 2.0

  claim (a * x * y + b * x * z + c * y * z).abs() <= 2e-11
}

proof fn errors_add_up(turned: F64, squares: F64, mixed: F64, original: F64) {
  require 0.0 <= original <= 13.0, (squares - original).abs() <= 2e-11, mixed.abs() <= 2e-11
  require (turned - (squares + 2.0 * mixed)).abs() <= 1e-11

  claim (turned - original).abs() <= 1e-10
}

pub spec fn is_nearly_in_range(row: [F64; 3]) -> Bool {
  row[0].abs() <= 1.0 + 1.5e-14 and row[1].abs() <= 1.0 + 1.5e-14 and row[2].abs() <= 1.0 + 1.5e-14
}

// Whether each entry has moved by no more than rounding, to somewhere from -1 to 1.
pub spec fn is_nudged(from: [F64; 3], to: [F64; 3]) -> Bool {
  is_nudge(from[0], to[0]) and is_nudge(from[1], to[1]) and is_nudge(from[2], to[2])
}

spec fn is_nudge(from: F64, to: F64) -> Bool {
  from.abs() <= 1.01 and to.abs() <= 1.0 and (to - from).abs() <= 2e-14
}

pub proof fn stays_a_rotation(from: Matrix, to: Matrix) {
  require is_nudged(from[0], to[0]), is_nudged(from[1], to[1]), is_nudged(from[2], to[2])
  require (determinant(from) - 1.0).abs() <= 2e-13
  require is_orthonormal(from, 2e-13), is_orthonormal(columns(from), 2e-13)

  claim (determinant(to) - 1.0).abs() <= 1e-12
  claim is_orthonormal(to, 1e-12) and is_orthonormal(columns(to), 1e-12)

  determinant_barely_moves(from, to)

  // The same argument covers the rows and the columns.
  stays_orthonormal(from, to)
  stays_orthonormal(columns(from), columns(to))
}

proof fn determinant_barely_moves(from: Matrix, to: Matrix) {
  require is_nudged(from[0], to[0]), is_nudged(from[1], to[1]), is_nudged(from[2], to[2])

  claim (determinant(to) - determinant(from)).abs() <= 7e-13

  ([a, b, c], [p, q, r]) = (from, to)
  minor_barely_moves(b[1], c[2], b[2], c[1], q[1], r[2], q[2], r[1])
  minor_barely_moves(b[0], c[2], b[2], c[0], q[0], r[2], q[2], r[0])
  minor_barely_moves(b[0], c[1], b[1], c[0], q[0], r[1], q[1], r[0])
}

proof fn minor_barely_moves(a: F64, b: F64, c: F64, d: F64, p: F64, q: F64, r: F64, s: F64) {
  require is_nudge(a, p), is_nudge(b, q), is_nudge(c, r), is_nudge(d, s)

  claim (a * b - c * d).abs() <= 2.1 and (p * q - r * s).abs() <= 2.1
  claim (p * q - r * s - (a * b - c * d)).abs() <= 1e-13
}

proof fn stays_orthonormal(from: Matrix, to: Matrix) {
  require is_nudged(from[0], to[0]), is_nudged(from[1], to[1]), is_nudged(from[2], to[2])
  require is_orthonormal(from, 2e-13)

  claim is_orthonormal(to, 1e-12)
}
