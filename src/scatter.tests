import random
import ./checks { Part }

test "the eigenvectors are at right angles, and the matrix only scales them" (
  first: [Part; 4],
  rest: List<[Part; 4]>,
) {
  original =
    scatter_matrix([first] + rest, row => [F64(row[0]), F64(row[1]), F64(row[2]), F64(row[3])])
  var matrix = copy original
  lines = diagonalize(edit matrix)
  for i in 0..4 {
    for j in 0..4 {
      expect math.dot(lines[i], lines[j]).is_near(if i == j { 1.0 } else { 0.0 }, 1e-14)
      expect math.dot(original[j], lines[i]).is_near(matrix[i][i] * lines[i][j], 1e-13)
    }
  }
}

// A fit panics if this is false.
test "the eigenvectors have unit length, however tiny some parts are" (seed: u32, extra: u8) {
  var rng = random.new(seed)
  sizes = [0.0, 5e-324, 1e-160, 1e-16, 1e-8, 1.0, -1.0]
  rows =
    List.filled_by(1 + Int(extra) % 5, _ => List.filled_by(4, _ => sizes[rng.below(sizes.size)]))
  var matrix = scatter_matrix(rows, row => [row[0], row[1], row[2], row[3]])
  expect diagonalize(edit matrix).all(line => math.dot(line, line).is_near(1.0, 1e-14))
}

test "strengths come largest first, and tiny ones keep their digits in any frame" (seed: u32) {
  var rng = random.new(seed)
  (w, x, y, z) = (rng.normal(), rng.normal(), rng.normal(), rng.normal())

  // These four are at right angles, and have the same length.
  frame = [[w, x, y, z], [-x, w, -z, y], [-y, z, w, -x], [-z, -y, x, w]]
  for sizes in [[1e-9, 1.0, 3e-9, 2e-9], [1e-4, 1e-9, 1.0, 1.0], [0.3, 0.5, 0.4, 0.5]] {
    found = find_strengths([0, 1, 2, 3], i => {
      [a, b, c, d] = frame[i]
      [a * sizes[i], b * sizes[i], c * sizes[i], d * sizes[i]]
    })

    for i, size in sizes.sorted().reversed() {
      expect (found[i] * math.dot(sizes, sizes) / (size * size)).is_near(1.0, 1e-9)
    }
  }
}
