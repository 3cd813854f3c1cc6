// Small whole numbers often give tied eigenvalues and zeros.
type Part = Int where -2 <= it <= 2

test "the eigenvectors are at right angles, and the matrix only scales them" (
  first: [Part; 4],
  rest: List<[Part; 4]>,
) {
  original =
    scatter_matrix([first] + rest, row => [F64(row[0]), F64(row[1]), F64(row[2]), F64(row[3])])
  var matrix = copy original
  lines = diagonalize(edit matrix)
  for i in 0..4 {
    for j in 0..4 {
      expect math.dot(lines[i], lines[j]).is_near(if i == j { 1.0 } else { 0.0 }, 1e-14)
      expect math.dot(original[j], lines[i]).is_near(matrix[i][i] * lines[i][j], 1e-13)
    }
  }
}
