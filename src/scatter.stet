// Finds the center of unit vectors whose signs mean nothing, as an eigenvector of their scatter
// matrix, which is the mean of each vector's product with its own transpose.

import math { ExactSum }
import ./falloff { min_preference }
import ./problems { FitProblem }

// The line that the vectors lie nearest to, or farthest from.
pub type End = nearest | farthest

// `preference` is the gap between this line's eigenvalue and the next, from 0 to 1.
pub data Center<n> { line: [F64; n], preference: F64 }

pub fn find_center<T, n>(observations: [T], end: End, parts: fn(T) -> [F64; n]) -> Center<n>
    fails FitProblem {
  require n >= 2

  if observations.is_empty() { fail :no_observations }
  var matrix = scatter_matrix(observations, parts)
  lines = diagonalize(edit matrix)

  var order = List.filled_by(n, i => i)
  order.sort_by(i => matrix[i][i])
  if end is :nearest { order.reverse() }
  (best, second) = (order[0], order[1])

  preference = (matrix[best][best] - matrix[second][second]).abs()
  if preference <= min_preference { fail :no_preferred_direction }
  Center { line: lines[best], preference }
}

// The sums are exact, so observations cancel out whatever their order and number.
fn scatter_matrix<T, n>(observations: [T], parts: fn(T) -> [F64; n]) -> [[F64; n]; n] {
  var matrix = [[0.0; n]; n]
  for row in 0..n {
    for column in 0..=row {
      var total = ExactSum.new()
      for seen in observations { total.add(parts(seen)[row] * parts(seen)[column]) }
      matrix[row][column] = total.value() / F64(observations.size)
      matrix[column][row] = matrix[row][column]
    }
  }

  matrix
}

// Each sweep about doubles the correct digits, and a 4 by 4 matrix needs 6 or so.
const sweeps = 16

// Leaves a symmetric matrix's eigenvalues on its diagonal, and returns their unit eigenvectors in
// the same order. This is Jacobi's method, which is accurate even when eigenvalues tie.
fn diagonalize<n>(edit matrix: [[F64; n]; n]) -> [[F64; n]; n] {
  var lines = [[0.0; n]; n]
  for i in 0..n { lines[i][i] = 1.0 }

  for _ in 0..sweeps {
    for q in 1..n {
      for p in 0..q {
        if matrix[p][q] == 0.0 { continue }

        // Turning the plane of p and q by this angle makes their shared entry 0.
        angle = (2.0 * matrix[p][q] / (matrix[q][q] - matrix[p][p])).atan() / 2.0
        turn = Turn { cosine: angle.cos(), sine: angle.sin() }
        for k in 0..n {
          (matrix[p][k], matrix[q][k]) = turn.apply(matrix[p][k], matrix[q][k])
        }

        for k in 0..n {
          (matrix[k][p], matrix[k][q]) = turn.apply(matrix[k][p], matrix[k][q])
        }

        for k in 0..n {
          (lines[p][k], lines[q][k]) = turn.apply(lines[p][k], lines[q][k])
        }

        matrix[p][q] = 0.0
        matrix[q][p] = 0.0
      }
    }
  }

  lines
}

type Turn { cosine: F64, sine: F64 }

fn Turn.apply(self, a: F64, b: F64) -> (F64, F64) {
  (@cosine * a - @sine * b, @sine * a + @cosine * b)
}
