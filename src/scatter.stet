// Finds the center of unit vectors whose signs mean nothing, as an eigenvector of their scatter
// matrix, which is the mean of each vector's product with its own transpose.

import math { ExactSum }
import ./falloff { Falloff, min_preference }
import ./numbers { to_fraction }
import ./problems { FitProblem }

// `preference` is the gap between this line's eigenvalue and the next, from 0 to 1.
pub data Center<n> { line: [F64; n], preference: F64 }

// Returns the line that the vectors lie nearest to, or for a girdle, farthest from.
pub fn find_center<T, n>(observations: [T], falloff: Falloff, parts: fn(T) -> [F64; n]) -> Center<n>
    fails FitProblem {
  require not observations.is_empty()

  var matrix = scatter_matrix(observations, parts)
  lines = diagonalize(edit matrix)

  scores = List.filled_by(n, i => if falloff is :girdle { -matrix[i][i] } else { matrix[i][i] })
  best = clear_winner(scores) else fail :no_preferred_direction
  Center { line: lines[best], preference: lead(scores, best) }
}

// Returns the scatter matrix's eigenvalues, largest first. There has to be an observation.
pub fn find_strengths<T, n>(observations: [T], parts: fn(T) -> [F64; n]) -> [F64; n] {
  claim every strength in result { 0.0 <= strength <= 1.0 }

  // Rounding the matrix's large entries swamps an eigenvalue under 1e-16. Measured again along its
  // eigenvectors, small eigenvalues come from small entries, and keep their digits.
  var matrix = scatter_matrix(observations, parts)
  lines = diagonalize(edit matrix)
  matrix = scatter_matrix(observations, seen => parts_along(lines, parts(seen)))
  _ = diagonalize(edit matrix)

  var strengths = [0.0; n]
  for i in 0..n { strengths[i] = matrix[i][i] }
  strengths.sort_by(strength => -strength)

  // The total is 1 but for rounding. Dividing by it gives copies a strength of exactly 1.
  total = math.sum(strengths)
  for i in 0..n { strengths[i] = to_fraction(strengths[i] / total) }

  strengths
}

// The first strengths are along the center, or a girdle's plane, and the rest are across it. This
// adds up the rest, since taking the first from 1 would lose a tight cluster's digits.
pub fn fine_miss(strengths: [F64], falloff: Falloff) -> F64 {
  var miss = 0.0
  for i in falloff.along..strengths.size { miss += strengths[i] }
  miss
}

// Returns the gap between the last strength that's along, and the first that's across.
pub fn fine_preference(strengths: [F64], falloff: Falloff) -> F64 {
  require falloff.along < strengths.size

  strengths[falloff.along - 1] - strengths[falloff.along]
}

fn parts_along<n>(lines: [[F64; n]; n], vector: [F64; n]) -> [F64; n] {
  var parts = [0.0; n]
  for i in 0..n { parts[i] = math.dot(lines[i], vector) }
  parts
}

// Returns the position of the highest score, unless rounding alone could have put it there.
fn clear_winner(scores: [F64]) -> Size? {
  claim if result is some(best) { best < scores.size }
  claim if result is some(best) { wins_clearly(scores, best) }
  claim if result is none {
    every i in 0..scores.size { not wins_clearly(scores, i) }
  }

  for i in 0..scores.size {
    if lead(scores, i) > min_preference { return i }
  }

  none
}

spec fn wins_clearly(scores: [F64], at: Int) -> Bool {
  0 <= at < scores.size and every i in 0..scores.size { i == at or scores[at] - scores[i] > 1e-12 }
}

// Returns how far one score is above the best of the others.
fn lead(scores: [F64], at: Size) -> F64 {
  require at < scores.size

  claim (result > 1e-12) == wins_clearly(scores, at)

  var least = F64.infinity()
  for i, score in scores {
    invariant (least > 1e-12) == every k in 0..i { k == at or scores[at] - scores[k] > 1e-12 }

    if i != at { least = min(least, scores[at] - score) }
  }

  least
}

// The sums are exact, so observations cancel out whatever their order and number.
fn scatter_matrix<T, n>(observations: [T], parts: fn(T) -> [F64; n]) -> [[F64; n]; n] {
  var matrix = [[0.0; n]; n]
  for row in 0..n {
    for column in 0..=row {
      var total = ExactSum.new()
      for seen in observations { total.add(parts(seen)[row] * parts(seen)[column]) }
      matrix[row][column] = total.value() / F64(observations.size)
      matrix[column][row] = matrix[row][column]
    }
  }

  matrix
}

// Each sweep about doubles the correct digits, and a 4 by 4 matrix needs 6 or so.
const sweeps = 16

// Leaves a symmetric matrix's eigenvalues on its diagonal, and returns their unit eigenvectors in
// the same order. This is Jacobi's method, which is accurate even when eigenvalues tie.
fn diagonalize<n>(edit matrix: [[F64; n]; n]) -> [[F64; n]; n] {
  var lines = [[0.0; n]; n]
  for i in 0..n { lines[i][i] = 1.0 }

  for _ in 0..sweeps {
    for q in 1..n {
      for p in 0..q {
        if matrix[p][q] == 0.0 { continue }

        // Turning the plane of p and q by this angle makes their shared entry 0.
        angle = (2.0 * matrix[p][q] / (matrix[q][q] - matrix[p][p])).atan() / 2.0
        turn = Turn { cosine: angle.cos(), sine: angle.sin() }
        for k in 0..n {
          (matrix[p][k], matrix[q][k]) = turn.apply(matrix[p][k], matrix[q][k])
        }

        for k in 0..n {
          (matrix[k][p], matrix[k][q]) = turn.apply(matrix[k][p], matrix[k][q])
        }

        for k in 0..n {
          (lines[p][k], lines[q][k]) = turn.apply(lines[p][k], lines[q][k])
        }

        matrix[p][q] = 0.0
        matrix[q][p] = 0.0
      }
    }
  }

  lines
}

type Turn { cosine: F64, sine: F64 }

fn Turn.apply(self, a: F64, b: F64) -> (F64, F64) {
  (@cosine * a - @sine * b, @sine * a + @cosine * b)
}
