// Statistics for the tests, which share no code with the package.

import math { pi }
import random
import vectors { Vec3, vec3 }

// Returns whether the values could have come from a density on `low..high`, by Kolmogorov and
// Smirnov's test at a level of about 1 in 100,000. It also checks that the density adds up to 1.
pub fn follows(values: [F64], low: F64, high: F64, density: fn(F64) -> F64) -> Bool {
  steps = 1000
  step = (high - low) / F64(steps)
  sorted = values.sorted()
  var total = 0.0, widest_gap = 0.0
  for i in 0..steps {
    // This is Gauss's two-point rule, which never looks at the ends of the range.
    middle = low + (F64(i) + 0.5) * step
    offset = step / F64.sqrt(12.0)
    total += (density(middle - offset) + density(middle + offset)) * step / 2.0

    seen = F64(sorted.partition_point(value => value <= middle + step / 2.0)) / F64(values.size)
    widest_gap = max(widest_gap, (seen - total).abs())
  }

  total.is_near(1.0, 1e-6) and widest_gap * F64(values.size).sqrt() < 2.5
}

pub fn is_even(values: [F64], low: F64, high: F64) -> Bool {
  follows(values, low, high, _ => 1.0 / (high - low))
}

// Returns the length of the circle on the unit sphere that's at this angle from a point.
pub fn circle_length(angle: F64) -> F64 { 2.0 * pi * angle.sin() }

// Returns how far around `center` a vector lies, from -pi to pi, from a start that `center` fixes.
pub fn azimuth(center: Vec3<F64>, v: Vec3<F64>) -> F64 {
  start = center.unit_perpendicular() else panic("a center has unit length")
  v.dot(center.cross(start)).atan2(v.dot(start))
}

// Returns whether unit vectors are spread evenly around `center`. They also have to be even in each
// of four rings, since a spiral is even as a whole.
pub fn goes_evenly_around(center: Vec3<F64>, draws: [Vec3<F64>]) -> Bool {
  outward = draws.sorted_by(v => (v - center).length()).map(v => azimuth(center, v))
  is_even_throughout(outward, -pi, pi)
}

// Returns whether the values are even, and so is each quarter of the list.
pub fn is_even_throughout(values: [F64], low: F64, high: F64) -> Bool {
  is_even(values, low, high)
    and values.chunks(values.size.ceil_div(4)).all(quarter => is_even(quarter, low, high))
}

// Returns whether two values all but coincide. That finds spokes too fine for `is_even` to see.
pub fn has_repeats(values: [F64]) -> Bool {
  sorted = values.sorted()
  any i in 1..sorted.size { sorted[i] - sorted[i - 1] < 1e-7 }
}

// Returns the first, third, fifth and so on for a `start` of 0, and the others for 1.
pub fn every_other<T: Copy>(values: [T], start: Int) -> List<T> {
  List.filled_by((values.size - start + 1) / 2, i => values[2 * i + start])
}

// Returns whether each pair of unit vectors is half a circle apart around `center`, to within
// 1e-12. Their parts along it then match, and their parts across it cancel.
pub fn is_in_pairs(center: Vec3<F64>, draws: [Vec3<F64>]) -> Bool {
  every i in 1..draws.size by 2 {
    along = center.dot(draws[i] - draws[i - 1])
    along.hypot(center.cross(draws[i] + draws[i - 1]).length()) <= 1e-12
  }
}

pub fn share_where<T>(values: [T], holds: fn(T) -> Bool) -> F64 {
  F64(values.count(holds)) / F64(values.size)
}

// Returns an angle under 1e-9 radians, of any size down to the smallest F64.
pub fn tiny_angle(edit rng: random.Rng) -> F64 { F64.pow(2.0, -30.0 - 1044.0 * rng.float()) }

// Returns whether a tiny angle is right, to within a few of its last digits.
pub fn has_digits_of(angle: F64, expected: F64) -> Bool {
  angle.is_near(expected, 1e-15 * expected + 1e-323)
}

// Returns whether a figure agrees with one that was rounded to six digits.
pub fn rounds_to(figure: F64, expected: F64) -> Bool {
  figure.is_near(expected, F64.pow(10.0, expected.log10().floor()) * 5e-6)
}

// Returns whether parts agree with ones that were rounded to six decimals.
pub fn parts_round_to(parts: [F64], expected: [F64]) -> Bool {
  parts.size == expected.size and every i in 0..parts.size { parts[i].is_near(expected[i], 5e-7) }
}

// Small whole numbers often give copies, opposites and ties, and look like no bell curve.
pub type Part = Int where -2 <= it <= 2

test "the check tells a wrong density from the right one" {
  values = List.filled_by(4000, i => (F64(i) + 0.5) / 4000.0)
  expect is_even(values, 0.0, 1.0)
  expect not follows(values, 0.0, 1.0, x => 0.8 + 0.4 * x)
  expect not follows(values, 0.0, 1.0, _ => 1.001)
}

test "the check tells spokes and spirals from an even spread" {
  up = vec3(0.0, 0.0, 1.0)
  expect goes_evenly_around(up, spread_by((_, turn) => turn))
  expect not goes_evenly_around(up, spread_by((_, turn) => (turn * 8.0).floor() / 8.0))
  expect not goes_evenly_around(up, spread_by((polar, _) => polar))
}

test "the check tells a twin from a copy, an opposite, a mirror image and a near miss" {
  (up, draw) = (vec3(0.0, 0.0, 1.0), vec3(0.48, 0.64, 0.6))
  expect is_in_pairs(up, [draw, vec3(-0.48, -0.64, 0.6)])
  for wrong in [draw, draw * -1.0, vec3(-0.48, 0.64, 0.6), vec3(-0.48 + 2e-12, -0.64, 0.6)] {
    expect not is_in_pairs(up, [draw, wrong])
  }
}

fn spread_by(turn_at: fn(F64, F64) -> F64) -> List<Vec3<F64>> {
  var rng = random.new(15)
  List.filled_by(4000, _ => {
    polar = rng.float()
    around = 2.0 * pi * turn_at(polar, rng.float())
    vec3(polar.sin() * around.cos(), polar.sin() * around.sin(), polar.cos())
  })
}
