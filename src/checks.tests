// Statistics for the tests, which share no code with the package.

import math { pi }

// Returns whether the values could have come from a density on `low..high`, by Kolmogorov and
// Smirnov's test at a level of about 1 in 100,000. It also checks that the density adds up to 1.
pub fn follows(values: [F64], low: F64, high: F64, density: fn(F64) -> F64) -> Bool {
  steps = 1000
  step = (high - low) / F64(steps)
  sorted = values.sorted()
  var total = 0.0, widest_gap = 0.0
  for i in 0..steps {
    // This is Gauss's two-point rule, which never looks at the ends of the range.
    middle = low + (F64(i) + 0.5) * step
    offset = step / F64.sqrt(12.0)
    total += (density(middle - offset) + density(middle + offset)) * step / 2.0

    seen = F64(sorted.partition_point(value => value <= middle + step / 2.0)) / F64(values.size)
    widest_gap = max(widest_gap, (seen - total).abs())
  }

  total.is_near(1.0, 1e-6) and widest_gap * F64(values.size).sqrt() < 2.5
}

pub fn is_even(values: [F64], low: F64, high: F64) -> Bool {
  follows(values, low, high, _ => 1.0 / (high - low))
}

// Returns the length of the circle on the unit sphere that's at this angle from a point.
pub fn circle_length(angle: F64) -> F64 { 2.0 * pi * angle.sin() }

test "the check tells a wrong density from the right one" {
  values = List.filled_by(4000, i => (F64(i) + 0.5) / 4000.0)
  expect is_even(values, 0.0, 1.0)
  expect not follows(values, 0.0, 1.0, x => 0.8 + 0.4 * x)
  expect not follows(values, 0.0, 1.0, _ => 1.001)
}
