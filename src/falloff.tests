import math
import random

test "a direction's mean miss agrees with the Langevin function" {
  concentration = each(0.1, 1.0, 10.0, 29.9, 30.0, 1e3)
  expected = (1.0 / concentration - 2.0 / (2.0 * concentration).expm1()) / 2.0
  expect (Falloff.direction.mean_miss(2.0 * concentration) / expected).is_near(1.0, 1e-13)
}

test "a fit undoes the mean miss, at any size" {
  falloff = each(Falloff.all)
  rate = each(1e-3, 1.0, 20.0, 59.999, 60.0, 60.001, 1e5, 1e27)
  expect (falloff.fit_rate(falloff.mean_miss(rate), 1.0) / rate).is_near(1.0, 1e-10)
}

test "a girdle's mean height agrees with the error function" {
  rate = each(1e-6, 1.0, 59.9, 60.0, 1e30)
  expected = math.pi.sqrt() / 2.0 * rate.sqrt().erf() / rate.sqrt()
  expect (Falloff.girdle.mean_height(rate) / expected).is_near(1.0, 1e-13)
}

test "over 40% of tries are kept, at any rate" {
  falloff = each(Falloff.axis, :girdle, :rotation)
  rate = each(0.0, 5e-324, 0.5, 3.0, 10.0, 100.0, 1e8, 2e30)
  var rng = random.new(19)
  tries = List.filled_by(5000, _ => falloff.try_lengths(rate, edit rng))
  expect tries.count(lengths => lengths is not none) > 2000
}

expect shares_of_sum(1.0, 3.0) == (0.25, 0.75)
expect shares_of_sum(1e-45, 0.0) == (1.0, 0.0)
expect shares_of_sum(0.0, 0.0) is none
