import math

test "a direction's mean miss agrees with the Langevin function" {
  concentration = each(0.1, 1.0, 10.0, 29.9, 30.0, 1e3)
  expected = (1.0 / concentration - 2.0 / (2.0 * concentration).expm1()) / 2.0
  expect (Falloff.direction.mean_miss(2.0 * concentration) / expected).is_near(1.0, 1e-13)
}

test "a fit undoes the mean miss, at any size" {
  falloff = each(Falloff.all)
  rate = each(1e-3, 1.0, 20.0, 59.999, 60.0, 60.001, 1e5, 1e27)
  expect (falloff.fit_rate(falloff.mean_miss(rate), 1.0) / rate).is_near(1.0, 1e-10)
}

test "a girdle's mean height agrees with the error function" {
  rate = each(1e-6, 1.0, 59.9, 60.0, 1e30)
  expected = math.pi.sqrt() / 2.0 * rate.sqrt().erf() / rate.sqrt()
  expect (Falloff.girdle.mean_height(rate) / expected).is_near(1.0, 1e-13)
}
