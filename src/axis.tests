import math { pi }
import random
import ./checks { has_digits_of, tiny_angle }

test "both ends give the same axis, on the equator too" {
  (x, y, z) = (each(-2.0, 0.0, 1.0), each(-3.0, -0.0, 1.0), each(-1.0, 0.0, 5.0))
  if x == 0.0 and y == 0.0 and z == 0.0 {
    expect Axis(x, y, z) fails :zero_length
    return
  }

  expect Axis(x, y, z) == Axis(-x, -y, -z)
  expect Axis(x, y, z).direction.z >= 0.0
}

test "the angle between axes is the smaller one" {
  expect Axis(1.0, 0.0, 1e-9).angle_to(Axis(1.0, 0.0, -1e-9)).is_near(2e-9, 1e-20)
  expect Axis(1.0, 0.0, 0.0).angle_to(Axis(-1.0, 1.0, 0.0)).is_near(pi / 4.0, 1e-15)
  expect Axis(1.0, 0.0, 0.0).angle_to(Axis(0.0, 1.0, 0.0)) == pi / 2.0
}

test "the angle between axes keeps its digits, however tiny it is" (seed: u32) {
  var rng = random.new(seed)
  (y, z) = (tiny_angle(edit rng), tiny_angle(edit rng))
  expect has_digits_of(Axis(1.0, 0.0, 0.0).angle_to(Axis(1.0, y, -z)), y.hypot(z))
}

expect "{Axis(0.0, 0.0, -2.0)}" == "±(0, 0, 1)"
