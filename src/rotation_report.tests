import math { pi }
import ./checks { rounds_to }
import ./rotation { Rotation }

test "a report on a cluster of rotations" {
  report = RotationFisher.report([
    Rotation.from_quaternion(24.0, 7.0, 0.0, 0.0),
    Rotation.from_quaternion(24.0, -7.0, 0.0, 0.0),
    Rotation.from_quaternion(24.0, 0.0, 7.0, 0.0),
    Rotation.from_quaternion(-24.0, 0.0, 7.0, 0.0),
    Rotation.from_quaternion(24.0, 0.0, 0.0, 7.0),
    Rotation.from_quaternion(24.0, 0.0, 0.0, -7.0),
  ])
  expect report.count == 6 and report.center.angle_to(Rotation.identity()) == 0.0
  expect rounds_to(report.strengths[0], 0.9216)
  expect report.strengths[1..].all(strength => rounds_to(strength, 0.0261333))
  expect rounds_to(report.chance, 1.89839e-6)
  expect rounds_to(report.margin, 0.484575)
}

// No two strengths are equal here, so a margin from the wrong ones would show.
test "a report on rotations that spread more one way than another" {
  turns = [
    Rotation.from_quaternion(4.0, 3.0, 0.0, 0.0),
    Rotation.from_quaternion(4.0, -3.0, 0.0, 0.0),
    Rotation.from_quaternion(12.0, 0.0, 5.0, 0.0),
    Rotation.from_quaternion(12.0, 0.0, -5.0, 0.0),
    Rotation.from_quaternion(24.0, 0.0, 0.0, 7.0),
    Rotation.from_quaternion(24.0, 0.0, 0.0, -7.0),
  ]
  report = RotationFisher.report(turns)
  expect report.center.angle_to(Rotation.identity()) == 0.0
  for i, strength in [0.804557, 0.12, 0.0493097, 0.0261333] {
    expect rounds_to(report.strengths[i], strength)
  }

  expect rounds_to(report.chance, 0.000462084)
  expect rounds_to(report.margin, 0.896206)
  expect rounds_to(RotationFisher.report(turns, 0.5).margin, 0.437754)
  expect rounds_to(RotationFisher.report(turns, 0.99).margin, 1.17951)
  expect rounds_to(RotationFisher.fit(turns).concentration, 4.24145)
}

test "scattered rotations could have any center" {
  turns = [
    Rotation.identity(),
    Rotation.from_quaternion(0.0, 1.0, 0.0, 0.0),
    Rotation.from_quaternion(0.0, 0.0, 1.0, 0.0),
    Rotation.from_quaternion(0.0, 0.0, 0.0, 1.0),
    Rotation.identity(),
  ]
  report = RotationFisher.report(turns)
  expect report.center == Rotation.identity() and report.margin == pi
  for i, strength in [0.4, 0.2, 0.2, 0.2] { expect rounds_to(report.strengths[i], strength) }

  expect rounds_to(report.chance, 0.994250)
  expect rounds_to(RotationFisher.fit(turns).concentration, 0.981895)
}

test "rotations a half turn apart get no report" {
  half_turn = Rotation.from_quaternion(0.0, 1.0, 2.0, 3.0)
  expect RotationFisher.report([Rotation.identity(), half_turn]) fails :no_preferred_direction
}

expect RotationFisher.report([]) fails :no_observations

test "a bad level is refused, whatever the rotations" {
  level = each(0.0, 1.0, 95.0, F64.nan())
  observations = List.filled_by(each(0, 1, 3), i => Rotation.from_quaternion(9.0, F64(i), 0.0, 0.0))
  expect RotationFisher.report(observations, level) fails :level_out_of_range
}
