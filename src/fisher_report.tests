import math { pi }
import random
import ./checks { rounds_to }
import ./direction { Direction }

const up = Direction.plus_z()

// Returns four directions that lean from +z toward and away from x and y.
fn leaning_four(across: F64, along: F64) -> List<Direction> {
  [across, -across].flat_map(part => [Direction(part, 0.0, along), Direction(0.0, part, along)])
}

test "a report on five good samples" {
  samples = leaning_four(7.0, 24.0) + [up]
  report = Fisher.report(samples)
  expect report.count == 5 and report.center == up
  expect report.strength.is_near(0.968, 1e-15)
  expect report.precision is some(precision) and precision.is_near(25.0, 1e-13)
  expect rounds_to(report.chance, 0.00283076)
  expect rounds_to(report.margin, 0.272322)
  expect rounds_to(Fisher.report(samples, 0.99).margin, 0.380390)
  expect rounds_to(Fisher.fit(samples).concentration, 31.25)

  var rng = random.new(1)
  angles = report.cone.draws(edit rng, 1000).map(draw => up.angle_to(draw))
  expect angles.size == 1000 and angles.all(angle => angle <= report.margin)
  expect angles.any(angle => angle > 0.99 * report.margin)
}

test "scattered directions could have any center" {
  report = Fisher.report(leaning_four(1.0, 0.0) + [up])
  expect report.center == up and report.margin == pi
  expect rounds_to(report.strength, 0.2)
  expect report.precision is some(precision) and rounds_to(precision, 1.0)
  expect rounds_to(report.chance, 0.896432)
}

test "a report on tight directions keeps its digits" {
  report = Fisher.report(leaning_four(1e-9, 1.0))
  expect report.precision is some(precision) and rounds_to(precision, 1.5e18)
  expect rounds_to(report.chance, 0.00738316)
  expect rounds_to(report.margin, 1.30936e-9)
}

expect Fisher.report([]) fails :no_observations

expect Fisher.report([
  Direction(1.0, 2.0, 3.0),
  Direction(-1.0, -2.0, -3.0),
]) fails :no_preferred_direction

test "a bad level is refused, whatever the directions" {
  level = each(0.0, 1.0, 95.0, F64.nan(), -0.5, F64.infinity())
  expect Fisher.report(leaning_four(7.0, 24.0) + [up], level) fails :level_out_of_range
  expect Fisher.report([], level) fails :level_out_of_range
  expect Fisher.report([up], level) fails :level_out_of_range
}
