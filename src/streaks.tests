// Tests of what README.md says about scatter that isn't round.

import random
import ./axis { Axis }
import ./checks { share_where }
import ./direction { Direction }
import ./fisher { Fisher }
import ./rotation { Rotation }
import ./rotation_fisher { RotationFisher }
import ./samples { turned_at_random }
import ./watson { Watson }

test "the margin of five observations about a hinge or along a streak is too narrow" {
  var rng = random.new(26)
  up = Direction.plus_z()
  samples = List.filled_by(4000, _ => List.filled_by(5, _ => 0.1 * rng.normal()))
  hinges = samples.map(angles => RotationFisher.report(angles.map(t => Rotation.about(up, t))))
  held = share_where(hinges, report => report.center.angle_to(Rotation.identity()) <= report.margin)
  expect held.is_near(0.865, 0.025)

  streaks = samples.map(angles => Fisher.report(angles.map(t => Direction(t.sin(), 0.0, t.cos()))))
  expect share_where(streaks, report => report.cone.contains(up)).is_near(0.898, 0.025)
}

test "a hinge or a streak leaves no strength after the second" (seed: u32) {
  var rng = random.new(seed)
  angles = List.filled_by(20, _ => 0.1 * rng.normal())
  (hinge, start) = (Watson.even().draw(edit rng).direction, RotationFisher.even().draw(edit rng))
  turns = RotationFisher.report(angles.map(t => start.then(Rotation.about(hinge, t))))
  expect turns.strengths[1] > 1e-4 and turns.strengths[2] < 1e-20

  streak = turned_at_random(angles.map(t => [t.sin(), 0.0, t.cos()]), edit rng)
  axes = Watson.report_cluster(streak.map(seen => Axis.along(seen)))
  expect axes.strengths[1] > 1e-4 and axes.strengths[2] < 1e-20
}

test "in a round cluster, the second strength is seldom many times the last" {
  (count, ratio) = each((20, 5.0), (100, 2.0))
  var rng = random.new(27)
  cluster = Watson(Axis(2.0, -3.0, 6.0), 50.0)
  axes = List.filled_by(400, _ => Watson.report_cluster(cluster.draws(edit rng, count)).strengths)
  expect share_where(axes, strengths => strengths[1] > ratio * strengths[2]) < 0.08

  source = RotationFisher(Rotation.identity(), 100.0)
  turns = List.filled_by(400, _ => RotationFisher.report(source.draws(edit rng, count)).strengths)
  expect share_where(turns, strengths => strengths[1] > ratio * strengths[3]) < 0.08
}
