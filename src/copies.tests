// Tests of every report on copies of one reading.

import random
import ./axis { Axis }
import ./direction { Direction }
import ./fisher { Fisher }
import ./rotation { Rotation }
import ./rotation_fisher { RotationFisher }
import ./watson { Watson }

test "copies of any direction, axis or rotation are exactly their own center" {
  count = each(1, 2, 3, 7)
  var rng = random.new(28)
  for _ in 0..1000 {
    (w, x, y, z) = (rng.normal(), rng.normal(), rng.normal(), rng.normal())
    pointing = Fisher.report(List.filled(count, Direction(x, y, z)))
    expect pointing.center == Direction(x, y, z) and pointing.cone.contains(Direction(x, y, z))

    // Either sign gives the same axis, and the same rotation.
    signs = List.filled_by(count, _ => if rng.chance(0.5) { 1.0 } else { -1.0 })
    expect Watson.report_cluster(signs.map(s => Axis(s * x, s * y, s * z))).center == Axis(x, y, z)

    turns = signs.map(s => Rotation.from_quaternion(s * w, s * x, s * y, s * z))
    expect turns.has(RotationFisher.report(turns).center)
  }
}

test "one different reading among copies moves their center, wherever it comes" (seed: u32) {
  var rng = random.new(seed)
  (start, at) = (RotationFisher.even().draw(edit rng), rng.below(4))
  x = Direction(1.0, 0.0, 0.0)
  turns = List.filled_by(4, i => if i == at { Rotation.about(x, 4e-9).then(start) } else { start })
  expect RotationFisher.report(turns).center.angle_to(start).is_near(1e-9, 1e-14)

  directions = turns.map(turn => turn.rotate(Direction.plus_z()))
  usual = start.rotate(Direction.plus_z())
  expect Fisher.report(directions).center.angle_to(usual).is_near(1e-9, 1e-14)

  axes = directions.map(seen => Axis.along(seen))
  expect Watson.report_cluster(axes).center.angle_to(Axis.along(usual)).is_near(1e-9, 1e-14)
}
