// Tests of every report on copies of one reading.

import math { pi }
import random { Rng }
import ./axis { Axis }
import ./checks { rounds_to }
import ./direction { Direction }
import ./fisher { Fisher }
import ./rotation { Rotation }
import ./rotation_fisher { RotationFisher }
import ./watson { Watson }

// Either sign gives the same axis, and the same rotation.
fn any_signs(count: Size, edit rng: Rng) -> List<F64> {
  List.filled_by(count, _ => if rng.chance(0.5) { 1.0 } else { -1.0 })
}

test "copies of a direction are their own center, with a margin of 0 unless alone" (seed: u32) {
  var rng = random.new(seed)
  for reading in [Direction.plus_z(), Direction(rng.normal(), rng.normal(), rng.normal())] {
    for (count, chance) in [(1, 0.391625), (2, 0.111610), (3, 0.0292909), (7, 0.000105276)] {
      copies = List.filled(count, reading)
      report = Fisher.report(copies)
      expect report.center == reading and report.cone.contains(reading)
      expect report.margin == if count == 1 { pi } else { 0.0 }
      expect report.strength == 1.0 and report.precision is none
      expect rounds_to(report.chance, chance)
      expect Fisher.fit(copies) fails :no_spread
    }
  }
}

test "copies of an axis are their own center as a cluster, and cancel out as a girdle" (seed: u32) {
  var rng = random.new(seed)
  (x, y, z) = (rng.normal(), rng.normal(), rng.normal())
  for count in [1, 2, 3, 7] {
    copies = any_signs(count, edit rng).map(s => Axis(s * x, s * y, s * z))
    report = Watson.report_cluster(copies)
    expect report.center == Axis(x, y, z) and report.strengths[0] == 1.0
    expect report.margin == if count == 1 { pi / 2.0 } else { 0.0 }
    expect Watson.report_girdle(copies) fails :no_preferred_direction
  }
}

test "copies of a rotation are their own center, with a margin of 0 unless alone" (seed: u32) {
  var rng = random.new(seed)
  (w, x, y, z) = (rng.normal(), rng.normal(), rng.normal(), rng.normal())
  for count in [1, 2, 3, 7] {
    for signs in [List.filled(count, 1.0), any_signs(count, edit rng)] {
      copies = signs.map(s => Rotation.from_quaternion(s * w, s * x, s * y, s * z))
      report = RotationFisher.report(copies)
      expect report.center == copies[0] and report.strengths[0] == 1.0
      expect report.margin == if count == 1 { pi } else { 0.0 }
    }
  }
}

test "three copies of a direction lie inside their own cone of confidence" {
  reading = Direction(3.0, 0.0, 4.0)
  report = Fisher.report([reading, reading, reading])
  expect (report.center.x, report.center.y, report.center.z) == (0.6, 0.0, 0.8)
  expect report.margin == 0.0 and report.cone.contains(reading)
}

test "a quaternion and its negative are copies, and one of them is their center" {
  reading = Rotation.from_quaternion(1.0, 2.0, 3.0, 4.0)
  negative = Rotation.from_quaternion(-1.0, -2.0, -3.0, -4.0)
  report = RotationFisher.report([reading, negative, reading])
  expect report.center == reading or report.center == negative
  expect report.margin == 0.0
}

test "one different reading among copies moves their center, wherever it comes" (seed: u32) {
  var rng = random.new(seed)
  (start, at) = (RotationFisher.even().draw(edit rng), rng.below(4))
  x = Direction(1.0, 0.0, 0.0)
  turns = List.filled_by(4, i => if i == at { Rotation.about(x, 4e-9).then(start) } else { start })
  expect RotationFisher.report(turns).center.angle_to(start).is_near(1e-9, 1e-14)

  directions = turns.map(turn => turn.rotate(Direction.plus_z()))
  usual = start.rotate(Direction.plus_z())
  expect Fisher.report(directions).center.angle_to(usual).is_near(1e-9, 1e-14)

  axes = directions.map(seen => Axis.along(seen))
  expect Watson.report_cluster(axes).center.angle_to(Axis.along(usual)).is_near(1e-9, 1e-14)
}
