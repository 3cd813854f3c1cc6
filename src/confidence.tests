// Tests of all four reports together.

import random { Rng }
import ./axis { Axis }
import ./checks { Part, share_where }
import ./direction { Direction }
import ./fisher { Fisher }
import ./rotation { Rotation }
import ./rotation_fisher { RotationFisher }
import ./watson { Watson }

type Kind = pointing | cluster | girdle | turning

// Reads each row as a direction, an axis or a quaternion. Returns none if they cancel out.
fn margin_of(kind: Kind, rows: [[F64; 4]], level: F64) -> F64? {
  directions = rows.map(row => Direction(row[0], row[1], row[2]))
  axes = directions.map(seen => Axis.along(seen))
  turns = rows.map(row => Rotation.from_quaternion(row[0], row[1], row[2], row[3]))
  margin = match kind {
    :pointing => Fisher.report(directions, level).margin
    :cluster => Watson.report_cluster(axes, level).margin
    :girdle => Watson.report_girdle(axes, level).margin
    :turning => RotationFisher.report(turns, level).margin
  } catch :no_preferred_direction {
    return none
  }

  margin
}

// A report panics if one of its figures is NaN or far out of range.
test "odd observations get a margin that grows with the level, from the least to the last" (
  first: [Part; 4],
  rest: List<[Part; 4]>,
  kind: Kind,
  seed: u32,
) {
  var rng = random.new(seed)
  noise = [5e-324, 1e-160, 1e-16, 1e-14, 1e-12, 1e-9, 1e-6][rng.below(7)]
  rows = ([first] + rest).map(row => {
    var parts = [0.0; 4]
    for i in 0..4 { parts[i] = F64(row[i]) + noise * (1.0 + 9.0 * rng.float()) }
    parts
  })

  var last = 0.0
  for level in [5e-324, 1e-17, 0.5, 0.95, 0.9999999999999999] {
    margin = margin_of(kind, rows, level) else return
    expect last <= margin <= if kind is :cluster | :girdle { pi / 2.0 } else { pi }
    last = margin
  }
}

fn has_five_digits(margin: F64, expected: F64) -> Bool { (margin / expected).is_near(1.0, 1e-6) }

fn turned_at_random(rows: [[F64; 3]], edit rng: Rng) -> List<Direction> {
  turn = RotationFisher.even().draw(edit rng)
  rows.map(row => turn.rotate(Direction(row[0], row[1], row[2])))
}

test "a tight cluster's margin keeps five digits, wherever it points" (seed: u32) {
  var rng = random.new(seed)
  for t in [1e-9, 1e-7, 1e-5] {
    four =
      turned_at_random([[t, 0.0, 1.0], [-t, 0.0, 1.0], [0.0, t, 1.0], [0.0, -t, 1.0]], edit rng)
    expected = t * (F64.cbrt(20.0) - 1.0).sqrt()
    expect has_five_digits(Fisher.report(four).margin, expected)
    expect has_five_digits(
      Watson.report_cluster(four.map(seen => Axis.along(seen))).margin,
      expected,
    )

    // With 3 and 3 degrees of freedom, F is 9.276628.
    center = RotationFisher.even().draw(edit rng)
    pair = [t, -t].map(angle => center.then(Rotation.about(four[0], angle)))
    expect has_five_digits(RotationFisher.report(pair).margin, t * F64.sqrt(9.276628))
  }
}

test "a thin girdle's margin keeps five digits, even in a narrow fan" (seed: u32) {
  var rng = random.new(seed)
  t = 1e-9
  for fan in [1.0, 1e-2, 1.1e-5] {
    four =
      turned_at_random([[1.0, fan, t], [1.0, fan, -t], [1.0, -fan, t], [1.0, -fan, -t]], edit rng)
    margin = Watson.report_girdle(four.map(seen => Axis.along(seen))).margin
    expect has_five_digits(margin, t / fan * F64.sqrt(19.0))
  }
}

test "a fan so narrow that its fit finds no spread has a margin of 0" (seed: u32) {
  var rng = random.new(seed)
  for (fan, t) in [(0.9e-5, 1e-9), (2e-6, 4e-9), (1e-3, 0.9e-11)] {
    rows = [[1.0, fan, t], [1.0, fan, -t], [1.0, -fan, t], [1.0, -fan, -t]]
    four = turned_at_random(rows, edit rng).map(seen => Axis.along(seen))
    expect Watson.fit_girdle(four) fails :no_spread
    expect Watson.report_girdle(four).margin == 0.0
  }
}

test "the margin of five observations about a hinge or along a streak is too narrow" {
  var rng = random.new(26)
  up = Direction.plus_z()
  samples = List.filled_by(4000, _ => List.filled_by(5, _ => 0.1 * rng.normal()))
  hinges = samples.map(angles => RotationFisher.report(angles.map(t => Rotation.about(up, t))))
  held = share_where(hinges, report => report.center.angle_to(Rotation.identity()) <= report.margin)
  expect held.is_near(0.865, 0.025)

  streaks = samples.map(angles => Fisher.report(angles.map(t => Direction(t.sin(), 0.0, t.cos()))))
  expect share_where(streaks, report => report.cone.contains(up)).is_near(0.898, 0.025)
}

test "a hinge or a streak leaves no strength after the second" (seed: u32) {
  var rng = random.new(seed)
  angles = List.filled_by(20, _ => 0.1 * rng.normal())
  (hinge, start) = (Watson.even().draw(edit rng).direction, RotationFisher.even().draw(edit rng))
  turns = RotationFisher.report(angles.map(t => start.then(Rotation.about(hinge, t))))
  expect turns.strengths[1] > 1e-4 and turns.strengths[2] < 1e-20

  streak = turned_at_random(angles.map(t => [t.sin(), 0.0, t.cos()]), edit rng)
  axes = Watson.report_cluster(streak.map(seen => Axis.along(seen)))
  expect axes.strengths[1] > 1e-4 and axes.strengths[2] < 1e-20
}

test "in a round cluster, the second strength is seldom many times the last" {
  (count, ratio) = each((20, 5.0), (100, 2.0))
  var rng = random.new(27)
  cluster = Watson(Axis(2.0, -3.0, 6.0), 50.0)
  axes = List.filled_by(400, _ => Watson.report_cluster(cluster.draws(edit rng, count)).strengths)
  expect share_where(axes, strengths => strengths[1] > ratio * strengths[2]) < 0.08

  source = RotationFisher(Rotation.identity(), 100.0)
  turns = List.filled_by(400, _ => RotationFisher.report(source.draws(edit rng, count)).strengths)
  expect share_where(turns, strengths => strengths[1] > ratio * strengths[3]) < 0.08
}

test "copies of any direction, axis or rotation are exactly their own center" {
  count = each(1, 2, 3, 7)
  var rng = random.new(28)
  for _ in 0..1000 {
    (w, x, y, z) = (rng.normal(), rng.normal(), rng.normal(), rng.normal())
    pointing = Fisher.report(List.filled(count, Direction(x, y, z)))
    expect pointing.center == Direction(x, y, z) and pointing.cone.contains(Direction(x, y, z))

    // Either sign gives the same axis, and the same rotation.
    signs = List.filled_by(count, _ => if rng.chance(0.5) { 1.0 } else { -1.0 })
    expect Watson.report_cluster(signs.map(s => Axis(s * x, s * y, s * z))).center == Axis(x, y, z)

    turns = signs.map(s => Rotation.from_quaternion(s * w, s * x, s * y, s * z))
    expect turns.has(RotationFisher.report(turns).center)
  }
}

test "one different reading among copies moves their center, wherever it comes" (seed: u32) {
  var rng = random.new(seed)
  (start, at) = (RotationFisher.even().draw(edit rng), rng.below(4))
  x = Direction(1.0, 0.0, 0.0)
  turns = List.filled_by(4, i => if i == at { Rotation.about(x, 4e-9).then(start) } else { start })
  expect RotationFisher.report(turns).center.angle_to(start).is_near(1e-9, 1e-14)

  directions = turns.map(turn => turn.rotate(Direction.plus_z()))
  usual = start.rotate(Direction.plus_z())
  expect Fisher.report(directions).center.angle_to(usual).is_near(1e-9, 1e-14)

  axes = directions.map(seen => Axis.along(seen))
  expect Watson.report_cluster(axes).center.angle_to(Axis.along(usual)).is_near(1e-9, 1e-14)
}
