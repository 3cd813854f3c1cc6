import math { pi }
import random
import ./axis { Axis }
import ./checks { rounds_to }
import ./rotation_fisher { RotationFisher }
import ./samples { moved }

test "two axes say nothing of their plane's margin, and a third in it gives 0" {
  (count, chance, margin) = each((2, 0.282647, pi / 2.0), (3, 0.415880, 0.0))
  flat = [Axis(1.0, 0.0, 0.0), Axis(1.0, 1.0, 0.0), Axis(0.0, 1.0, 0.0)]
  report = Watson.report_girdle(flat[..count])
  expect report.center == Axis(0.0, 0.0, 1.0) and report.margin == margin
  expect rounds_to(report.chance, chance)
  expect Watson.fit_girdle(flat[..count]) fails :no_spread
}

test "entering either of two axes again leaves their girdle the widest margin" {
  (a, b) = (Axis(1.0, 0.0, 0.2), Axis(1.0, 0.1, 0.2))
  cases: List<(List<Axis>, F64)> = [
    ([a, b, a, b], 0.00132926),
    ([a, b, Axis(-3.0, 0.0, -0.6)], 0.0107771),
  ]
  (readings, chance) = each(cases)
  report = Watson.report_girdle(readings)
  expect report.center.angle_to(Axis(-0.196116, 0.0, 0.980581)) < 1e-6
  expect rounds_to(report.chance, chance)
  expect report.margin == pi / 2.0
  expect Watson.fit_girdle(readings) fails :no_spread
}

test "repeats of two axes narrow a cluster's margin, and not a girdle's" {
  (x, y) = (Axis(1.0, 0.0, 0.0), Axis(0.0, 1.0, 0.0))
  readings = List.filled(15, x) + List.filled(5, y)
  (cluster, girdle) = (Watson.report_cluster(readings), Watson.report_girdle(readings))
  for report in [cluster, girdle] {
    expect report.count == 20 and report.strengths == [0.75, 0.25, 0.0]
    expect rounds_to(report.chance, 2.60328e-8)
  }

  expect cluster.center == x and rounds_to(cluster.margin, 0.296543)
  expect girdle.center == Axis(0.0, 0.0, 1.0) and girdle.margin == pi / 2.0
}

// Returns the axis as it might be read again: from either end, at any length, or after a turn and
// its inverse.
fn reread(axis: Axis, edit rng: random.Rng) -> Axis {
  turn = RotationFisher.even().draw(edit rng)
  end = if rng.chance(0.5) {
    axis.direction
  } else {
    turn.inverse().rotate(turn.rotate(axis.direction))
  }

  v = end.vector() * rng.normal()
  Axis(v.x, v.y, v.z)
}

test "a girdle of two axes has the widest margin, however they're repeated" (seed: u32, extra: u8) {
  var rng = random.new(seed)

  // On the equator, rounding decides which end of an axis is stored.
  for a in [Watson.even().draw(edit rng), Axis(rng.normal(), rng.normal(), 0.0)] {
    b = moved(a, pi / 2.0 * F64.pow(1e-4, rng.float()), edit rng)
    var readings: List<Axis> = [a, b]
    for _ in 0..=Int(extra) {
      readings.push(reread(if rng.chance(0.7) { a } else { b }, edit rng))
    }

    rng.shuffle(edit readings)
    expect Watson.report_girdle(readings, each(0.01, 0.95)).margin == pi / 2.0
  }
}

test "a third axis counts once it's over 1e-12 radians from the others" (seed: u32) {
  var rng = random.new(seed)
  turn = RotationFisher.even().draw(edit rng)
  for (gap, margin) in [(0.99e-12, pi / 2.0), (1.01e-12, 0.0), (1e-9, 0.0)] {
    three = [0.0, gap, 1.0].map(t => Axis.along(turn.rotate(Direction(t.cos(), t.sin(), 0.0))))
    var readings = three + three
    rng.shuffle(edit readings)
    expect Watson.report_girdle(readings).margin == margin
  }
}

// Each of these is a repeat of its neighbor, but not of the one after that.
test "order and repeats never decide whether a girdle is of two axes" (seed: u32) {
  var rng = random.new(seed)
  turn = RotationFisher.even().draw(edit rng)
  angles = [0.0, 0.7e-12, 1.4e-12, 1.0]
  var readings = angles.map(t => Axis.along(turn.rotate(Direction(t.cos(), t.sin(), 0.0))))
  margin = Watson.report_girdle(readings).margin
  for _ in 0..10 {
    rng.shuffle(edit readings)
    expect Watson.report_girdle(readings).margin == margin
    readings.push(readings[0])
  }
}

test "two axes that favor no one plane cancel out, as they do for the fit" {
  (gap, copies) = each((1e-9, 1), (1e-5, 1000))
  readings = List.filled(copies, Axis(1.0, 0.0, 0.0)) + [Axis(1.0, gap, 0.0)]
  expect Watson.fit_girdle(readings) fails :no_preferred_direction
  expect Watson.report_girdle(readings) fails :no_preferred_direction
}

test "repeats count as observations in a girdle of three axes" {
  (a, b) = (Axis(1.0, 0.0, 0.2), Axis(1.0, 0.1, 0.2))
  expect Watson.report_girdle([a, b, a, b, Axis(1.0, 0.2, 0.2)]).margin == 0.0

  c = Axis(1.0, 0.2, 0.21)
  report = Watson.report_girdle([a, b, c, a, b, c])
  expect rounds_to(report.chance, 1.89794e-5) and rounds_to(report.margin, 0.0531792)
}
