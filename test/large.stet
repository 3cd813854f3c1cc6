// Draws and fits a million of each kind, which shows a bias that's too small for the other tests.
// It also reports on a million of each, and checks a million balanced draws.

import directions { Axis, Direction, Fisher, FitProblem, Region, Rotation, RotationFisher, Watson }
import math { pi }
import random
import ./support { confirm }

const count = 1_000_000

fn confirm_fit(what: Str, center_error: F64, concentration_ratio: F64) {
  confirm("the center of {what}", center_error < 0.003)
  confirm("the concentration of {what}", concentration_ratio.is_near(1.0, 0.005))
}

fn refusal_of<T>(fit: fn() -> T fails FitProblem) -> FitProblem? {
  _ = fit() catch problem { return problem }
  none
}

fn confirm_margin(what: Str, margin: F64, expected: F64) {
  confirm("the margin of {what}", (margin / expected).is_near(1.0, 5e-6))
}

// Every observation is 1e-9 radians from its center or its plane, so the margins are known.
fn confirm_reports(turn: Rotation) {
  spread = 1e-9
  ring = List.filled_by(count, i => Direction.from_angles(pi / 2.0, 2.0 * pi * F64(i) / F64(count)))

  // For so many, g is -ln(0.05) / count.
  expected = spread * (F64.ln(20.0) / F64(count)).sqrt()
  tight = ring.map(spoke => turn.rotate(Direction(spoke.x, spoke.y, 1.0 / spread)))
  confirm_margin("directions", Fisher.report(tight).margin, expected)
  confirm_margin(
    "axes",
    Watson.report_cluster(tight.map(seen => Axis.along(seen))).margin,
    expected,
  )

  // A girdle's g is twice that, and its second strength is a half.
  flat = List.filled_by(count, i => {
    height = if i % 2 == 0 { spread } else { -spread }
    Axis.along(turn.rotate(Direction(ring[i].x, ring[i].y, height)))
  })

  confirm_margin("a girdle", Watson.report_girdle(flat).margin, 2.0 * expected)

  // With 3 and 2,999,997 degrees of freedom, F is 2.604912.
  turns = RotationFisher.report(ring.map(spoke => turn.then(Rotation.about(spoke, spread))))
  confirm_margin("rotations", turns.margin, spread * (2.604912 / F64(count)).sqrt())
}

fn confirm_repeats() {
  two = List.filled(count / 2, Axis(1.0, 0.0, 0.2)) + List.filled(count / 2, Axis(1.0, 0.1, 0.2))
  confirm("the margin of two axes", Watson.report_girdle(two).margin == pi / 2.0)
  confirm("the fit of two axes", refusal_of(() => Watson.fit_girdle(two)) == :no_spread)

  (reading, turn) = (Direction(3.0, 0.0, 4.0), Rotation.from_quaternion(1.0, 2.0, 3.0, 4.0))
  confirm("copies of a direction", Fisher.report(List.filled(count, reading)).center == reading)
  axis = Axis.along(reading)
  confirm("copies of an axis", Watson.report_cluster(List.filled(count, axis)).center == axis)
  center = RotationFisher.report(List.filled(count, turn)).center
  confirm(
    "copies of a rotation",
    (center.w, center.x, center.y, center.z) == (turn.w, turn.x, turn.y, turn.z),
  )
}

fn confirm_pairs(what: Str, region: Region, draws: [Direction]) {
  confirm("the count of {what}", draws.size == count)
  confirm("the edges of {what}", draws.all(draw => region.contains(draw)))

  half_turn = Rotation.about(region.center, pi)
  for pair in draws.chunks(2) {
    confirm("a twin in {what}", half_turn.rotate(pair[0]).angle_to(pair[1]) <= 1e-12)
  }
}

fn main() {
  var rng = random.new(1)
  center = Direction(2.0, -3.0, 6.0)

  in_band = Region.band(center, 1.0, 1.0 + 2e-12).draws(edit rng, count)
  confirm("the count", in_band.size == count)
  confirm("a thin band", in_band.all(draw => 1.0 <= center.angle_to(draw) <= 1.0 + 2e-12))

  pointing = Fisher(center, 4.0).draws(edit rng, count)
  fisher = Fisher.fit(pointing)
  confirm_fit("directions", fisher.center().angle_to(center), fisher.concentration / 4.0)

  opposed = pointing + pointing.map(draw => draw.opposite())
  confirm("opposites", refusal_of(() => Fisher.fit(opposed)) == :no_preferred_direction)

  axis = Axis.along(center)
  cluster = Watson.fit_cluster(Watson(axis, 4.0).draws(edit rng, count))
  confirm_fit("axes", cluster.center.angle_to(axis), cluster.concentration / 4.0)
  girdle = Watson.fit_girdle(Watson(axis, -4.0).draws(edit rng, count))
  confirm_fit("a girdle", girdle.center.angle_to(axis), girdle.concentration / -4.0)

  // In this order, a plain sum's rounding would pile up into a preference.
  crossed = List.filled(count / 2, axis) + List.filled(count / 2, Axis(3.0, 2.0, 0.0))
  refusal = refusal_of(() => Watson.fit_cluster(crossed))
  confirm("axes at right angles", refusal == :no_preferred_direction)

  turn = Rotation.about(center, 2.0)
  turns = RotationFisher.fit(RotationFisher(turn, 4.0).draws(edit rng, count))
  confirm_fit("rotations", turns.center.angle_to(turn), turns.concentration / 4.0)

  confirm_reports(turn)
  confirm_repeats()

  // Rounding puts some of these twins outside, so that their pairs have to be moved.
  for region in [Region.band(center, 1.0, 1.0 + 2e-12), Region.cone(center, 1e-15)] {
    confirm_pairs("a thin region", region, region.balanced_draws(edit rng, count))
  }

  confirm_pairs("a cluster", fisher.cone, fisher.balanced_draws(edit rng, count))
}
