// Draws and fits a million of each kind, which shows a bias that's too small for the other tests.

import directions { Axis, Direction, Fisher, Region, Rotation, RotationFisher, Watson }
import random

const count = 1_000_000

type Missed { what: Text }

Missed is Shown {
  fn text(self) -> Text { "wrong: {@what}" }
}

fn confirm(what: Str, holds: Bool) {
  if not holds { fail Missed { what } }
}

fn confirm_fit(what: Str, center_error: F64, concentration_ratio: F64) {
  confirm("the center of {what}", center_error < 0.003)
  confirm("the concentration of {what}", concentration_ratio.is_near(1.0, 0.005))
}

fn cancel_out(observations: [Direction]) -> Bool {
  _ = Fisher.fit(observations) catch problem { return problem is :no_preferred_direction }
  false
}

fn axes_cancel_out(observations: [Axis]) -> Bool {
  _ = Watson.fit_cluster(observations) catch problem { return problem is :no_preferred_direction }
  false
}

fn main() {
  var rng = random.new(1)
  center = Direction(2.0, -3.0, 6.0)

  in_band = Region.band(center, 1.0, 1.0 + 2e-12).draws(edit rng, count)
  confirm("the count", in_band.size == count)
  confirm("a thin band", in_band.all(draw => 1.0 <= center.angle_to(draw) <= 1.0 + 2e-12))

  pointing = Fisher(center, 4.0).draws(edit rng, count)
  fisher = Fisher.fit(pointing)
  confirm_fit("directions", fisher.center().angle_to(center), fisher.concentration / 4.0)

  confirm("opposites", cancel_out(pointing + pointing.map(draw => draw.opposite())))

  axis = Axis.along(center)
  cluster = Watson.fit_cluster(Watson(axis, 4.0).draws(edit rng, count))
  confirm_fit("axes", cluster.center.angle_to(axis), cluster.concentration / 4.0)
  girdle = Watson.fit_girdle(Watson(axis, -4.0).draws(edit rng, count))
  confirm_fit("a girdle", girdle.center.angle_to(axis), girdle.concentration / -4.0)

  // In this order, a plain sum's rounding would pile up into a preference.
  crossed = List.filled(count / 2, axis) + List.filled(count / 2, Axis(3.0, 2.0, 0.0))
  confirm("axes at right angles", axes_cancel_out(crossed))

  turn = Rotation.about(center, 2.0)
  turns = RotationFisher.fit(RotationFisher(turn, 4.0).draws(edit rng, count))
  confirm_fit("rotations", turns.center.angle_to(turn), turns.concentration / 4.0)
}
