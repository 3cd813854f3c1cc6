// Reports on many samples whose true center is known. This uses none of the reports' formulas, and
// asks only whether a margin and a chance mean what they say.

import directions { Axis, Direction, Fisher, Rotation, RotationFisher, Watson }
import random { Rng }

// A share near 95% or 5% then has a standard error of 0.22%.
const samples = 10_000

type Kind = pointing | cluster | girdle | turning
type Outcome { holds_center: Bool, chance: F64 }
type Misled { what: Text, share: F64 }

Misled is Shown {
  fn text(self) -> Text { "wrong: {@what}, in {@share} of samples" }
}

fn try_sample(kind: Kind, concentration: F64, count: Size, edit rng: Rng) -> Outcome {
  center = Direction(2.0, -3.0, 6.0)
  axis = Axis.along(center)
  turn = Rotation.about(center, 2.0)
  (error, margin, chance) = match kind {
    :pointing => {
      report = Fisher.report(Fisher(center, concentration).draws(edit rng, count))
      (report.center.angle_to(center), report.margin, report.chance)
    }
    :cluster => {
      report = Watson.report_cluster(Watson(axis, concentration).draws(edit rng, count))
      (report.center.angle_to(axis), report.margin, report.chance)
    }
    :girdle => {
      // About one pair in a million is too close to fix a plane, and that counts as a miss.
      draws = Watson(axis, -concentration).draws(edit rng, count)
      if count == 2 and draws[0].angle_to(draws[1]) < 2e-6 {
        return Outcome { holds_center: false, chance: 0.0 }
      }

      report = Watson.report_girdle(draws)
      (report.center.angle_to(axis), report.margin, report.chance)
    }
    :turning => {
      report = RotationFisher.report(RotationFisher(turn, concentration).draws(edit rng, count))
      (report.center.angle_to(turn), report.margin, report.chance)
    }
  }

  Outcome { holds_center: error <= margin, chance }
}

fn share_of<E>(happens: fn() -> Bool fails E) -> F64 {
  var times = 0.0
  for _ in 0..samples {
    if happens() { times += 1.0 }
  }

  times / F64(samples)
}

fn confirm(what: Str, share: F64, low: F64, high: F64) {
  if not (low <= share <= high) { fail Misled { what, share } }
}

fn main() {
  var rng = random.new(3)
  for kind in Kind.all {
    for count in [2, 3, 8, 50] {
      // Small samples may err on the safe side, but a large one shouldn't be far off either way.
      is_large = count == 50
      for concentration in [10.0, 1e3, 1e18] {
        held = share_of(() => try_sample(kind, concentration, count, edit rng).holds_center)
        what = "{count} {kind.name} draws at {concentration} hold their center"
        confirm(what, held, 0.94, if is_large { 0.98 } else { 1.0 })
      }

      alarms = share_of(() => try_sample(kind, 0.0, count, edit rng).chance < 0.05)
      confirm(
        "{count} even {kind.name} draws look orderly",
        alarms,
        if is_large { 0.04 } else { 0.0 },
        0.06,
      )
    }
  }
}
