// Reports on many samples whose true center is known. This uses none of the reports' formulas, and
// asks only whether a margin and a chance mean what they say. It also checks the README's
// figures for streaks and for small samples.

import directions { Axis, Direction, Fisher, Rotation, RotationFisher, Watson }
import random { Rng }
import ./support { confirm }

// A share near 95% or 5% then has a standard error of 0.22%.
const samples = 10_000

type Kind = pointing | cluster | girdle | turning
type Outcome { holds_center: Bool, chance: F64 }

fn try_sample(kind: Kind, concentration: F64, count: Size, edit rng: Rng) -> Outcome {
  center = Direction(2.0, -3.0, 6.0)
  axis = Axis.along(center)
  turn = Rotation.about(center, 2.0)
  (error, margin, chance) = match kind {
    :pointing => {
      report = Fisher.report(Fisher(center, concentration).draws(edit rng, count))
      (report.center.angle_to(center), report.margin, report.chance)
    }
    :cluster => {
      report = Watson.report_cluster(Watson(axis, concentration).draws(edit rng, count))
      (report.center.angle_to(axis), report.margin, report.chance)
    }
    :girdle => {
      // About one pair in a million is too close to fix a plane, and that counts as a miss.
      draws = Watson(axis, -concentration).draws(edit rng, count)
      if count == 2 and draws[0].angle_to(draws[1]) < 2e-6 {
        return Outcome { holds_center: false, chance: 0.0 }
      }

      report = Watson.report_girdle(draws)
      (report.center.angle_to(axis), report.margin, report.chance)
    }
    :turning => {
      report = RotationFisher.report(RotationFisher(turn, concentration).draws(edit rng, count))
      (report.center.angle_to(turn), report.margin, report.chance)
    }
  }

  Outcome { holds_center: error <= margin, chance }
}

fn share_of<E>(happens: fn() -> Bool fails E) -> F64 {
  var times = 0.0
  for _ in 0..samples {
    if happens() { times += 1.0 }
  }

  times / F64(samples)
}

fn confirm_share(what: Str, share: F64, low: F64, high: F64) {
  confirm("{what}, in {share} of samples", low <= share <= high)
}

// The README gives these figures, for scatter that's all along one line.
fn confirm_streaks() {
  var rng = random.new(4)
  up = Direction.plus_z()
  for (count, for_hinge, for_streak) in [(2, 0.80, 0.86), (5, 0.86, 0.90), (100, 0.89, 0.92)] {
    turns = share_of(() => {
      report = RotationFisher.report(wobble(count, edit rng).map(t => Rotation.about(up, t)))
      report.center.angle_to(Rotation.identity()) <= report.margin
    })

    pointing = share_of(() => Fisher.report(streak(count, edit rng)).cone.contains(up))
    axes = share_of(() => {
      report = Watson.report_cluster(streak(count, edit rng).map(seen => Axis.along(seen)))
      report.center.angle_to(Axis.along(up)) <= report.margin
    })

    for (what, held, expected) in [
      ("rotations about a hinge", turns, for_hinge),
      ("directions along a streak", pointing, for_streak),
      ("axes along a streak", axes, for_streak),
    ] {
      confirm_share("{count} {what} hold their center", held, expected - 0.015, expected + 0.015)
    }
  }
}

fn wobble(count: Size, edit rng: Rng) -> List<F64> {
  List.filled_by(count, _ => 0.1 * rng.normal())
}

fn streak(count: Size, edit rng: Rng) -> List<Direction> {
  wobble(count, edit rng).map(t => Direction(t.sin(), 0.0, t.cos()))
}

// The README gives these figures too, for how far a small sample's fit overestimates.
fn confirm_overestimates() {
  var rng = random.new(5)
  source = Fisher(Direction(2.0, -3.0, 6.0), 50.0)
  for (count, expected) in [(2, 2.8), (3, 1.8), (5, 1.4), (10, 1.15)] {
    fits = List.filled_by(samples, _ => Fisher.fit(source.draws(edit rng, count)).concentration)
    ratio = fits.sorted()[samples / 2] / source.concentration
    is_near = (ratio / expected).is_near(1.0, 0.06)
    confirm("the median fit of {count} directions, at {ratio} times the truth", is_near)
  }
}

fn main() {
  confirm_streaks()
  confirm_overestimates()

  var rng = random.new(3)
  for kind in Kind.all {
    for count in [2, 3, 8, 50] {
      // Small samples may err on the safe side, but a large one shouldn't be far off either way.
      is_large = count == 50
      for concentration in [10.0, 1e3, 1e18] {
        held = share_of(() => try_sample(kind, concentration, count, edit rng).holds_center)
        what = "{count} {kind.name} draws at {concentration} hold their center"
        confirm_share(what, held, 0.94, if is_large { 0.98 } else { 1.0 })
      }

      alarms = share_of(() => try_sample(kind, 0.0, count, edit rng).chance < 0.05)
      confirm_share(
        "{count} even {kind.name} draws look orderly",
        alarms,
        if is_large { 0.04 } else { 0.0 },
        0.06,
      )
    }
  }
}
