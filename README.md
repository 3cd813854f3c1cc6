# directions
A Stet package that draws random directions, headless axes and rotations in three dimensions, evenly or clustered around a preferred one. It gives their densities, fits a center and a concentration to observations, and says how far to trust that center.

Add it to your project with `stet add PATH/TO/THIS/FOLDER geo/directions`, and then:

```stet
import random
import geo/directions { Direction, Fisher, Region, RotationFisher }

fn main() {
  var rng = random.new(7)

  // 100 rays, spread evenly within 0.3 radians of straight up.
  cone = Region.cone(Direction(0.0, 0.0, 1.0), 0.3)
  rays = cone.draws(edit rng, 100)
  Console.print("{rays[0]} has a density of {cone.density(rays[0])}")

  // Fit a cluster to observations, and draw another like them.
  seen = [Direction(1.0, 0.1, 0.0), Direction(1.0, -0.1, 0.1), Direction(0.9, 0.0, -0.2)]
  cluster = Fisher.fit(seen) catch problem {
    Console.print("{problem}")
    return
  }
  Console.print("{cluster.draw(edit rng)} is near {cluster.center()}")

  // Turn a ray by a rotation that favors no orientation.
  turn = RotationFisher.even().draw(edit rng)
  Console.print("{turn.rotate(rays[0])}")
}
```

demo/main.stet has a job each from graphics, geology and robotics.

## Distributions
Each has `draw(edit rng)`, `draws(edit rng, count)` and `density(value)`, and all but Region have `log_density(value)`. Angles are in radians. Below, k is the concentration and t is the angle from the center.

| Make one with | It draws | Its density goes as | Fit one with |
|-|-|-|-|
| `Region.sphere()` | directions, anywhere | 1 | |
| `Region.cone(center, max_angle)` | directions in a cone | 1 | |
| `Region.band(pole, min_angle, max_angle)` | directions between two angles from a pole | 1 | |
| `Fisher(center, k)` | directions, by von Mises-Fisher | exp(k cos t) | `Fisher.fit` |
| `Fisher(center, k, max_angle)` | the same, inside a cone around the center | exp(k cos t) | |
| `Watson.even()` | axes, anywhere | 1 | |
| `Watson(center, k)`, k > 0 | axes near the center | exp(k cos² t) | `Watson.fit_cluster` |
| `Watson(center, k)`, k < 0 | axes in a girdle, at right angles to the center | exp(k cos² t) | `Watson.fit_girdle` |
| `RotationFisher.even()` | rotations, anywhere | 1 | |
| `RotationFisher(center, k)` | rotations near the center | exp(k cos t) | `RotationFisher.fit` |

- **Densities** add up to 1 over 4π steradians for directions, 2π steradians for axes, and 8π² cubic radians for rotations.
- **Equal settings and the same seed give equal draws,** and so do the same numbers of your own. It doesn't matter which end of an axis you gave, or whether a zero is negative.
- **Your own numbers.** For stratified or quasi-random sampling, `region.at(u, v)`, `fisher.at(u, v)` and `Rotation.even_at(u, v, w)` take numbers from 0 to 1 in place of a generator. A number outside that range panics. `even_at` gives different rotations for different triples strictly between 0 and 1, apart from rounding. A triple with a 0 or a 1 in it may share its rotation with others.
- **Fits** are by maximum likelihood, which overestimates the concentration of a small sample. They fail with `:no_preferred_direction` if the observations cancel out, `:no_spread` if the concentration would be infinite, and `:no_observations` for an empty list.
- **Limits** come from the precision of an F64. A concentration is from 0 to 1e30, or for Watson from -1e30, and a band is at least 1e-12 radians wide. A cone may be as narrow as 0. Bad settings fail with an `InputProblem`.
- **A cone's or a band's angles are from 0 to π,** with room for rounding, as in `pi * 13.0 / 13.0`. An outer angle may be up to 1e-12 over π, and is then exactly π. A band's inner angle may be up to 1e-12 under 0, and is then exactly 0. A band's least width applies after that.

## Balanced draws
A few rays often fall more to one side of a lamp. `balanced_draws(edit rng, count)`, on a Region or a Fisher, follows each fresh draw with its twin, which is that draw turned half a circle about the center. A band's center is its pole, and the whole sphere's is +z.

```stet
import math
import random
import geo/directions { Direction, Region }

fn main() {
  var rng = random.new(7)
  lamp = Region.cone(Direction.plus_z(), F64.to_radians(30.0))
  ground = Direction(1.0, 0.0, 1.0)

  // These are 8 pairs. The typical error is 1.4%, where 16 ordinary draws give 6.8%.
  rays = lamp.balanced_draws(edit rng, 16)
  light = math.sum_of(rays, ray => ray.dot(ground) / lamp.density(ray)) / F64(rays.size)
  Console.print("{light.to_fixed(2)}")  // about 0.56
}
```

- **Each draw, taken alone, follows `density`.** Pairs are independent of each other, and the same seed gives the same list.
- **Twins aren't independent observations, so a report on them misleads.** It counts each pair as two, and its chance and margin assume that they were drawn separately. Use `draws` for anything that you'll fit or report on.
- **An odd count ends with a draw that has no twin,** so ask for an even one to get the full balance.
- **Balance only helps where one side of the center differs from the other.** On level ground under that lamp, a twin just repeats its draw's light, and ordinary draws do better.

## Reports
Pure noise gets a center too, so ask for a report before you trust one.

```stet
import geo/directions { Direction, Fisher }

fn main() {
  // The magnetism of five rock samples.
  samples = [
    Direction(7.0, 0.0, 24.0),
    Direction(-7.0, 0.0, 24.0),
    Direction(0.0, 7.0, 24.0),
    Direction(0.0, -7.0, 24.0),
    Direction(0.0, 0.0, 1.0),
  ]
  report = Fisher.report(samples) catch problem {
    Console.print("{problem}")
    return
  }

  Console.print("mean of {report.count}: {report.center}")  // (0, 0, 1)
  Console.print("chance from noise: {report.chance.to_fixed(4)}")  // 0.0028
  Console.print("α95: {report.margin.to_degrees().to_fixed(1)} degrees")  // 15.6
  if report.precision is some(precision) { Console.print("precision: {precision.round()}") }  // 25
}
```

Each report takes a confidence level as its second argument, which is 0.95 unless you give one.

| Field | What it is |
|-|-|
| `count` | the number of observations, n |
| `center` | the center, exactly as the fit gives it. For copies of one reading, it's exactly that reading |
| `strength` | for directions, the length r of their mean |
| `strengths` | for axes and rotations, the eigenvalues e1 ≥ e2 ≥ … of the mean outer product of their unit vectors or quaternions |
| `chance` | the chance that even scatter would look this orderly, which is the chi-squared upper tail of the statistic below |
| `margin` | the angle from `center` within which the true center lies, at that level. It assumes [round scatter](#scatter-that-isnt-round) |
| `cone` | for directions, the cone of confidence, a Region that you can draw from |
| `precision` | for directions, geologists' (n − 1)/(n − nr), or none if they have no spread |

With p = 1 − level, the margin comes from an angle h. F is the value that the F distribution with 3 and 3(n − 1) degrees of freedom exceeds with probability p.

| Ask with | It returns | Statistic | Degrees of freedom | sin² h | g | Margin |
|-|-|-|-|-|-|-|
| `Fisher.report` | `DirectionReport` | 3n r² | 3 | g (1 − r)/(2r) | p^(−1/(n − 1)) − 1 | 2h |
| `Watson.report_cluster` | `AxisReport` | 7.5n Σ(e − 1/3)² | 5 | g (1 − e1)/(e1 − e2) | p^(−1/(n − 1)) − 1 | h |
| `Watson.report_girdle` | `AxisReport` | 7.5n Σ(e − 1/3)² | 5 | g e3/(e2 − e3) | p^(−2/(n − 2)) − 1 | h |
| `RotationFisher.report` | `RotationReport` | 12n Σ(e − 1/4)² | 9 | g (1 − e1)/(e1 − e2) | F/(n − 1) | 2h |

- **The widest margin** has an h of π/2. You get it where sin² h would pass 1, for a single observation, and for a girdle of only two distinct axes, however often and in whatever order you enter them.
- **Axes that differ only by rounding count as one** for that rule. The limit is 1e-12 radians: axes that are all that near each other are one, and two that are over 2e-12 apart never are. In every other figure, each repeat counts as an observation.
- **Observations with no spread** get a report, though their fit refuses them. Their margin is 0, except for a single observation or a girdle of two distinct axes.
- **A very narrow fan of axes can get a girdle's margin of 0,** though it isn't quite flat. The fit finds no spread when the fan's typical angle from its middle, times that from its plane, is under about 1e-14. So a fan under about 1e-5 radians gets 0 even when its axes are 1e-9 radians off their plane.
- **Failures.** A level that isn't strictly between 0 and 1 fails with the InputProblem `:level_out_of_range`, whatever the observations. An empty list, and observations that cancel out, fail as in the fit. A girdle of one axis cancels out. So does one of two axes within about 2e-6 radians, or 1e-6 × √n if one of them makes up all but one of n observations.
- **The chance runs high for small samples,** so they look more like noise than they are.
- **The margin can be too narrow where the concentration's size is under about 3.**

### Scatter that isn't round
**The margin assumes round scatter,** which is as wide one way from the center as any other. For scatter that's drawn out one way, the margin and the cone of confidence are too narrow, however many observations you take. With a spread of 0.1 radians, the 95% margin holds the true center only this often:

| Observations | In samples of 2 | Of 5 | Of 100 |
|-|-|-|-|
| rotations that wobble about one hinge | 80% | 86% | 89% |
| directions, or a cluster of axes, along a streak | 86% | 90% | 92% |

**A report's `strengths` show it.** In a round cluster, all but the first are about equal: e2 ≈ e3 for axes, and e2 ≈ e3 ≈ e4 for rotations. If e2 is many times the last, the cluster isn't round, and for a streak or a hinge, all after e2 are near 0. To check directions, give their `Axis.along` to `Watson.report_cluster`.

A small sample looks uneven by luck. In a round cluster of 100, e2 is seldom over twice the last strength, but in one of 20 it can be five times, and five observations tell you little.

## Values
| Type | Make one with | Use it by |
|-|-|-|
| `Direction` | `Direction(x, y, z)`, of any length but 0, or `from_angles(polar, azimuth)` | `x`, `y`, `z`, `vector()`, `opposite()`, `dot`, `angle_to` |
| `Axis` | `Axis(x, y, z)` or `along(direction)` | `direction`, `angle_to` |
| `Rotation` | `identity()`, `about(direction, angle)`, `from_quaternion(w, x, y, z)` or `from_matrix(rows)` | `w`, `x`, `y`, `z`, `matrix()`, `rotate`, `rotate_vector`, `then`, `inverse()`, `angle_to` |

`dot` gives the cosine between two directions, from -1 to 1. Use `angle_to` for an angle, since `acos` loses half its digits near 0 and π.

## What it doesn't do
- A cluster's cone is always around the cluster's own center.
- Observations "cancel out" only if they do so exactly, apart from rounding. A fit makes no test of significance, so scattered observations get a center and a low concentration. A report's `chance` is that test.
- A fit or a report takes its observations to come from the whole sphere. If a cone cut them off, a fit overstates their concentration, and its draws can fall outside that cone.
- You choose between `fit_cluster` and `fit_girdle`, and neither refuses observations for having the other shape. But axes within about 1e-6 radians of each other favor no one plane, so `fit_girdle` says that they cancel out.
- `from_matrix` needs three decimals, and may refuse a matrix that's rounded to two.

## What's proved
These hold for every call that returns, with rounding included. They don't say that draws are spread as they should be, or that a density, a fitted center, a concentration or a report's figure is right. All of that is only tested.

**Values**
- Every direction, axis and rotation quaternion has a squared length within 1e-14 (`unit_tolerance`) of 1.
- A rotation never mirrors or stretches. Its matrix has a determinant within 1e-12 of 1, and is orthonormal to within 1e-12. `rotate_vector` multiplies by that matrix. That the matrix and `rotate` turn things the right way is only tested.
- Every entry of a rotation's matrix is from -1 to 1. Only an entry that rounding put outside that range is changed to fit.
- The `dot` of two directions is from -1 to 1. It's exactly the plain dot product wherever that's in this range, and within 1e-13 of it elsewhere.
- A direction and its opposite give equal axes.

**What's accepted**
- A cone, a band or a concentration is accepted exactly when it's within the limits under Distributions. An angle that's accepted is kept as you gave it, except that one just past 0 or π becomes exactly that.
- `Direction(x, y, z)` and `from_quaternion` accept their numbers exactly when all are finite, and not all are 0.
- `from_matrix` accepts just those matrices that don't mirror, and whose rows are orthonormal to within 0.01.

**Draws**
- `draws` and `balanced_draws` return exactly the number of draws asked for.
- Every draw from a Region or a Fisher, twins included, is within the angles that you gave, as `center.angle_to(draw)` measures them. This rule is checked on every draw, and one that rounding put outside is moved back in. That `angle_to` is right to 2e-15 radians, and doesn't round a tiny angle to 0, is only tested.
- In balanced draws, each twin is within 1e-12 radians of the draw before it, turned half a circle about the center. With c as the center and d as that draw, each part of the twin is within 2e-13 of 2(c · d)c − d.

**Fits**
- Every fit ends, and its concentration is within the limits.
- `Fisher.fit` says that directions cancel out exactly when the mean that it finds is no longer than 1e-12. It refuses others only if there are none, or if the spread that it finds is under about 2e-14 radians. Finding the mean and the spread is only tested.
- A fit of axes or rotations refuses an empty list. Which other lists it refuses, such as those that cancel out, is only tested.

**Reports**
- A report refuses a level that isn't strictly between 0 and 1. Otherwise it fails just as its fit does, except that it accepts observations with no spread. Where the fit succeeds, the report has exactly its center.
- One or more copies of a direction, of an axis taken as a cluster, or of a rotation get a report, whose center is exactly that reading. A quaternion and its negative are copies, and the first is their center.
- No number in a report is NaN. Strengths and chances are from 0 to 1, and a margin is from 0 to π, or to π/2 for axes. This rule is checked on every call, and a strength or a chance that rounding put just outside is moved back in.
- A report on a single observation has the widest margin. So does a report on a girdle in which no three axes are all over 1e-12 radians from each other. Any other sample in which the fit finds no spread has a margin of 0, unless it's a girdle whose axes are each within 1e-12 radians of one of two of them.
- A report on two or more directions has a `precision` exactly when their fit succeeds. A report's `cone` has the report's center, and its margin as the angle.

### Panics
No index or sum in the package can fail. A negative count panics, and so does a number of your own that's outside 0 to 1. The package also checks three things at run time, and panics if one is false. No input is known to make one false.

| The check | The calls that depend on it |
|-|-|
| Results from functions such as `sin`, `atan2`, `log1p` and `erfc`, which the prover can't follow, make sense. | Making or fitting a Fisher, making a Region, `about`, the reports, and every `draw`, `draws`, `balanced_draws`, `at` and `even_at` |
| The center that a fit finds is near unit length. | The fits and the reports |
| Strengths and spreads are within rounding of 0 to 1. | The reports |

Making a direction is proved never to panic. So are `from_quaternion`, `from_matrix`, `then`, `inverse`, `rotate` and a rotation's `angle_to`.

Watson and RotationFisher draw by rejection, in a loop that isn't proved to end.

`stet add` repeats some of these proofs, which takes about two minutes the first time.

## What's only tested
- Draws follow their densities, and go evenly around their center at every distance from it. The densities add up to 1 and agree with textbook formulas. Draws are tried at concentrations from 0 to 1e18.
- In balanced draws, the fresh draws follow the density, and so do the twins. Each pair starts with a new draw from the generator, and a seed repeats its list.
- Equal settings give equal draws, from the same seed or the same numbers of your own.
- `even_at` turns evenly spread numbers into evenly spread rotations, and reaches each one once.
- Fits recover the distribution that was drawn from, and are likelier than rivals near and far.
- Axes and rotations that cancel out are reported, and those with a preference just over 1e-12 get the center and concentration that theory gives.
- Reports give the figures in the tables above. Margins keep five digits for a spread of 1e-9 radians, except in a very narrow fan, and for a million observations, whose report takes under a second.
- For axes about 1e-12 radians apart, neither order nor repeats decide whether a girdle has just two axes.
- For round scatter, the 95% margin holds the true center in at least 94% of samples, and even scatter gets a chance under 0.05 in at most 6%. test/coverage.stet tries samples of 2 to 50, at concentrations of size 10 to 1e18. It also checks the figures for a hinge and a streak.
- Making, combining and applying directions and rotations gives the right ones.
- Rejection keeps over 40% of its tries.
- test/large.stet fits a million draws of each kind, and test/shapes.stet compares a million with the textbook's distribution. Both also check a million balanced draws.
