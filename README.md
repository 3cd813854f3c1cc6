# directions
This Stet package draws random directions, headless axes and rotations in three dimensions, either evenly or clustered around a preferred one. Picking each angle at random would bunch them at the poles, which spoils work in graphics, robotics and geology.

It also works the other way. Given your observations, it fits their center and how tightly they gather, and reports how far to trust that center.

## Getting started
Add the package with `stet add PATH/TO/THIS/FOLDER geo/directions`. That repeats some proofs, and can take two minutes the first time. All angles are in radians.

```stet
import random
import geo/directions { Direction, Fisher, Region }

fn main() {
  // Draw 100 rays, spread evenly within 0.3 radians of straight up.
  var rng = random.new(7)
  cone = Region.cone(Direction(0.0, 0.0, 1.0), 0.3)
  rays = cone.draws(edit rng, 100)
  Console.print("density {cone.density(rays[0]).to_fixed(2)}")  // density 3.56

  // Fit a cluster to the magnetism of five rock samples, and draw another like them.
  samples = [
    Direction(7.0, 0.0, 24.0),
    Direction(-7.0, 0.0, 24.0),
    Direction(0.0, 7.0, 24.0),
    Direction(0.0, -7.0, 24.0),
    Direction(0.0, 0.0, 1.0),
  ]
  cluster = Fisher.fit(samples) catch problem {
    Console.print("{problem}")
    return
  }

  Console.print("center {cluster.center()}")  // center (0, 0, 1)
  Console.print("concentration {cluster.concentration.round()}")  // concentration 31
  another = cluster.draw(edit rng)
  Console.print("off by {another.angle_to(cluster.center()).to_fixed(2)}")  // off by 0.15

  // Pure noise gets a center too, so ask for a report before you trust one.
  report = Fisher.report(samples)
  Console.print("chance {report.chance.to_fixed(4)}")  // chance 0.0028
  Console.print("margin {report.margin.to_degrees().to_fixed(1)} degrees")  // margin 15.6 degrees
}
```

So noise would look this orderly only 0.28% of the time, and you can be 95% confident that the true center is within 15.6 degrees of straight up. demo/main.stet has a job each from graphics, geology and robotics.

## Drawing
Choose a distribution from this table. The concentration k says how tightly draws gather, and 0 is even. Bad settings fail with an `InputProblem`.

| Make one with | It draws |
|-|-|
| `Region.sphere()` | directions, evenly |
| `Region.cone(center, max_angle)` | directions, evenly inside a cone |
| `Region.band(pole, min_angle, max_angle)` | directions, evenly between two angles from a pole |
| `Fisher(center, k)` | directions near the center, by the von Mises-Fisher distribution |
| `Fisher(center, k, max_angle)` | the same, inside a cone around that center |
| `Watson.even()` | axes, evenly |
| `Watson(center, k)`, k > 0 | axes near the center |
| `Watson(center, k)`, k < 0 | axes in a girdle, at right angles to the center |
| `RotationFisher.even()` | rotations, evenly |
| `RotationFisher(center, k)` | rotations near the center |

Each has `draw(edit rng)`, `draws(edit rng, count)` and `density(value)`, and all but Region have `log_density(value)`. Equal settings and the same seed give equal draws.

For stratified or quasi-random sampling, `region.at(u, v)`, `fisher.at(u, v)` and `Rotation.even_at(u, v, w)` take your own numbers from 0 to 1 in place of a generator.

These are the values that you give and get back.

| Type | Make one with | Use it by |
|-|-|-|
| `Direction` | `Direction(x, y, z)`, of any length but 0, or `from_angles(polar, azimuth)` | `x`, `y`, `z`, `vector()`, `opposite()`, `dot`, `angle_to` |
| `Axis` | `Axis(x, y, z)` or `along(direction)` | `direction`, `angle_to` |
| `Rotation` | `identity()`, `about(direction, angle)`, `from_quaternion(w, x, y, z)` or `from_matrix(rows)` | `w`, `x`, `y`, `z`, `matrix()`, `rotate`, `rotate_vector`, `then`, `inverse()`, `angle_to` |

`dot` gives a cosine. Use `angle_to` for an angle, since `acos` loses half its digits near 0 and π.

### Balanced draws
A few rays often fall more to one side of a lamp. `balanced_draws`, on a Region or a Fisher, follows each fresh draw with its twin, which is that draw turned half a circle about the center. A band's center is its pole, and the whole sphere's is +z.

```stet
import math
import random
import geo/directions { Direction, Region }

fn main() {
  var rng = random.new(7)
  lamp = Region.cone(Direction.plus_z(), F64.to_radians(30.0))
  ground = Direction(1.0, 0.0, 1.0)

  rays = lamp.balanced_draws(edit rng, 16)
  light = math.sum_of(rays, ray => ray.dot(ground) / lamp.density(ray)) / F64(rays.size)
  Console.print("{light.to_fixed(2)}")  // 0.55
}
```

The true light is 0.5554. These 8 pairs typically miss it by 1.4%, where 16 ordinary draws miss it by 6.8%.

- Ask for an even count, since an odd one ends with a draw that has no twin.
- Balance only helps where one side of the center differs from the other. On level ground under that lamp, ordinary draws do better.
- Twins aren't independent observations, so use `draws` for anything that you'll fit or report on.

## Fitting
A fit returns the distribution that makes your observations likeliest. For axes, you choose between a cluster and a girdle, and neither fit refuses observations for having the other shape.

| Your observations | Fit them with | Report on them with | The report's type |
|-|-|-|-|
| directions | `Fisher.fit` | `Fisher.report` | `DirectionReport` |
| axes near a line | `Watson.fit_cluster` | `Watson.report_cluster` | `AxisReport` |
| axes near a plane | `Watson.fit_girdle` | `Watson.report_girdle` | `AxisReport` |
| rotations | `RotationFisher.fit` | `RotationFisher.report` | `RotationReport` |

A fit fails with `:no_observations` for an empty list, `:no_preferred_direction` if the observations cancel out exactly, and `:no_spread` if the concentration would be infinite. Observations that are merely scattered get a center and a low concentration.

**A fit overestimates a small sample's concentration.** For directions at a concentration of 50, the median fit is about 2.8 times the truth from 2 observations, 1.8 from 3, 1.4 from 5 and 1.15 from 10.

Fits and reports take observations to come from the whole sphere. If a cone cut them off, a fit overstates their concentration, and its draws can fall outside that cone.

## Reports
A report takes the observations and a confidence level, which is 0.95 unless you give one. A level that isn't strictly between 0 and 1 fails with `:level_out_of_range`. Otherwise a report fails just as its fit does, except that it accepts observations with no spread. A million observations usually take under a second, and a few at most.

| Field | What it is |
|-|-|
| `count` | the number of observations |
| `center` | the center that the fit gives |
| `strength` | for directions, the length of their mean |
| `strengths` | for axes and rotations, how much they lie along each of their main lines, largest first |
| `precision` | for directions, the precision that geologists quote, or none if they have no spread |
| `chance` | the chance that even scatter would look this orderly, which runs high for small samples |
| `margin` | the angle from `center` within which the true center lies, at that level |
| `cone` | for directions, the cone of confidence, which is a Region that you can draw from |

The widest margin is π, or π/2 for axes. A single observation gets it, and so does a girdle of only two distinct axes, however often you enter them. Other observations with no spread have a margin of 0. The margin can be too narrow where the concentration's size is under about 3.

**The margin assumes round scatter,** which is as wide one way from the center as any other. For scatter that's drawn out one way, the margin and the cone are too narrow, however many observations you take. With a spread of 0.1 radians, the 95% margin holds the true center only this often:

| Observations | In samples of 2 | Of 5 | Of 100 |
|-|-|-|-|
| rotations that wobble about one hinge | 80% | 86% | 89% |
| directions, or a cluster of axes, along a streak | 86% | 90% | 92% |

The `strengths` show it. In a round cluster, all but the first are about equal, and for a streak or a hinge, all after the second are near 0. By luck, the second can be twice the last in a round cluster of 100, or five times in one of 20, and five observations tell you little. To check directions, give their `Axis.along` to `Watson.report_cluster`.

## What's proved
These hold for every call that returns, with rounding included, to the tolerances under [Limits](#limits).

**Values**
- Every direction, axis and quaternion has unit length. A direction and its opposite give equal axes.
- A rotation's matrix never mirrors or stretches, and `rotate_vector` multiplies by that matrix.
- The `dot` of two directions, and every entry of a matrix, is from -1 to 1. Only a figure that rounding put outside that range is changed.
- Cones, bands, concentrations, vectors, quaternions and matrices are accepted exactly when they're within the limits. An angle is kept as you gave it, unless it's just past 0 or π.

**Draws**
- You get exactly as many draws as you asked for.
- Every draw from a Region or a Fisher, twins included, is within your angles, as `center.angle_to(draw)` measures them. This is checked on every draw, and one that rounding put outside is moved back in.
- Each twin is the draw before it, turned half a circle about the center.

**Fits and reports**
- Every fit ends, refuses an empty list, and gives a concentration within the limits.
- `Fisher.fit` refuses other directions exactly when the mean or the spread that it finds is under its limit. Finding those two is only tested.
- A report fails just when [Reports](#reports) says, and has exactly its fit's center.
- Copies of a direction, of an axis taken as a cluster, or of a rotation get a report whose center is exactly the first of them. A quaternion and its negative are copies.
- No number in a report is NaN. Strengths and chances are from 0 to 1, and a margin is from 0 to the widest. This is checked on every call, and a figure that rounding put just outside is moved back in.
- A single observation gets the widest margin, and so does a girdle in which no three axes are all distinct. Any other sample in which the fit finds no spread gets 0, unless it's a girdle whose axes each repeat one of two.
- Two or more directions have a `precision` exactly when their fit succeeds. A report's `cone` has the report's center and margin.

**Panics**

No index or sum can fail. Making a direction never panics, and nor do `from_quaternion`, `from_matrix`, `then`, `inverse`, `rotate` and a rotation's `angle_to`. A negative count panics, and so does a number of your own that's outside 0 to 1.

The package also checks three things as it runs, and panics if one is false. No input is known to make one false.
- Functions that the prover can't follow, such as `sin` and `log1p`, give sensible results. Making a Region or a Fisher, `about`, `Fisher.fit`, every report and every way of drawing depend on that.
- In a fit or a report, the center that's found is near unit length.
- In a report, strengths and spreads are within rounding of 0 to 1.

## What's only tested
No proof says that draws are spread as they should be, or that a density, a fit or a report's figure is right. The tests check these things:
- Draws follow their densities and go evenly around their center, at concentrations from 0 to 1e18. So do the fresh draws and the twins in balanced draws, whose pairs are independent. The densities add up to 1, and agree with the textbook's.
- Equal settings give equal draws, from the same seed or the same numbers of your own.
- `even_at` turns evenly spread numbers into evenly spread rotations, and reaches each one once.
- Directions and rotations are made, combined and applied the right way, and `angle_to` is accurate.
- Fits recover the distribution that was drawn from, and are likelier than rivals near and far. Fits of axes and rotations refuse those that cancel out or have no spread.
- Reports follow the [formulas](#formulas). Neither order nor repeats decide whether a girdle has just two axes.
- For round scatter, in samples of 2 to 50 at concentrations of size 10 to 1e18, the 95% margin holds the true center at least 94% of the time. Even scatter gets a chance under 0.05 at most 6% of the time.
- Watson and RotationFisher draw by rejection, in a loop that isn't proved to end. It keeps over 40% of its tries.
- The scripts in test/ draw, fit and report on a million of each kind. They also run this page's examples, and check its figures for small samples, hinges and streaks.

## Limits
These come from the precision of an F64.

**What's accepted**
- A concentration is from 0 to 1e30, or for Watson from -1e30.
- A cone's or a band's angles are from 0 to π, with room for rounding, as in `pi * 13.0 / 13.0`. An outer angle up to 1e-12 over π becomes π, and a band's inner angle up to 1e-12 under 0 becomes 0. After that, a band has to be at least 1e-12 wide. A cone may be as narrow as 0.
- The numbers of a vector or a quaternion have to be finite, and not all 0.
- A matrix mustn't mirror, and its rows have to be orthonormal to within 0.01. Three decimals are enough for that, but two may not be.

**How exact the answers are**
- The squared length of a direction, an axis or a quaternion is within 1e-14 (`unit_tolerance`) of 1.
- A rotation's matrix is orthonormal, with a determinant of 1, to within 1e-12.
- `dot` is within 1e-13 of the plain dot product. A direction's `angle_to` is right to 2e-15 radians, and doesn't round a tiny angle to 0.
- With c as the center and d as a draw, each part of its twin is within 2e-13 of 2(c · d)c − d, so the twin is within 1e-12 radians of there.
- `even_at` gives different rotations for different triples, apart from rounding, unless a triple has a 0 or a 1 in it.
- A margin keeps five digits for a spread as small as 1e-9 radians, and for a million observations, unless the fit finds no spread.

**What counts as none**
- Directions cancel out when their mean is no longer than 1e-12. Axes or rotations cancel out when no single center is best, as with two axes at right angles. The two strengths that would decide it are then within 1e-12.
- A girdle of one axis cancels out. So does one of two axes within about 2e-6 radians, or 1e-6 × √n if one of them makes up all but one of n observations. Their fit says so, and they get no report.
- Observations have no spread when they're within about 1e-14 radians of their center, or 2e-14 for directions and rotations. For a girdle, that's the angle from one plane. The limit is looser where the center is barely preferred, since rounding then moves it more.
- So a very narrow fan of axes can get a girdle's margin of 0, though it isn't quite flat. That happens when its typical angle from its middle, times that from its plane, is under about 1e-14, as with 1e-5 and 1e-9 radians.
- For a girdle's widest margin, two axes are distinct if they're over 1e-12 radians apart, and otherwise repeat each other. Through a third between them, two up to 2e-12 apart may count as one. In every other figure, each repeat counts as an observation.

## Formulas
With t as the angle from the center, the density of a Fisher or a RotationFisher goes as exp(k cos t), and a Watson's as exp(k cos² t). Densities add up to 1 over 4π steradians for directions, 2π steradians for axes, and 8π² cubic radians for rotations.

In a report, n is the count and r is the `strength`. The `strengths` e1 ≥ e2 ≥ … are the eigenvalues of the mean outer product of the unit vectors or quaternions. The `precision` is (n − 1)/(n − nr), and the `chance` is the chi-squared upper tail of the statistic below.

The margin comes from an angle h, which is π/2 where sin² h would pass 1. Here p is 1 − level, and F is the value that the F distribution with 3 and 3(n − 1) degrees of freedom exceeds with probability p.

| Observations | Statistic | Degrees of freedom | sin² h | g | Margin |
|-|-|-|-|-|-|
| directions | 3n r² | 3 | g (1 − r)/(2r) | p^(−1/(n − 1)) − 1 | 2h |
| a cluster of axes | 7.5n Σ(e − 1/3)² | 5 | g (1 − e1)/(e1 − e2) | p^(−1/(n − 1)) − 1 | h |
| a girdle | 7.5n Σ(e − 1/3)² | 5 | g e3/(e2 − e3) | p^(−2/(n − 2)) − 1 | h |
| rotations | 12n Σ(e − 1/4)² | 9 | g (1 − e1)/(e1 − e2) | F/(n − 1) | 2h |
