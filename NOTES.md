# Notes

## Open questions
- **Does "any given cone" include one that's off a cluster's center?** It's taken to mean a cone
  that's drawn from evenly, or one around the mean of a von Mises-Fisher cluster. A cluster can't be
  cut off by a cone with another center.
- **Does "cancel out" mean exactly, or statistically?** It's taken to mean exactly, apart from
  rounding. Observations that are merely scattered get a concentration near 0, and no test of
  significance is made. So three directions 120 degrees apart, typed to three decimals, get a center
  and a concentration of 0.00002.
- **Should "more like them" stay inside the cone that the observations came from?** `Fisher.fit`
  takes no cone. Draws of concentration 5 in a cone of 0.3 radians are fitted as 46, and 13% of that
  fit's draws are outside the cone. The fit could take a `max_angle`.
- **Should a fit refuse observations of the wrong shape?** It doesn't. `Watson.fit_cluster` of a
  girdle gives a weak cluster around a chance line in its plane. And `fit_girdle` says that axes
  within about 1e-6 radians of each other cancel out.
- **Should a matrix that's rounded to two decimals be read?** About a fifth of them are refused as
  stretching. A tolerance of 0.02 would accept them all, and also a real stretch of nearly 1%.

## Rules that must always hold
1. Every direction and axis has unit length, within the stated tolerance.
2. A rotation never mirrors or stretches what it turns.
3. I get exactly as many draws as I asked for.
4. No draw is outside the cone or band that I gave, however narrow it is.
5. Draws follow the density that's reported for them, and even draws don't bunch anywhere.
6. Observations that cancel out are reported as having no preferred direction.
7. A fit finds the center and spread that make my observations likeliest.
8. My own evenly spread numbers give evenly spread rotations, and reach each one once.
9. The cosine between two directions is never beyond -1 or 1.

## Other rules
- Axes or rotations cancel out when no single center is best, as with two axes at right angles, or
  equal steps around a full turn. The scatter matrix's two deciding eigenvalues are then within
  1e-12. So copies of one axis have no preferred girdle.
- Observations have no spread when they're within about 1e-14 radians of their center, or for a
  girdle, of one plane. That includes a single observation, and a girdle of two. The limit is looser
  where the center is barely preferred, since rounding then moves it more.
- The caller chooses between a cluster and a girdle of axes. Neither fit checks that its shape suits
  the observations.
- `Fisher.fit` takes its observations to come from the whole sphere, and its result has no cone.
- A cone or a band includes its edges, though rounding can put a direction that I make for an edge
  on either side of it. A cone of angle 0 draws its center, where its density is infinite.
- Rounding makes draws uneven in a cone under about 1e-14 radians, and in a far narrower one they're
  all its center.
- `Rotation.from_matrix` accepts rows that are orthonormal to within 0.01, so that a matrix rounded
  to three decimals can be read, and returns a rotation near it.
- Angles of a cone or a band outside 0 to pi are refused and not wrapped, which catches most degrees.
