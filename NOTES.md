# Notes

## Open questions
- **Should two distinct axes that are very close get a girdle's report?** Axes 1e-9 radians apart are
  distinct, and a girdle of two is to get the widest margin. But their fit says that they cancel out,
  as it does for any two within about 2e-6 radians, or more if nearly all the readings are of one.
  Rule 12 is taken to win, so the report fails as the fit does.

## Rules that must always hold
1. Every direction and axis has unit length, within the stated tolerance.
2. A rotation never mirrors or stretches what it turns.
3. I get exactly as many draws as I asked for.
4. No draw is outside the cone or band that I gave, however narrow it is.
5. Draws follow the density that's reported for them, and even draws don't bunch anywhere.
6. Observations that cancel out are reported as having no preferred direction.
7. A fit finds the center and spread that make my observations likeliest.
8. My own evenly spread numbers give evenly spread rotations, and reach each one once.
9. The cosine between two directions is never beyond -1 or 1.
10. Every entry of a rotation's matrix is from -1 to 1.
11. For draws from the whole sphere or all rotations, with a concentration of size 10 to 1e18, the
    95% margin holds the true center in at least 94% of samples.
12. A report never contradicts its fit: the center is the same, and observations cancel out for both
    or for neither.
13. No number in a report is NaN. Strengths and chances are from 0 to 1, and a margin is from 0 to
    pi, or to pi / 2 for axes.
14. In balanced draws, a twin is within 1e-12 radians of its draw turned half a circle about the
    center.
15. Each balanced draw, taken alone, follows the density that's reported for it.
16. Repeats never narrow the margin of a girdle of two axes.
17. Identical readings are their own center.
18. Equal settings and the same seed give equal draws.

## Other rules
- Axes or rotations cancel out when no single center is best, as with two axes at right angles, or
  equal steps around a full turn. The scatter matrix's two deciding eigenvalues are then within
  1e-12. So copies of one axis have no preferred girdle.
- Observations have no spread when they're within about 1e-14 radians of their center, or for a
  girdle, of one plane. That includes a single observation, and a girdle of two. The limit is looser
  where the center is barely preferred, since rounding then moves it more.
- Readings are identical only if they're equal, or for rotations, if one quaternion is the other's
  negative. Those that differ by rounding are averaged, and can lie outside their margin of 0.
- A cone or a band includes its edges, though rounding can put a direction that I make for an edge
  on either side of it. A cone of angle 0 draws its center, where its density is infinite.
- Rounding makes draws uneven in a cone under about 1e-14 radians, and in a far narrower one they're
  all its center.
- For a matrix that it accepts but that isn't quite orthonormal, `Rotation.from_matrix` returns a
  rotation near it.
- Angles of a cone or a band outside 0 to pi, beyond the README's room for rounding, are refused and
  not wrapped, which catches most degrees.
- A report's margin keeps five digits for a spread as small as 1e-9 radians, and for a million
  observations, whose report takes a few seconds at most. The exception is a fan of axes so narrow
  that its fit finds no spread, whose margin is 0.
