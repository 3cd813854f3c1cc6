# Notes

## Rules that must always hold
1. Every direction and axis has unit length, within the stated tolerance.
2. A rotation never mirrors or stretches what it turns.
3. I get exactly as many draws as I asked for.
4. No draw is outside the cone or band that I gave, however narrow it is.
5. Each draw, balanced or not, follows the density that's reported for it when taken alone, and even
   draws don't bunch anywhere.
6. My own evenly spread numbers give evenly spread rotations, and reach each one once.
7. Equal settings and the same seed give equal draws.
8. In balanced draws, a twin is within 1e-12 radians of its draw turned half a circle about the
   center.
9. A fit finds the center and spread that make my observations likeliest. Identical readings are
   their own center.
10. Observations that cancel out are reported as having no preferred direction.
11. A report never contradicts its fit: the center is the same, and observations cancel out for both
    or for neither.
12. For draws from the whole sphere or all rotations, with a concentration of size 10 to 1e18, the
    95% margin holds the true center in at least 94% of samples.
13. Repeats never narrow the margin of a girdle of two axes.
14. Figures stay in their ranges. The cosine between two directions and every entry of a rotation's
    matrix are from -1 to 1. No number in a report is NaN, strengths and chances are from 0 to 1, and
    a margin is from 0 to pi, or to pi / 2 for axes.

## Other rules
- Readings that differ only by rounding aren't copies. They're averaged, and can lie outside their
  margin of 0.
- A cone or a band includes its edges, though rounding can put a direction that I make for an edge
  on either side of it. A cone of angle 0 draws its center, where its density is infinite.
- Rounding makes draws uneven in a cone under about 1e-14 radians, and in a far narrower one they're
  all its center.
- For a matrix that it accepts but that isn't quite orthonormal, `Rotation.from_matrix` returns a
  rotation near it.
