# Notes

## Open questions
- **Does "any given cone" include one that's off a cluster's center?** It's taken to mean a cone
  that's drawn from evenly, or one around the mean of a von Mises-Fisher cluster. A cluster can't be
  cut off by a cone with another center.
- **Does "cancel out" mean exactly, or statistically?** It's taken to mean exactly, apart from
  rounding. Observations that are merely scattered get a concentration near 0, and no test of
  significance is made.

## Rules that must always hold
1. Every direction and axis has unit length, within the stated tolerance.
2. A rotation never mirrors or stretches what it turns.
3. I get exactly as many draws as I asked for.
4. No draw is outside the cone or band that I gave, however narrow it is.
5. Draws follow the density that's reported for them, and even draws don't bunch anywhere.
6. Observations that cancel out are reported as having no preferred direction.
7. A fit finds the center and spread that make my observations likeliest.
