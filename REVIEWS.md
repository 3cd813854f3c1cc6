# Reviews

## 2027-01-08, at ba818e1
**No bug was found.**

### What was tried
All of it went through a separate program that added the package with `stet add`.
- **Draws.** 20,000 each from 538 spheres, cones, bands, clusters and girdles were compared with the
  textbook's distribution and density. They included balanced draws, centers at both poles, bands of
  1e-12 radians, and concentrations from 0 to 1e26. No twin was more than 2e-15 from its half turn.
- **Edges.** 200,000 calls with extreme angles, concentrations and own numbers gave no panic, no NaN,
  and no draw with a density of 0.
- **Fits and reports.** 1,600 samples, lopsided or with repeats, were compared with 80-digit
  arithmetic, at levels from 1e-200 to just under 1. Concentrations and margins agreed to seven
  digits. Regular solids, rings and copies cancel out or have no spread as they should, however
  they're turned. The four reports on a million observations each take 0.7 s together.
- **Margins.** In 10,000 samples for each of eight sizes from 2 to 300, at concentrations of size 3
  to 1e18, the 95% margin held the true center at least 94.5% of the time.
- **Values.** Combining, applying and reading back 20,000 rotations, including half turns, and 30,000
  angles near 0 and π, were right to 2e-15. The README's three examples run.

### For the owner to decide
README.md or NOTES.md names each of these gaps, so none counts as a bug. The likeliest to hurt are
first.
1. **A report on the wrong shape looks trustworthy.** Take 300 draws, with seed 2, from the girdle
   `Watson(Axis(0, 0, 1), -20)`, which prefers no axis in its plane. `report_cluster` gives the center
   (0.03, 1.00, 0.01), a margin of 16 degrees and a chance of 1e-68. Another seed gives quite another
   center. At a concentration of -10, 85% of such samples get a margin under 29 degrees. A cluster
   given to `report_girdle` fares the same. Only `strengths` shows the mistake. Should a report warn?
2. **A weak preference gets too narrow a margin, even from a large sample.** With 300 observations,
   the 95% margin held the true center in 82 to 92% of samples at a concentration of size 1, and in
   64 to 79% at 0.5. Should the margin widen there?
3. **A fit ignores the cone that cut its observations off.** 10,000 draws from `Fisher(center, 5, 0.3)`
   are fitted with a concentration of 47, and 12% of that fit's draws fall outside the cone. Should a
   fit take a cone?
4. **Rounded observations don't cancel out.** (1, 0, 0), (-0.5, 0.866, 0) and (-0.5, -0.866, 0) are
   fitted with the center (-1, 0, 0). Their report does show it, by a chance of 1 and a margin of π.
5. **A very narrow fan gets a margin of 0.** The four axes (1, ±5e-6, ±1e-9) get 0 from
   `report_girdle`, where the README's formula gives 0.00087. You've already chosen to keep this.
