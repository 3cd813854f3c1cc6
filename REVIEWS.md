# Reviews

## 2027-01-08, at ba818e1
**No bug was found.**

### What was tried
All of it went through a separate program that added the package with `stet add`.
- **Draws.** 20,000 each from 538 spheres, cones, bands, clusters and girdles were compared with the
  textbook's distribution and density. They included balanced draws, centers at both poles, bands of
  1e-12 radians, and concentrations from 0 to 1e26. No twin was more than 2e-15 from its half turn.
- **Edges.** 200,000 calls with extreme angles, concentrations and own numbers gave no panic, no NaN,
  and no draw with a density of 0.
- **Fits and reports.** 1,600 samples, lopsided or with repeats, were compared with 80-digit
  arithmetic, at levels from 1e-200 to just under 1. Concentrations and margins agreed to seven
  digits. Regular solids, rings and copies cancel out or have no spread as they should, however
  they're turned. The four reports on a million observations each take 0.7 s together.
- **Margins.** In 10,000 samples for each of eight sizes from 2 to 300, at concentrations of size 3
  to 1e18, the 95% margin held the true center at least 94.5% of the time.
- **Values.** Combining, applying and reading back 20,000 rotations, including half turns, and 30,000
  angles near 0 and π, were right to 2e-15. The README's three examples run.

### For the owner to decide
README.md or NOTES.md names each of these gaps, so none counts as a bug. The likeliest to hurt are
first.
1. **A report on the wrong shape looks trustworthy.** Take 300 draws, with seed 2, from the girdle
   `Watson(Axis(0, 0, 1), -20)`, which prefers no axis in its plane. `report_cluster` gives the center
   (0.03, 1.00, 0.01), a margin of 16 degrees and a chance of 1e-68. Another seed gives quite another
   center. At a concentration of -10, 85% of such samples get a margin under 29 degrees. A cluster
   given to `report_girdle` fares the same. Only `strengths` shows the mistake. Should a report warn?
2. **A weak preference gets too narrow a margin, even from a large sample.** With 300 observations,
   the 95% margin held the true center in 82 to 92% of samples at a concentration of size 1, and in
   64 to 79% at 0.5. Should the margin widen there?
3. **A fit ignores the cone that cut its observations off.** 10,000 draws from `Fisher(center, 5, 0.3)`
   are fitted with a concentration of 47, and 12% of that fit's draws fall outside the cone. Should a
   fit take a cone?
4. **Rounded observations don't cancel out.** (1, 0, 0), (-0.5, 0.866, 0) and (-0.5, -0.866, 0) are
   fitted with the center (-1, 0, 0). Their report does show it, by a chance of 1 and a margin of π.
5. **A very narrow fan gets a margin of 0.** The four axes (1, ±5e-6, ±1e-9) get 0 from
   `report_girdle`, where the README's formula gives 0.00087. You've already chosen to keep this.

## 2027-01-08, at 6cc932f
**No bug was found.** This review looked where the one above didn't.

### What was tried
All of it went through a separate program that added the package with `stet add`.
- **Small chances.** Two million samples of even scatter, for each kind and eight sizes from 3 to 50,
  got a chance under 0.1, 0.05, 0.01 or 0.001 no more often than they should. At 1e-5 the worst was
  32 samples, where 20 were due.
- **Other levels and sizes.** At concentrations of size 10 to 1e18, margins at levels 0.5, 0.99 and
  0.999 held the true center at least as often as they say, to within sampling error. So did the 95%
  margin of 3,000 draws.
- **Awkward shapes.** 3,375 narrow fans, streaks, clusters with a stray and near ties, each turned at
  random, were compared with 70-digit arithmetic. Margins kept five digits wherever the fit found a
  spread, and each refusal was within the limits in NOTES.md.
- **Ties and times.** On a million copies, opposed copies, or copies with one stray, the four reports
  take under a second together. The slowest input, with a spread of 1e-160, took 5 s. Narrowing a
  cone or raising a concentration doesn't so much as double the time to draw.
- **Seeds.** The first draws of a million neighboring seeds are even. A seed gives the same results
  in a development build, an optimized one, a constant and four tasks at once.
- **Values.** A million matrices rounded to three decimals were all read to 0.002 radians. A full turn
  in a million steps comes back to 2e-12. `Fisher.at` matches the textbook's quantiles. An importer
  can't forge a direction, by a record or by JSON, or edit a report.
- **Not tried.** A JavaScript build compiles, but wasn't run.

### For the owner to decide
Each follows a formula or a limit that you gave, or could fairly be wanted, so none counts as a bug.
The likeliest to hurt are first. README.md and NOTES.md don't name 1 or 6.
1. **Scatter that isn't round gets too narrow a margin, however strong the preference.** For
   rotations that vary by 0.1 radians about one hinge, the 95% margin held the true center in 86% of
   samples of 5, and 90% of samples of 100. For directions or axes along a streak, it was 90 and 92%.
   Should README.md give this limit?
2. **A repeated reading can turn the widest margin into 0.** `report_girdle` gives π/2 for the axes
   (1, 0, 0.2) and (1, 0.1, 0.2). Enter each twice, as a coarse compass might, and it gives a margin
   of 0 and a chance of 0.001. Should a girdle of two distinct axes keep the widest margin?
3. **A small sample's concentration is far too high.** The median fit is 2.9 times the truth from 2
   directions, 1.8 times from 3, and 1.35 times from 5. So draws "like them" are too tight. Should
   README.md say by how much?
4. **`from_matrix` refuses 23% of rotations that are rounded to two decimals,** and says that they
   stretch or shear. A table of them can pass a trial and fail later. Should the limit be wider?
5. **Identical readings can lie outside their own cone of confidence.** For three copies of
   (3, 0, 4), the center is 1e-16 radians off and the margin is 0, so `cone.contains` is false for the
   reading. That's so for 41% of random directions. Should the center of copies be the copy itself?
6. **Equal centers can give different draws from one seed.** `Axis(1, 0, 0)` and `Axis(-1, 0, 0)` are
   equal and print alike. With a concentration of 20 and seed 7, the first draws (0.959, 0.160, 0.232),
   and the second (-0.959, 0.160, 0.232). Cones around (1, 0, 0) and the `opposite()` of (-1, 0, 0)
   differ too. Both lists are valid draws. Should they match, though some seeded draws would change?
7. **Cutting the sphere into equal bands fails for some counts.** `pi * 13.0 / 13.0` rounds to just
   over π, so the last of 13 bands is refused. So it is for 14 of the counts up to 200. Should an angle
   within rounding of π be accepted?
