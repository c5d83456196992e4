# Notes

## Open questions
None.

## Rules that must always hold
1. I'm only ever offered an operating point on the stable branch, with the foil clear of the metal.
2. A voltage at or beyond collapse gets no sensitivity figure.
3. Every combination of my tolerance extremes appears exactly once.
4. A gap is recommended only if every combination keeps my voltage margin.
5. No smaller gap than the recommended one would have done.
6. The figures are those of the capsule that I described. If it can't be built or solved, I'm told so, and get no figures.
7. If the program's own estimate says that a foil it solved as holding would collapse, my report says so, whichever corner it is.
8. A report carries a caution just when one of its capsules earns it.
9. A caution never changes a figure, a verdict, a recommended gap or an exit code.

## Other rules
- The margin is measured against the bias, and a corner's against that corner's own bias.
- Sensitivity is open-circuit, at constant charge.
- The field at the edges stays out of the solution. A capsule earns a caution if its estimate reaches 2%.
- No estimate is taken off a verdict or a recommended gap. The margin has to cover the model's errors.
- A few large holes are accepted, with a caution.
- Sparking doesn't limit the voltage.
- Gaps are recommended in steps of 0.01 µm, up to the foil's radius. The design's own gap plays no part, and the gap's tolerance keeps its size in microns. A tolerance that would close all of those gaps is refused.
- A bias within a billionth of the pull-in voltage counts as collapse, even if the margin is 0.
- A foil that would touch a sharp peak before the turning point collapses there, and that's its pull-in voltage.
- Reports round pull-in voltages and margins down.
- On a list of corners, the caution about the edges gives the largest estimate among them.
- A tolerance of zero adds no corners, and one above zero adds them however small it is. With no tolerances, the nominal capsule is the one corner.
- All holes grow or shrink together, and all of the profile's depths scale together. A tolerance on holes that aren't there is refused, and so is one on depths if no corner has any on its metal.
- Holes may not touch each other or the backplate's edge. If any corner can't be built, `corners` and `gap` refuse the design.
- In checking that parts fit, sizes within a billionth of each other count as equal.
- A profile may reach past the backplate's radius, which cuts it off.
- An unknown name in the design is refused.
- Sizes, tension and bias run from 0.000001 to 1,000,000 in their units, which keeps the arithmetic in range. `--rings` runs from 10 to 100,000.
- `curve` includes the unstable branch, labeled as such, until the narrowest gap is a quarter of what it was at the turn, or the foil meets the metal. Its last stable row is the pull-in voltage itself, to the nearest 8 digits, and isn't an operating point.
