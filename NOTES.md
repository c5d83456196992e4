# Notes

## Open questions
None.

## Rules that must always hold
1. I'm only ever offered an operating point on the stable branch, with the foil clear of the metal.
2. A voltage at or beyond collapse gets no sensitivity figure.
3. Every combination of my tolerance extremes appears exactly once.
4. A gap is recommended only if every combination keeps my voltage margin.
5. No smaller multiple of my step than the recommended gap would have done. Where `search` widens a gap for my spread limit, it's enough that one step less wouldn't.
6. The figures are those of the capsule that I described. If it can't be built or solved, I'm told so, and get no figures.
7. If the program's own estimate says that a foil it solved as holding would collapse, my report says so, whichever corner it is.
8. A report carries a caution just when one of its capsules earns it.
9. A caution never changes a figure, a verdict, a recommended gap or capsule, or an exit code.
10. The capsule that `search` recommends keeps my voltage margin at every corner, and meets my resonance and spread limits, at the gap shown.
11. No passing candidate has a higher lowest sensitivity than the recommended one, and I get a recommendation whenever one passes.
12. Every pair of a tension and a radius that I asked for appears exactly once, with its own figures and cautions.
13. Every gap that I'm recommended, or shown in a candidate's row, is a whole multiple of my step.
14. The figures and cautions shown with a gap are those at that very gap.
15. Leaving out `--step` is the same as giving 0.01, which rounds nothing.
16. Metal that barely moves the pull-in voltage, such as a narrow rim, doesn't hide the cautions that the rest of my backplate earns.
17. If my margin and spread limit are met over a stretch of gaps between a candidate's first gap and the cap, too long for leaps of 10% or one step to skip, its gap meets them too, and is no wider than that stretch's first multiple.

## Other rules
- The margin is measured against the bias, and a corner's against that corner's own bias.
- Sensitivity is open-circuit, at constant charge.
- The field at the edges stays out of the solution. A capsule earns a caution if its estimate reaches 2%.
- That estimate is never below the one for a flat foil over the backplate as drawn, even where that's known to be too high.
- No estimate is taken off a verdict or a recommended gap. The margin has to cover the model's errors.
- A few large holes are accepted, with a caution.
- Sparking doesn't limit the voltage.
- Gaps are recommended in multiples of `--step`, up to the foil's radius. The design's own gap plays no part, and the gap's tolerance keeps its size in microns. A tolerance that would close every gap up to that radius is refused, whatever the step.
- `--step` always rounds up, even where the multiple below is nearer, as the margin comes first.
- `--step` is judged by its exact value, however it's written, so 0.500 and 5e-1 both mean 0.5.
- A bias within a billionth of the pull-in voltage counts as collapse, even if the margin is 0.
- A foil that would touch a sharp peak before the turning point collapses there, and that's its pull-in voltage.
- Reports round pull-in voltages and margins down.
- On a list of corners, the caution about the edges gives the largest estimate among them.
- A tolerance of zero adds no corners, and one above zero adds them however small it is. One too small to be read as above zero, such as 1e-400, counts as zero. With no tolerances, the nominal capsule is the one corner.
- All holes grow or shrink together, and all of the profile's depths scale together. A tolerance on holes that aren't there is refused, and so is one on depths if no corner has any on its metal.
- Holes may not touch each other or the backplate's edge. If any corner can't be built, `corners` and `gap` refuse the design, and `search` refuses that candidate.
- In checking that parts fit, sizes within a billionth of each other count as equal.
- A profile may reach past the backplate's radius, which cuts it off.
- An unknown name in the design is refused. A `null` for the mass, or for one of the search's lists or limits, counts as leaving it out.
- Sizes, tension, mass, bias and the search's limits run from 0.000001 to 1,000,000 in their units, which keeps the arithmetic in range. `--rings` runs from 10 to 100,000.
- `curve` includes the unstable branch, labeled as such, until the narrowest gap is a quarter of what it was at the turn, or the foil meets the metal. Its last stable row is the pull-in voltage itself, to the nearest 8 digits, and isn't an operating point.
- `search` widens a gap for the spread limit even if the candidate's resonance is too low, and only ever to a gap at which every corner keeps the margin.
- `search` tries no gap that `gap` wouldn't. So its cap is the nominal foil's radius to the nearest 0.01 µm if that's under 100 µm, and is lower if the gap's tolerance would take it past 1,000,000 µm. The cap is then rounded down to a multiple of the step.
