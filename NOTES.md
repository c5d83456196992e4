# Notes

## Open questions
None.

## Rules that must always hold
1. I'm only ever offered an operating point on the stable branch, with the foil clear of the metal. A voltage at or beyond collapse gets no sensitivity figure.
2. The figures and cautions that I'm shown are those of the capsule that I described, at the very gap that's shown with them. If it can't be built or solved, I'm told so, and get no figures.
3. Every combination of my tolerance extremes appears exactly once. So does every pair of a tension and a radius that I asked `search` for, each with its own figures and cautions.
4. A gap is recommended only if every combination keeps my voltage margin at that gap. The capsule that `search` recommends meets my resonance and spread limits there too.
5. Every gap that I'm recommended, or shown in a candidate's row, is a whole multiple of my step, and no smaller multiple would have done. Where `search` widens a gap for my spread limit, it's enough that one step less wouldn't.
6. If my margin and spread limit are met over a stretch of gaps between a candidate's first gap and the cap, too long for leaps of 10% or one step to skip, its gap meets them too, and is no wider than that stretch's first multiple.
7. No passing candidate has a higher lowest sensitivity than the recommended one, and I get a recommendation whenever one passes.
8. A report carries a caution just when one of its capsules earns it, whichever corner that is. So I'm told whenever the edge estimate says that a foil which was solved as holding would collapse.
9. A caution never changes a figure, a verdict, a recommended gap or capsule, or an exit code.
10. Metal that barely moves the pull-in voltage, such as a narrow rim, doesn't hide the cautions that the rest of my backplate earns.

## Other rules

### The design and the options
- An unknown name in the design is refused. A `null` for the mass, or for one of the search's lists or limits, counts as leaving it out.
- Sizes, tension, mass, bias and the search's limits run from 0.000001 to 1,000,000 in their units, which keeps the arithmetic in range. `--rings` runs from 10 to 100,000.
- `--step` is judged by its exact value, however it's written, so 0.500 and 5e-1 both mean 0.5.
- Holes may not touch each other or the backplate's edge. In checking that parts fit, sizes within a billionth of each other count as equal.
- A profile may reach past the backplate's radius, which cuts it off.

### Tolerances
- A tolerance of zero adds no corners, and one above zero adds them however small it is. One too small to be read as above zero, such as 1e-400, counts as zero. With no tolerances, the nominal capsule is the one corner.
- All holes grow or shrink together, and all of the profile's depths scale together. A tolerance on holes that aren't there is refused, and so is one on depths if no corner has any on its metal.
- If any corner can't be built, `corners` and `gap` refuse the design.

### Collapse
- A bias within a billionth of the pull-in voltage counts as collapse, even if the margin is 0. One that's two billionths or more below it gets an operating point, unless the solver fails.
- A foil that would touch a sharp peak before the turning point collapses there, and that's its pull-in voltage.

### Gaps
- The design's own gap plays no part in `gap`. A tolerance that would close every gap up to the foil's radius is refused, whatever the step.
- `search` widens a gap for the spread limit even if the candidate's resonance is too low.
- `search` tries no gap that `gap` wouldn't. So where the nominal foil's radius sets its cap, that's taken to the nearest 0.01 µm, and the cap is lower if the gap's tolerance would take it past 1,000,000 µm.

### Reports
- If a gap would do but no multiple of the step up to the foil's radius will, `gap` prints only a line that says so.
- Reports round pull-in voltages and margins down.
- On a list of corners, the caution about the edges gives the largest estimate among them.
- `curve` includes the unstable branch, labeled as such, until the narrowest gap is a quarter of what it was at the turn, or the foil meets the metal. Its last stable row is the pull-in voltage itself, to the nearest 8 digits, and isn't an operating point.
