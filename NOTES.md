# Notes

## Open questions
- **What is the voltage margin measured against?** Taken as the bias: a margin of 25% at 200 V asks for a pull-in voltage of at least 250 V.
- **Which sensitivity is meant?** Taken as the open-circuit pressure sensitivity at constant charge, above the vent's cutoff and below resonance.
- **Does the field at the edges of holes matter?** It's left out, as the spec only balances tension against attraction ring by ring. That puts the pull-in voltage a little too high, so a report carries a caution where the estimate reaches 2%. The caution changes no verdict.
- **Should a recommended gap allow for the model's errors?** It doesn't, so the margin has to cover them. The example's 13.76 µm keeps 50.02% as solved, but about 49.2% with the fringing estimate taken off. The alternative is to take that estimate off before each verdict.
- **Are patterns of a few large holes wanted?** They're accepted, and averaged around each ring as the spec says, which can put pull-in 5% too high with no caution. The alternatives are to caution against them or to refuse them.
- **Should sparking limit the voltage?** It doesn't, as the spec names only collapse. Air can break down from about 330 V across gaps like these, which is below the example's pull-in voltage.

## Rules that must always hold
1. I'm only ever offered an operating point on the stable branch, with the foil clear of the metal.
2. A voltage at or beyond collapse gets no sensitivity figure.
3. Every combination of my tolerance extremes appears exactly once.
4. A gap is recommended only if every combination keeps my voltage margin.
5. No smaller gap than the recommended one would have done.
6. The figures are those of the capsule that I described. If it can't be built or solved, I'm told so, and get no figures.

## Other rules
- Gaps are recommended in steps of 0.01 µm, up to the foil's radius. The design's own gap plays no part, and the gap's tolerance keeps its size in microns. A tolerance that would close all of those gaps is refused.
- A bias within a billionth of the pull-in voltage counts as collapse, even if the margin is 0.
- A foil that would touch a sharp peak before the turning point collapses there, and that's its pull-in voltage.
- A corner's margin is measured against that corner's own bias.
- Reports round pull-in voltages and margins down.
- The caution on a list of corners gives the largest estimate among them. CSV output carries none.
- A tolerance of zero adds no corners. With no tolerances, the nominal capsule is the one corner.
- All holes grow or shrink together, and all of the profile's depths scale together. A tolerance on holes that aren't there is refused, and so is one on depths if no corner has any on its metal.
- Holes may not touch each other or the backplate's edge. If any corner can't be built, `corners` and `gap` refuse the design.
- In checking that parts fit, sizes within a billionth of each other count as equal.
- A profile may reach past the backplate's radius, which cuts it off.
- An unknown name in the design is refused.
- Sizes, tension and bias run from 0.000001 to 1,000,000 in their units, which keeps the arithmetic in range. `--rings` runs from 10 to 100,000.
- `curve` includes the unstable branch, labeled as such, until the narrowest gap is a quarter of what it was at the turn, or the foil meets the metal. Its last stable row is the pull-in voltage itself, to the nearest 8 digits, and isn't an operating point.
