# Notes

## Open questions
- **What is the voltage margin measured against?** Taken as the bias: a margin of 25% at 200 V asks for a pull-in voltage of at least 250 V.
- **Which sensitivity is meant?** Taken as the open-circuit pressure sensitivity at constant charge, above the vent's cutoff and below resonance.
- **Does the field at the edges of holes matter?** It's left out, as the spec only balances tension against attraction ring by ring. That puts the pull-in voltage a little too high.

## Rules that must always hold
1. I'm only ever offered an operating point on the stable branch.
2. A voltage at or beyond collapse gets no sensitivity figure.
3. Every combination of my tolerance extremes appears exactly once.
4. A gap is recommended only if every combination keeps my voltage margin.
5. No smaller gap than the recommended one would have done.
6. The figures are those of the capsule that I described. If it can't be built or solved, I'm told so, and get no figures.
