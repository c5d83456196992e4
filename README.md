# pullin

`pullin` is a command for people who design condenser measurement microphones.

Such a microphone has a thin foil, clamped at its edge, a few microns above a metal backplate. A bias
voltage between them bows the foil inward. A narrower gap makes the microphone more sensitive, but at
the *pull-in voltage* the foil snaps against the backplate. You describe a capsule and its production
tolerances, and `pullin` recommends the smallest gap that keeps pull-in safely above the bias.

## From a design to a gap

Start from [examples/half-inch.json](examples/half-inch.json), which describes a half-inch capsule with
a bias of 200 V. It asks for a *margin* of 50%, which means a pull-in voltage at least 50% above the
bias, and it has tolerances on the tension, the gap and the bias. Build the program, and ask for a gap:

    stet build -o tmp/pullin
    tmp/pullin gap examples/half-inch.json

It prints this report:

    #  tension   gap  bias  pull-in  margin  capacitance  sensitivity  verdict
           N/m    µm     V        V                   pF        mV/Pa
    1     -160    -1    -2   303.04  53.05%       25.052       15.136  passes
    2     +160    -1    -2   318.80  61.01%       24.862       13.590  passes
    3     -160  +0.5    -2   352.93  78.25%       22.109       13.179  passes
    4     +160  +0.5    -2   371.28  87.51%       21.999       11.880  passes
    5     -160    -1    +2   303.04  50.02%       25.135       15.521  passes
    6     +160    -1    +2   318.80  57.82%       24.934       13.926  passes
    7     -160  +0.5    +2   352.93  74.72%       22.157       13.490  passes
    8     +160  +0.5    +2   371.28  83.80%       22.041       12.155  passes

    Corners that keep a margin of 50% at a gap of 13.76 µm: 8 of 8.
    The worst is number 5, with 50.02%.

    Recommended gap: 13.76 µm

Each row is a *corner*, which is a capsule with every tolerance at one of its extremes. The recommended
gap is the smallest, to 0.01 µm and up to the foil's radius, at which all of the corners keep the margin.
A report may also have [cautions](#cautions), which say that the real pull-in voltage may be lower.

If your spacers come in steps of half a micron, say so, and the gap becomes 14.00 µm:

    tmp/pullin gap examples/half-inch.json --step 0.5

The gap is always rounded up, since a nearer multiple below it would miss the margin. The report then
shows the corners at the rounded gap, whose tolerance keeps its size.

## The other commands

    tmp/pullin solve examples/half-inch.json     # pull-in, shape, capacitance and sensitivity as drawn
    tmp/pullin corners examples/half-inch.json   # every corner, at the design's own gap
    tmp/pullin shape examples/half-inch.json     # the bowed shape as CSV, ring by ring
    tmp/pullin curve examples/half-inch.json     # deflection against voltage as CSV, past pull-in
    tmp/pullin search examples/search.json       # the most sensitive capsule that meets your limits

`--bias VOLTS` and `--gap MICRONS` replace the design's values, and `-` reads the design from standard
input. The foil is solved as a set of rings, and `--rings N` sets how fine they are. `--step MICRONS` is
a whole number of hundredths from 0.01, the default, to 100. Every command refuses any other step, but
only `gap` and `search` use it.

The exit code is 1 if the margin is missed, no gap or candidate will do, or `shape` finds the foil
collapsed. It's 2 for bad input, and 3 if the solver failed or a report or the help couldn't be written.
A closed pipe ends the program quietly, with 141.

## What's proved, and what's only tested

The compiler proves the rules below for every design, from when it has been read until its report is
put into words. They're about the pull-in voltage that the solver computes, so your margin still has to
cover [the model's errors](#the-model-and-its-limits).

- **Capsules.** The figures of `solve`, `shape` and `curve` are the solver's answer for your design. A
  report has a sensitivity only for a bias below pull-in. No circle of holes skips the check that it fits.
- **Corners.** Every combination of extremes is listed exactly once, with just your tolerances applied.
  A corner passes just when its own pull-in keeps the margin over its own bias, and it doesn't collapse.
- **Gaps.** A recommended gap is a multiple of your step, and every corner passes at it. `gap` finds one
  that passes where 0.01 µm less doesn't, and rounds it up to the first multiple that passes.
- **Searching.** Every pair that you asked for is listed exactly once. A capsule is recommended just when
  a candidate passes. It meets your limits, and no passing candidate has a higher lowest sensitivity at
  the gap in its row. Up to its cap, widening can miss only a [narrow stretch](#searching) of good gaps.
- **Cautions.** If a capsule holds as solved, but wouldn't by the estimate for the field at its edges, the
  report on it or its corners has the margin's caution. If large holes are found, it has theirs. No
  caution changes whether a design passes.
- **Failures.** No report is written after a design is refused or the solver fails. A solver failure or
  lost output exits with 3, unless a pipe was closed.

Two rules are checked on every call: that an operating point is stable and clear of the metal, and that
a candidate with figures keeps the margin. That the checks of stability and clearance are right is only
tested.

The rest is only tested:

- The physics is right, at the bias that's given. Pull-in, shape, capacitance and sensitivity are compared
  with closed forms and a separate slow solver, but not with a measured microphone.
- A wider gap raises the pull-in voltage. `gap` relies on this to say that no smaller gap passes, and
  that none does if the foil's radius won't.
- The formulas for resonance, spread, large holes and whether parts fit are right, and each corner gets
  the capacitance and sensitivity that were solved for it. The verdicts of `search` rest on these.
- The estimate for the edges is roughly right, earns its caution at 2%, and isn't hidden by a raised rim.
  Cautions come in order, are named in candidates' rows, and never appear unearned or twice.
- The design and options are read and applied correctly, and no gap is tried past the foil's radius.
  Candidates come in order, and the right ones are refused.
- The rest of each report's text is right and is what's printed, and so are the other exit codes.

`stet prove --list-claims` lists the exact claims, and `stet test --scripts` runs the tests.
[NOTES.md](NOTES.md) has the rules that must always hold, and some finer points.

## The design file

It's JSON, and each name ends in its unit.

| Name | Meaning |
|-|-|
| `foil` | Its free `radius_mm` and its `tension_n_per_m`. `search` also needs its `mass_g_per_m2`. |
| `gap_um` | From the flat foil to where the backplate's depth is 0. |
| `backplate.radius_mm` | At most the foil's. |
| `backplate.profile` | Optional. Points of `radius_mm` and `depth_um`, from the center outward. Depth adds to the gap. The face is straight between points and level beyond them. For a step, put two points close together. |
| `backplate.holes` | Optional. Circles of evenly spaced holes: `circle_radius_mm`, `count`, `diameter_mm`, and `first_hole_deg` (0 by default) to stagger them. A center hole is one hole on a circle of radius 0. |
| `bias_v` | The size of the polarization voltage. |
| `margin_percent` | How far above the bias pull-in has to be, so 50 at 200 V asks for 300 V. Each corner is judged by its own bias. |
| `stray_capacitance_pf` | Optional. The housing and the preamplifier. It lowers the sensitivity, and isn't counted in the reported capacitance. |
| `back_volume_mm3` | Optional. The air behind the foil, which stiffens it against sound. It's vented, so it doesn't resist pull-in. |
| `tolerances` | Optional. `{ "minus": …, "plus": … }` for any of `foil_radius_mm`, `tension_n_per_m`, `gap_um`, `backplate_radius_mm`, `profile_depth_percent`, `hole_diameter_mm` and `bias_v`. |
| `search` | Optional. Any of the lists `tension_n_per_m` and `backplate_radius_mm`, each of 1 to 20 different values, and the limits `min_resonance_khz` and `max_spread_db`. A missing list means the design's own value, and a missing limit sets none. Other commands refuse bad ones, and otherwise ignore them. |

## Searching

`search` tries each pair of a tension and a backplate radius as a *candidate*, with the tension changing
fastest. Everything else stays as drawn, including the tolerances' sizes, but the design's gap and
`--gap` play no part. [examples/search.json](examples/search.json) has three candidates, and its report
begins like this, before it shows the best one as `gap` would:

    #  tension  plate    gap  lowest  highest  spread  resonance  verdict
           N/m     mm     µm   mV/Pa    mV/Pa      dB        kHz
    1     1500      3  17.20  20.252   28.755    3.05      14.92  resonance too low
    2     1750      3  16.23  18.900   26.248    2.86      16.25  spread too wide
    3     3160      3  19.54  8.9500   11.011    1.80      22.33  passes

    Candidates that pass: 1 of 3.
    The best is number 3, with a tension of 3160 N/m and a backplate radius of 3 mm.

A candidate is `refused` if `gap` would refuse it, and has `no gap` if `gap` would find none. The best is
the passing candidate whose lowest sensitivity is highest, or the earliest in a tie. A solver failure in
any candidate ends the search.

Over a candidate's corners, *spread* is 20 log10(highest ÷ lowest sensitivity), and *resonance* is the
lowest 2.404826 × √(tension ÷ mass) ÷ (2π × foil radius). That's the bare foil in vacuum, without
bias or damping. Resonance is shown rounded down and spread up, but unrounded figures are judged, and
one equal to its limit meets it.

A candidate's first gap is the one that `gap` recommends with the same step, so the step can change
which is best. If the spread is too wide there, `search` looks for a wider multiple that keeps the margin
and meets the limit, and keeps the first gap if it finds none. Its *cap* is the last multiple within
100 µm, or within the foil's radius if that's less.

Spread can dip and rise again as the gap widens. `search` tries gaps that are at most 10% or one step
apart, whichever is more, and narrows the first that will do to one where a step less won't. So it can
miss a stretch of good gaps only if the multiples on either side of it are within 10% of each other.
The candidate then gets a wider gap, or is called `spread too wide`. Such narrow dips do occur near
pull-in, if the backplate's radius has a tolerance.

400 candidates with the example's 8 corners take 20 s, or about 45 s if no gap meets the spread limit.
With all 128 corners, each takes 1 to 4 s. The time is roughly in proportion to `--rings`.

## Cautions

| Caution | A capsule earns it if |
|-|-|
| The field at the edges is left out | Its edge estimate reaches 2%. |
| The margin is too small to cover that field | It doesn't collapse as solved, but its pull-in voltage is at most its bias × (1 + its edge estimate). The required margin plays no part. |
| The holes are large | Collapsed or not, a hole on a circle of radius above 0 has a diameter of more than half the backplate's radius. Sizes within a billionth count as equal. |

`solve` judges the nominal capsule. `corners` and `gap` print a caution once if any listed corner
earns it. `search` names those that a candidate's corners earn at its gap after its verdict, as in
`passes (caution: edges, margin, holes)`, and writes only the best's in full. They come in the table's
order, and never change a figure, a verdict, a recommended gap or capsule, or an exit code. CSV output
and the answer that no gap will do carry none.

## The model and its limits

The foil is a membrane at constant tension, with no bending stiffness, in air at one atmosphere.
Each ring is pulled as a parallel plate by the metal that the holes leave under it. Sensitivity is
open-circuit at constant charge, above the vent's cutoff and below resonance.

A ring moves as one, so holes are averaged around it. That suits many small holes, but puts pull-in
too high for a few large ones. Against a separate solver in two dimensions, run by hand under the
example's foil, it was 0.1% high for six holes of 1 mm, 1% for three of 2 mm and 5% for two of 3 mm.
The caution for large holes won't catch every poor pattern. Seven 1 mm holes crowded on one side put
pull-in about 2% too high, and five of 1.8 mm about 7%, with no caution.

The field at the metal's edges is left out, which puts pull-in a little high. The *edge estimate* says
by how much, which is 0.8% for the example. It counts the backplate's edge, holes, steps and slopes, and
is the largest of four figures: one under the flat foil, one under the bowed foil at pull-in, and both
again with any raised rim cut down to the face beside it. This is how it compares with the full field,
solved by hand under a half-inch foil with the face 20 µm away:

| Backplate | Pull-in is too high by | Estimate |
|-|-|-|
| 13 round grooves | 5.3% | 5.0% |
| The same, with a rim 50 µm wide and 18 µm high, at a gap of 2 or 1.95 µm | 4.9% | 5.0% |
| That rim on a plain face | 0.05% | 0.8% |
| That rim around 546 holes of 0.2 mm | Not solved | 4.4%, as it is without the rim |

The estimate is rough. It can be several times too high for edges near the clamp, and it can still be
low:
- By up to a tenth of itself for the grooves and ridges that were tried. It hasn't been compared with
  the full field for holes, except those so narrow that the field closes over them.
- By two thirds or more for a post that's a few microns across. One got 1.9% where the field gave 5.4%.
- A rim can take up to a thirtieth off it, so an estimate that only just earned a caution can lose it.
  One so close that it has a part in the collapse can take more, but then it lowers the pull-in voltage
  by more than it hides.

No estimate is taken off a verdict or a recommended gap, so your margin has to cover the model's
errors. To keep 50% with an estimate of 4%, ask for 56%, as 1.50 × 1.04 = 1.56.

Sparking isn't checked. Air can break down from about 330 V across gaps like these, which is below
the example's pull-in voltage.

The default of 200 rings comes this close to 4,000, in tests at 30% and 90% of the pull-in voltage:

| Backplate | Pull-in | Center deflection, narrowest gap, capacitance and sensitivity |
|-|-|-|
| The example | 0.01% | 0.01% |
| A gentle profile: slopes up to 29 µm per mm, under a half-inch foil, with a gap of 10 to 40 µm | 0.01% | 0.05% |
| A ridge 0.2 mm wide by the clamp | 0.1% | 0.2% |

Closer to pull-in, the errors in the last column grow: the example's sensitivity is 0.07% high at
621.6 V. A post much narrower than a ring can be off by a few percent, and so can any steep profile
with only 10 rings. Raise `--rings` to check.
