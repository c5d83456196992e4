# pullin

Solves how a charged microphone diaphragm bows toward its backplate, finds the voltage at which it
snaps against it, and recommends the smallest gap that keeps your voltage margin in production.
It can also [search](#searching) for the most sensitive capsule that meets your limits.

    stet build -o tmp/pullin
    tmp/pullin solve examples/half-inch.json     # pull-in, shape, capacitance and sensitivity
    tmp/pullin corners examples/half-inch.json   # every combination of tolerance extremes
    tmp/pullin gap examples/half-inch.json       # the smallest gap at which all of those pass
    tmp/pullin shape examples/half-inch.json     # the bowed shape as CSV, ring by ring
    tmp/pullin curve examples/half-inch.json     # deflection against voltage as CSV, through the turn

`solve` begins its report like this:

    Gap                21 µm
    Bias               200 V
    Pull-in voltage    621.70 V
    Margin             210.85% (50% required)
    Verdict            passes, at nominal dimensions
    Center deflection  0.47028 µm
    Narrowest gap      20.853 µm
    Capacitance        14.798 pF (14.598 pF with no bias)
    Sensitivity        8.1672 mV/Pa (-41.76 dB re 1 V/Pa)

`--bias VOLTS` and `--gap MICRONS` replace the design's values, `--rings N` sets how finely the foil
is divided, `--step MICRONS` rounds recommended gaps up to a [spacer](#spacers) that you can buy, and
`-` reads the design from standard input.

The exit code is 1 if `solve` or `corners` finds the margin missed, `gap` finds no gap, `search`
finds no candidate that passes, or `shape` finds the foil collapsed. It's 2 for bad input, and 3 if
the solver or the output failed. A closed pipe ends it quietly, with 141. Help fails in the same ways
as a report.

## The design file

It's JSON, as in [examples/half-inch.json](examples/half-inch.json). Each name ends in its unit.

| Name | Meaning |
|-|-|
| `foil` | Its free `radius_mm` and its `tension_n_per_m`. `search` also needs its `mass_g_per_m2`. |
| `gap_um` | From the flat foil to where the backplate's depth is 0. |
| `backplate.radius_mm` | At most the foil's. |
| `backplate.profile` | Optional. Points of `radius_mm` and `depth_um`, from the center outward. Depth adds to the gap. The face is straight between points and level beyond them. For a step, put two points close together. |
| `backplate.holes` | Optional. Circles of evenly spaced holes: `circle_radius_mm`, `count`, `diameter_mm`, and `first_hole_deg` (0 by default) to stagger them. A center hole is one hole on a circle of radius 0. |
| `bias_v` | The size of the polarization voltage. |
| `margin_percent` | How far above the bias pull-in has to be. 50 at 200 V asks for 300 V. |
| `stray_capacitance_pf` | Optional. The housing and the preamplifier. It lowers the sensitivity, and isn't counted in the reported capacitance. |
| `back_volume_mm3` | Optional. The air behind the foil, which stiffens it against sound. It's vented, so it doesn't resist pull-in. |
| `tolerances` | Optional. `{ "minus": …, "plus": … }` for any of `foil_radius_mm`, `tension_n_per_m`, `gap_um`, `backplate_radius_mm`, `profile_depth_percent`, `hole_diameter_mm` and `bias_v`. |
| `search` | Optional. Any of the lists `tension_n_per_m` and `backplate_radius_mm`, each of 1 to 20 different values, and the limits `min_resonance_khz` and `max_spread_db`. A missing list means the design's own value, and a missing limit sets none. Other commands refuse bad ones, and otherwise ignore them. |

## Spacers

`--step` is a whole number of hundredths of a micron, from 0.01 to 100, and is 0.01 by default. Every
command refuses any other value, but only `gap` and `search` use it.

`gap` finds the smallest gap to 0.01 µm, and rounds it **up** to a multiple of the step. The example's
13.76 µm becomes 14.00 with `--step 0.5`. It does with `--step 0.25` too: 13.75 is nearer, but misses
the margin. To accept a thinner spacer, lower `margin_percent`.

The report's corners and cautions are those at the rounded gap, and the gap's tolerance keeps its size.
If rounding takes the gap past the widest that `gap` tries, it exits with 1 and prints only a line
like this:

    No multiple of 100.00 µm up to the foil's radius will do.

## Searching

Give the example's foil `"mass_g_per_m2": 44.5`, add this, and run `tmp/pullin search DESIGN`:

    "search": { "tension_n_per_m": [1500, 1750, 3160], "backplate_radius_mm": [3],
                "min_resonance_khz": 15.5, "max_spread_db": 1.8 }

The report begins like this, and goes on to the best's corners, cautions and gap, as `gap` shows them:

    #  tension  plate    gap  lowest  highest  spread  resonance  verdict
           N/m     mm     µm   mV/Pa    mV/Pa      dB        kHz
    1     1500      3  17.20  20.252   28.755    3.05      14.92  resonance too low
    2     1750      3  16.23  18.900   26.248    2.86      16.25  spread too wide
    3     3160      3  19.54  8.9500   11.011    1.80      22.33  passes

    Candidates that pass: 1 of 3.
    The best is number 3, with a tension of 3160 N/m and a backplate radius of 3 mm.

Each pair of a tension and a radius is a candidate, with the tension changing fastest. Everything
else stays as drawn, including the tolerances' sizes. The design's gap and `--gap` play no part. A
candidate is `refused` if `gap` would refuse it, and has `no gap` if `gap` would find none.

Over a candidate's corners, spread is 20 log10(highest ÷ lowest sensitivity), and resonance is the
lowest 2.404826 × √(tension ÷ mass) ÷ (2π × foil radius). That's the bare foil in vacuum, without
bias or damping. Resonance is shown rounded down and spread up, but unrounded figures are judged, and
one equal to its limit meets it. The best is the passing candidate whose lowest sensitivity is
highest, or the earliest in a tie.

A candidate's gap is the one that `gap` recommends with the same step. If the spread is too wide there,
the search looks for the smallest multiple that keeps the margin and meets the limit, up to a cap: the
last multiple of the step within 100 µm, or the foil's radius if that's less. If it finds none, it
keeps the first. Candidates are judged at those gaps, so the step can change which is best.

Spread can dip and rise again as the gap widens. The search tries gaps that are at most 10% or one step
apart, whichever is more, and narrows the first that will do to one where a step less won't. So it can
miss a stretch of good gaps only if the multiples on either side of it are within 10% of each other.
The candidate then gets a wider gap, or is called `spread too wide`. Such narrow dips do occur near
pull-in, if the backplate's radius has a tolerance.

400 candidates with the example's 8 corners take 20 s, or about 45 s if no gap meets the spread limit.
With all 128 corners, each takes 1 to 4 s. The time is roughly in proportion to `--rings`.

## The model

The foil is a membrane at constant tension, with no bending stiffness, in air at one atmosphere.
Each ring is pulled as a parallel plate by the metal that the holes leave under it. Sensitivity is
open-circuit at constant charge, above the vent's cutoff and below resonance.

A ring moves as one, so holes are averaged around it. That suits many small holes, but puts pull-in
too high for a few large ones. Against a separate solver in two dimensions, run by hand under the
example's foil, it was 0.1% high for six holes of 1 mm, 1% for three of 2 mm and 5% for two of 3 mm.

The field at the metal's edges is left out, which puts pull-in a little high. The program estimates by
how much, which is 0.8% for the example, from the backplate's edge, its holes, and its steps and slopes.
It takes the largest of four figures: one under the flat foil, one under the bowed foil at pull-in that
counts each place by how much it moves there, and both again with any raised rim cut down to the face
beside it. So a rim doesn't hide what the rest of the backplate earns.

Against the full field, solved by hand under a half-inch foil with the face 20 µm away:

| Backplate | Pull-in is too high by | Estimate |
|-|-|-|
| 13 round grooves | 5.3% | 5.0% |
| The same, with a rim 50 µm wide and 18 µm high, at a gap of 2 or 1.95 µm | 4.9% | 5.0% |
| That rim on a plain face | 0.05% | 0.8% |
| That rim around 546 holes of 0.2 mm | Not solved | 4.4%, as it is without the rim |

The estimate is rough. It can be several times too high for edges near the clamp, and it can still be
low:
- By up to a tenth of itself for the grooves and ridges that were tried. It hasn't been compared with
  the full field for holes, except those so narrow that the field closes over them.
- By two thirds or more for a post that's a few microns across. One got 1.9% where the field gave 5.4%.
- A rim can take up to a thirtieth off it, so an estimate that only just earned a caution can lose it.
  One so close that it has a part in the collapse can take more, but then it lowers the pull-in voltage
  by more than it hides.

No estimate is taken off a verdict or a recommended gap, so your margin has to cover the model's
errors. To keep 50% with an estimate of 4%, ask for 56%, as 1.50 × 1.04 = 1.56.

Sparking isn't checked. Air can break down from about 330 V across gaps like these, which is below
the example's pull-in voltage.

The default of 200 rings comes this close to 4,000, in tests at 30% and 90% of the pull-in voltage:

| Backplate | Pull-in | Center deflection, narrowest gap, capacitance and sensitivity |
|-|-|-|
| The example | 0.01% | 0.01% |
| A gentle profile: slopes up to 29 µm per mm, under a half-inch foil, with a gap of 10 to 40 µm | 0.01% | 0.05% |
| A ridge 0.2 mm wide by the clamp | 0.1% | 0.2% |

Closer to pull-in, the errors in the last column grow: the example's sensitivity is 0.07% high at
621.6 V. A post much narrower than a ring can be off by a few percent, and so can any steep profile
with only 10 rings. Raise `--rings` to check.

## Cautions

| Caution | A capsule earns it if |
|-|-|
| The field at the edges is left out | Its estimate for that field reaches 2%. |
| The margin is too small to cover that field | It doesn't collapse as solved, but its pull-in voltage is at most its bias × (1 + its estimate). The required margin plays no part. |
| The holes are large | Collapsed or not, a hole on a circle of radius above 0 has a diameter of more than half the backplate's radius. Sizes within a billionth count as equal. |

`solve` judges the nominal capsule. `corners` and `gap` print a caution once if any listed corner
earns it. `search` names those that a candidate's corners earn at its gap after its verdict, as in
`passes (caution: edges, margin, holes)`, and writes only the best's in full. They come in the table's
order, and never change a figure, a verdict, a recommended gap or capsule, or an exit code. CSV output
and the answer that no gap will do carry none.

The rule for holes won't catch every poor pattern. Seven 1 mm holes crowded on one side put pull-in
about 2% too high, and five of 1.8 mm about 7%, with no caution.

## What's proved, and what isn't

The proofs start from the design and options as they were read. They stop short of a report's text,
except for two cautions. "Pull-in voltage" below means the one that the solver computes, so a corner
that passes can still collapse if your margin doesn't cover [the model's errors](#the-model).

Proved of a capsule:
- The figures of `solve`, `shape` and `curve` are the solver's answer for your design.
- Every command uses your `--rings` for every capsule.
- A report has a sensitivity only for a bias below the pull-in voltage. A bias that's two billionths
  or more below it gets an operating point, unless the solver fails.
- The backplate is checked against the foil, and every circle of holes against the backplate's edge,
  itself and each other circle. The formulas for whether parts fit are only tested.

Proved of corners:
- A list of corners holds every choice of low or high for the varied quantities, each exactly once.
- In a corner, each varied quantity is moved by your `minus` or `plus`. That includes every circle of
  holes and every depth of the profile. Everything else is as drawn.
- A corner's pull-in voltage is solved from its own capsule. It passes just when that keeps the margin
  over its own bias, and the foil doesn't collapse.

Proved of gaps:
- At a recommended gap every corner passes, and the corners shown with it are your design's at that
  gap.
- Every gap that's recommended, or in a candidate's row, is a whole multiple of your step.
- Before rounding, `gap` finds a gap that passes where 0.01 µm less doesn't.
- It rounds that up to the first multiple that passes, so a step of 0.01 changes nothing. It says that
  no multiple will do only if none passes from there up to the widest gap that it tries. That this
  widest gap is the foil's radius is only tested.

Proved of `search`:
- It lists every pair that you asked for exactly once.
- A candidate's sensitivities and resonance are the extremes of its own corners at its gap.
- A candidate's gap is the one that `gap` recommends, unless the spread is too wide there. A widened
  gap is at most 100 µm, and meets both the margin and the spread limit where one step less doesn't.
- If both are met over a stretch of multiples between the first gap and the cap, the candidate's gap
  meets them too, and is no wider than the stretch's first. That's for any stretch that ends at the
  cap, or whose neighbors on either side are more than 10% apart.
- It recommends a capsule just when a candidate passes. That capsule meets your limits, no passing
  candidate has a higher lowest sensitivity, and no earlier one ties with it. Each is judged only at
  the gap in its row, so it might do better in [a narrower stretch](#searching) that was missed.

Proved of cautions, in the reports of `solve`, `corners` and `gap`, and for the best of a `search`:
- If a capsule holds as solved but wouldn't by its own edge estimate, the report has the margin's
  caution, whichever corner it is. The estimate's accuracy is only tested, and so is that a rim
  doesn't hide a caution.
- If any capsule is found to have large holes, the report has their caution. Finding them is only tested.
- No caution changes whether a design passes.

Proved of failures:
- No report is written after a design is refused or the solver fails, and a solver failure exits with 3.
  A refused candidate isn't a refused design, but a solver failure in any candidate ends the search.
- If writing a report or the help fails, other than by a closed pipe, the exit code is 3.

Checked on every call: an operating point's shape has to pass the stability test and be clear of the
metal. It's proved that none can skip those checks. That they're right is only tested. A candidate
gets figures only after a check that all of its corners keep the margin at its gap.

Only tested:
- The physics, and the division into rings with its accuracy. Pull-in, shape, capacitance and
  sensitivity are compared with closed forms, with the known turning point of a plain disc, and with
  a separate slow solver on generated capsules. They haven't been compared with a measured microphone.
- That the solver's shape, capacitance and sensitivity are those at the bias that it's given.
- That a corner's capacitance and sensitivity are the ones solved for it, and the formulas for resonance
  and spread. The verdicts of `search` and its choice of the best rest on these.
- That a wider gap raises the pull-in voltage. `gap` relies on this to say that no smaller multiple
  passes, and that no gap does if the foil's radius won't.
- The order of candidates, which ones are refused and in what words, and that a gap is never widened
  past the foil's radius.
- Reading the design and options, applying `--bias` and `--gap`, and refusing them for any reason but
  parts that don't fit.
- The caution for an edge estimate of 2% or more, the order of cautions, and that none appears
  unearned or twice.
- The curve's rows, the candidates' rows with their cautions, the rest of a report's text, that this
  text is what's printed, and the other exit codes.
