# Reviews

## 2027-01-08, a second look (7464508)

**One bug was found.** The four gaps in the review below are still for the owner to decide.

### Bug: a raised rim silences both edge cautions, so a gap that collapses is recommended with none

This prints a half-inch capsule with 13 round grooves, whose outer 50 µm is a rim that stands 18 µm
above the face. Save its output as rim.json.

    import json
    groove = [(150, 18), (150.1, 218), (300, 218), (300.1, 18)]
    grooves = [(i * 300 + r, d) for i in range(13) for r, d in groove]
    rim = [(4400, 18), (4400.1, 0)]
    profile = [{"radius_mm": r / 1000, "depth_um": d} for r, d in grooves + rim]
    print(json.dumps({"foil": {"radius_mm": 4.45, "tension_n_per_m": 310}, "gap_um": 2, "bias_v": 200,
                      "margin_percent": 2, "backplate": {"radius_mm": 4.45, "profile": profile}}))

| Run | Its pull-in | With the full field | Its verdict and cautions |
|-|-|-|-|
| `solve`, with `rim = []` | 209.38 V | 199.1 V | passes, "roughly 5% too high" and "the foil may collapse" |
| `solve rim.json` | 205.17 V | 195.5 V | passes, with **no caution** |
| `gap rim.json` | 204.08 V | 194.5 V | recommends 1.95 µm, with **no caution** |

**The right answer** has both cautions in all three rows. Each foil collapses below its 200 V bias, and
each pull-in is about 5% too high for leaving out the field at the edges. README.md says that the
estimate counts the steps, and has the designer size the margin by it. The rim leaves every groove as
it was and only brings metal closer, so it can't make the foil safer, and the program's own pull-in
falls. Yet the estimate drops from 5% to under 2%, and the worse capsule is the one that looks safe.
It's the estimate that's wrong: I saw no report that broke rules 7 and 8 as judged by it.

It doesn't need grooves or 200 V. With circles of 6, 12, … 78 holes of 0.2 mm at radii of 0.3, 0.6, …
3.9 mm in their place, the rim removes a caution of 4%. With 17.856 N/m and 48 V, `gap` again recommends
1.95 µm with no caution. To be hurt, a designer needs a rim much closer to the foil than the face is,
and a margin of a few percent.

The full-field figures are from a separate finite-element solution of Laplace's equation under the
bowed foil, with upright walls. It gives the plain disc's 459.52 V as 459.50, and a finer grid moved
the figures above by about 0.1 V. It can't do holes, so that case rests on the program's two reports.

### What else was tried, with no fault found

- 6,000 dished, grooved, rimmed and rough backplates, with gaps down to 0.01 µm, walls down to 1e-12 mm
  wide and 10 to 1,000 rings, through `gap`, `solve`, `shape` and `curve`. There was no panic or solver
  failure, each curve turned once and at pull-in, and no smaller gap that was tried passed.
- 5,000 patterns of holes, checked hole against hole. Just those that don't fit were refused, and the
  rest had the right capacitance with no bias.
- 300 mixes of all seven tolerances. Each corner's row matched `solve` on that capsule written out by
  hand, and the list's cautions were just those of its capsules.
- Fifty odd options and JSON values, such as decimal commas, 900-digit numbers, `null` and a name
  repeated through an escape. Also Danish file names, a folder, and closed input and output.
- A search with refused candidates among good ones, and the 24 given cases.
- Large inputs. The capsule above takes 13 s and 362 MB to `solve` with 100,000 rings. `gap` takes 0.1 s
  for a circle of a million holes, and 2 s for a noisy profile of 2,000 points.

## 2027-01-08, after `--step` (75a9615)

**No bug was found.** Four known gaps could hurt a user, and are for the owner to decide.

### For the owner, worst first

1. **Crowded holes can get a recommended gap at which the foil collapses, with no caution.**

       { "foil": { "radius_mm": 4.45, "tension_n_per_m": 3160 },
         "gap_um": 21, "bias_v": 200, "margin_percent": 5,
         "backplate": { "radius_mm": 3.6, "holes": [
           { "circle_radius_mm": 0.75, "count": 1, "diameter_mm": 1.8 },
           { "circle_radius_mm": 2.55, "count": 1, "diameter_mm": 1.8, "first_hole_deg": 21.5 },
           { "circle_radius_mm": 2.55, "count": 1, "diameter_mm": 1.8, "first_hole_deg": -21.5 },
           { "circle_radius_mm": 2.05, "count": 1, "diameter_mm": 1.8, "first_hole_deg": 68 },
           { "circle_radius_mm": 2.05, "count": 1, "diameter_mm": 1.8, "first_hole_deg": -68 } ] } }

   `gap` recommends 9.67 µm, with pull-in at 210.18 V. A separate solver in two dimensions gives
   195.9 V, which is below the bias. Without the holes, the two agree to 0.01 V. So pull-in is 7% too
   high, where README.md's example of an uncautioned pattern was 2%. The pattern is contrived, and the
   program follows the rule for large holes. Should lopsided patterns earn a caution too?

2. **`search` can pass over a more sensitive capsule that meets every limit, with no warning.** Give
   the example a mass of 44.5 g/m², a backplate radius of 3 mm, 5 pF of stray capacitance, and these:

       "tolerances": { "tension_n_per_m": { "minus": 160, "plus": 160 },
                       "gap_um": { "minus": 0.1, "plus": 0.1 },
                       "backplate_radius_mm": { "minus": 0.1, "plus": 0.1 } },
       "search": { "tension_n_per_m": [3160, 6000], "max_spread_db": 1.15 }

   It calls number 1 `spread too wide`, and recommends number 2, with 9.7118 mV/Pa. But
   `corners --gap 13.5` shows number 1 within the limit with 11.671 mV/Pa, which is 20% more. Even
   `search --step 5` picks number 1, with 10.111. Its spread is 1.21 dB at 12.21 µm, 1.09 at 17.09 µm
   and 1.46 at the cap. The search's ticket asks for this, on the ground that spread nearly always
   falls. But it dipped and rose again in 120 of 600 variants of the example, by up to 0.43 dB, and not
   only near pull-in or with one tolerance. Should `search` try the gaps in between if the cap fails?

3. **A bias that could spark passes with no caution.** `solve --bias 400` on the example says `passes`,
   though README.md says that air can break down from about 330 V. NOTES.md makes this deliberate.

4. **`--step` rounds up, where the ticket says to the nearest.** This is NOTES.md's open question, and
   I'd keep it. On the example, the nearest multiple of 10 is 10 µm, where no corner passes and three
   collapse. The cost is sensitivity, since the program recommends 20 µm.

### What was tried

- 1,500 random designs, of which 1,233 could be built, with random steps, through all six commands.
  Every gap was the right multiple. Each recommendation and candidate's row had the figures and
  cautions of `corners` at that gap, no smaller gap that was tried passed, and the best was the best row.
- 600 designs against a separate finite-element solver. Pull-in agreed within 0.03% (one was 0.4% low),
  and capacitance and sensitivity within 0.1%.
- 800 posts and ridges, at 200 and 4,000 rings. Pull-in at 200 was never higher, and at most 3.5% lower.
  No curve went back to `stable` after its turn.
- 2,000 designs with gaps, tensions and biases across their whole ranges, and with biases just either
  side of pull-in. There was no panic, solver failure, NaN, or sensitivity beyond collapse.
- Three dozen spellings of `--step`, and steps at and just past the foil's radius.
- Designs that were empty, cut short, doubled, nested, in UTF-16, or had a name twice: all refused, as
  was the program's own output. A byte-order mark, a link and a pipe work. Lost output exits with 3.
- Large inputs. With 8 corners, `gap` takes 12 s for 20,000 profile points, 7 s for 3,613 holes listed
  one by one, and 69 s for 14,493. With 128 corners, the 3,613 holes take 113 s.
