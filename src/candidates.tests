import ./backplate { Backplate }
import ./cautions { Caution, Cautions }
import ./corners
import ./samples { Sketch, half_inch }
import ./tolerances { Tolerance, Tolerances }

fn searching(search: Search) -> Design {
  var drawn = Design { ..half_inch(), search }
  drawn.foil.mass_g_per_m2 = 44.5
  drawn
}

fn pairs_tried(search: Search) -> List<(F64, F64)> {
  try_all(searching(search), 0.01, 10)
    .map(candidate => (candidate.pair.tension_n_per_m, candidate.pair.backplate_radius_mm))
}

test "pairs come in the order written, with the tension changing fastest" {
  expect pairs_tried(Search {
    tension_n_per_m: [900.0, 700.0, 800.0],
    backplate_radius_mm: [4.0, 3.0],
  }) == [(900.0, 4.0), (700.0, 4.0), (800.0, 4.0), (900.0, 3.0), (700.0, 3.0), (800.0, 3.0)]
}

test "a missing list means the design's own value" {
  expect pairs_tried(Search {}) == [(3160.0, 3.6)]
  expect pairs_tried(Search { tension_n_per_m: [900.0] }) == [(900.0, 3.6)]
  expect pairs_tried(Search { backplate_radius_mm: [3.0] }) == [(3160.0, 3.0)]
}

test "the design's gap, and a value that a list replaces, play no part even if they can't be built" {
  sound = searching(Search { tension_n_per_m: [2800.0], backplate_radius_mm: [3.0] })
  var unsound = Design { ..sound, gap_um: 0.5 }
  (unsound.foil.tension_n_per_m, unsound.backplate.radius_mm) = (100.0, 5.0)
  expect try_all(sound, 0.01, 10)[0].outcome is :rated(_)
  expect try_all(unsound, 0.01, 10) == try_all(sound, 0.01, 10)
}

test "the search goes on past a candidate that's refused, and one with no gap" {
  drawn = searching(Search { tension_n_per_m: [160.0, 160.00001, 3160.0] })
  [refused, slack, sound] = try_all(drawn, 0.01, 10) else panic("there are three pairs")
  expect refused.outcome == :refused(
    "at the tolerances tension -160, gap -1, bias -2: the tolerance on tension_n_per_m takes it out of range"
  )
  expect slack.outcome == :no_gap and sound.outcome is :rated(_)
}

fn spread_at(drawn: Design, gap: Hundredths) -> F64 {
  levels = corners.solve_all(with_gap(drawn, gap), 10)
    .filter_map(corner => corner.response)
    .map(response => response.sensitivity)
    .sorted()
  20.0 * (levels[levels.size - 1] / levels[0]).log10()
}

fn first_gap(drawn: Design) -> Hundredths {
  gap_search.smallest(drawn, 10) else panic("the bias is modest")
}

// The gap and the verdict of a design's one candidate, under a spread limit.
fn limited_to(
  spread_db: F64,
  take drawn: Design,
  step: Step = 0.01,
) -> (Int, rating.LimitsVerdict) {
  drawn.search.max_spread_db = spread_db
  :rated(figures) = try_all(drawn, step, 10)[0].outcome else panic("the design has a gap")
  (figures.gap, figures.verdict(drawn.search))
}

test "a gap is widened just as far as stepping by 0.01 µm would take it" (
  sketch: Sketch,
  steps: u8,
) {
  built = sketch.capsule()
  var drawn = Design { ..searching(Search {}), backplate: built.backplate }
  (drawn.foil.radius_mm, drawn.foil.tension_n_per_m) = (built.foil_radius_mm, built.tension_n_per_m)
  var gap = first_gap(drawn)
  limit = spread_at(drawn, gap + steps % 16)
  while spread_at(drawn, gap) > limit { gap += 1 }
  expect limited_to(limit, drawn) == (gap, :passes)
}

test "a gap is widened up to 100 µm or the foil's radius, and otherwise not at all" {
  (radius_mm, cap) = each((4.45, 10_000), (0.07, 7000))
  var drawn = Design { ..searching(Search {}), backplate: Backplate { radius_mm } }
  drawn.foil.radius_mm = radius_mm
  expect limited_to(spread_at(drawn, cap), drawn) == (cap, :passes)
  expect limited_to(spread_at(drawn, cap + 1), drawn) == (first_gap(drawn), :spread_too_wide)
}

test "a gap is widened just as far as trying each multiple would take it" (
  step: Step,
  target: u16,
) {
  drawn = searching(Search {})
  least = first_gap(drawn)
  limit = spread_at(drawn, least + target % 10_000)
  first = least.round_up(step.units)
  var gap = first
  while spread_at(drawn, gap) > limit { gap += step.units }
  if gap == first or gap <= 10_000 {
    expect limited_to(limit, drawn, step) == (gap, :passes)
  } else {
    expect limited_to(limit, drawn, step) == (first, :spread_too_wide)
  }
}

test "the cap is the last multiple within 100 µm or the foil's radius" {
  (radius_mm, cap) = each((4.45, 9000), (0.07, 6000))
  var drawn = Design { ..searching(Search {}), backplate: Backplate { radius_mm } }
  drawn.foil.radius_mm = radius_mm
  expect limited_to(spread_at(drawn, cap), drawn, step: 30) == (cap, :passes)
  expect limited_to(spread_at(drawn, cap + 1), drawn, step: 30) == (3000, :spread_too_wide)
}

test "a candidate has no gap if no multiple will do" {
  var drawn = Design { ..searching(Search {}), backplate: Backplate { radius_mm: 0.08 } }
  drawn.foil.radius_mm = 0.09
  expect try_all(drawn, 90, 10)[0].outcome is :rated(_)
  expect try_all(drawn, 100, 10)[0].outcome == :no_gap
}

test "a first gap above 100 µm is kept, even if its tolerance would close 100 µm" {
  var drawn = searching(Search {})
  drawn.tolerances.gap_um = Tolerance { minus: 150.0, plus: 0.0 }
  expect limited_to(1.0, drawn) == (first_gap(drawn), :spread_too_wide)
}

test "a candidate isn't refused because its tolerance would take 100 µm out of range" {
  var drawn = searching(Search {})
  drawn.tolerances.gap_um = Tolerance { minus: 0.0, plus: 999_950.0 }
  expect limited_to(1.0, drawn) == (first_gap(drawn), :spread_too_wide)
}

test "a gap is widened even if the resonance is too low" {
  drawn = searching(Search { min_resonance_khz: 30.0 })
  expect limited_to(spread_at(drawn, 2000), drawn) == (2000, :resonance_too_low)
}

// Near pull-in the larger backplate is the more sensitive, and at a wide gap the smaller one is.
test "a gap in a dip is taken, though the spread falls again and the cap would do" {
  tolerances = Tolerances { backplate_radius_mm: Tolerance { minus: 0.1, plus: 0.1 } }
  drawn = Design { ..searching(Search {}), margin_percent: 0.0, tolerances }
  first = first_gap(drawn)
  var gap = first
  while spread_at(drawn, gap) > 0.3 { gap += 1 }
  expect first < gap < 1000 and spread_at(drawn, 1500) > 0.3 and spread_at(drawn, 10_000) < 0.3
  expect limited_to(0.3, drawn) == (gap, :passes)
}

// A tolerance on the backplate's radius can make the spread dip, and rise again before the cap.
data Dip { plate: u8, stray: u8, margin: u8, has_loose_gap: Bool }

fn Dip.design(self) -> Design {
  var drawn = searching(Search {})
  drawn.backplate.radius_mm = 2.7 + F64(@plate) / 200.0
  drawn.stray_capacitance_pf = F64(@stray) / 20.0
  drawn.margin_percent = F64(@margin % 60)
  drawn.tolerances = Tolerances { backplate_radius_mm: Tolerance { minus: 0.1, plus: 0.1 } }
  if @has_loose_gap {
    drawn.tolerances.gap_um = Tolerance { minus: 0.1, plus: 0.1 }
  }

  drawn
}

type CoarseStep = Step where 0.4 <= it <= 3  // Every multiple is solved, so finer ones are slow.

test "no long stretch of good gaps is passed over, wherever the spread dips" (
  dip: Dip,
  step: CoarseStep,
  rank: u8,
) {
  (drawn, units) = (dip.design(), step.units)
  first = first_gap(drawn).round_up(units)
  spreads = List.filled_by((10_000 - first) / units + 1, i => spread_at(drawn, first + i * units))
  limit = spreads.sorted()[Int(rank) % spreads.size]
  (gap, verdict) = limited_to(limit, drawn, step)
  chosen = (gap - first) / units
  expect (verdict == :passes) == (spreads[chosen] <= limit)
  expect chosen == 0 or spreads[chosen] <= limit < spreads[chosen - 1]

  var too_wide = first - units
  for i, spread in spreads {
    tried = first + i * units
    if spread > limit {
      too_wide = tried
    } else if i == spreads.size - 1 or 10 * (tried + units) > 11 * too_wide {
      expect verdict == :passes and gap <= too_wide + units
    }
  }
}

type Level = Int where 1 <= it <= 3

// A candidate's figures, from so few values that ties are common.
data Entry { lowest: Level, is_slow: Bool, is_wide: Bool, has_cautions: Bool }

fn Entry.rating(self) -> Rating {
  Rating {
    gap: 1000,
    lowest_sensitivity: F64(@lowest),
    highest_sensitivity: if @is_wide { 100.0 } else { F64(8 - @lowest) },
    resonance_khz: if @is_slow { 19.0 } else { 21.0 },
    cautions: if @has_cautions {
      Cautions { earned: Caution.all, edge_estimate: 0.5 }
    } else {
      Cautions { earned: [], edge_estimate: 0.0 }
    },
  }
}

test "the best is the first of those that pass, when sorted by sensitivity" (
  entries: List<Entry?>,
) {
  pair = Pair { tension_n_per_m: 3160.0, backplate_radius_mm: 3.6 }
  var tried = List<Candidate>(), ranked = List<Best>()
  for index, given in entries {
    entry = given else {
      tried.push(Candidate { pair, outcome: :no_gap })
      continue
    }

    tried.push(Candidate { pair, outcome: :rated(entry.rating()) })
    if not entry.is_slow and not entry.is_wide {
      ranked.push(Best { index, figures: entry.rating() })
    }
  }

  ranked.sort_by(passing => (-passing.figures.lowest_sensitivity, passing.index))
  expect best(tried, Search { min_resonance_khz: 20.0, max_spread_db: 20.0 }) == ranked.first()
}
