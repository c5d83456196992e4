import ./backplate { Backplate }
import ./candidates { try_all }
import ./corners
import ./design { Search }
import ./samples { Sketch, searching }
import ./tolerances { Tolerance, Tolerances }

fn spread_at(drawn: Design, gap: Hundredths) -> F64 {
  levels = corners.solve_all(gaps.with_gap(drawn, gap), 10)
    .filter_map(corner => corner.response)
    .map(response => response.sensitivity)
    .sorted()
  20.0 * (levels[levels.size - 1] / levels[0]).log10()
}

fn first_gap(drawn: Design) -> Hundredths {
  gap_search.smallest(drawn, 10) else panic("the bias is modest")
}

// The gap and the verdict of a design's one candidate, under a spread limit.
fn limited_to(
  spread_db: F64,
  take drawn: Design,
  step: Step = 0.01,
) -> (Int, rating.LimitsVerdict) {
  drawn.search.max_spread_db = spread_db
  :rated(figures) = try_all(drawn, step, 10)[0].outcome else panic("the design has a gap")
  (figures.gap, figures.verdict(drawn.search))
}

test "a gap is widened just as far as stepping by 0.01 µm would take it" (
  sketch: Sketch,
  steps: u8,
) {
  built = sketch.capsule()
  var drawn = Design { ..searching(Search {}), backplate: built.backplate }
  (drawn.foil.radius_mm, drawn.foil.tension_n_per_m) = (built.foil_radius_mm, built.tension_n_per_m)
  var gap = first_gap(drawn)
  limit = spread_at(drawn, gap + steps % 16)
  while spread_at(drawn, gap) > limit { gap += 1 }
  expect limited_to(limit, drawn) == (gap, :passes)
}

test "a gap is widened up to 100 µm or the foil's radius, and otherwise not at all" {
  (radius_mm, cap) = each((4.45, 10_000), (0.07, 7000))
  var drawn = Design { ..searching(Search {}), backplate: Backplate { radius_mm } }
  drawn.foil.radius_mm = radius_mm
  expect limited_to(spread_at(drawn, cap), drawn) == (cap, :passes)
  expect limited_to(spread_at(drawn, cap + 1), drawn) == (first_gap(drawn), :spread_too_wide)
}

test "a gap is widened just as far as trying each multiple would take it" (
  step: Step,
  target: u16,
) {
  drawn = searching(Search {})
  least = first_gap(drawn)
  limit = spread_at(drawn, least + target % 10_000)
  first = least.round_up(step.units)
  var gap = first
  while spread_at(drawn, gap) > limit { gap += step.units }
  if gap == first or gap <= 10_000 {
    expect limited_to(limit, drawn, step) == (gap, :passes)
  } else {
    expect limited_to(limit, drawn, step) == (first, :spread_too_wide)
  }
}

test "the cap is the last multiple within 100 µm or the foil's radius" {
  (radius_mm, cap) = each((4.45, 9000), (0.07, 6000))
  var drawn = Design { ..searching(Search {}), backplate: Backplate { radius_mm } }
  drawn.foil.radius_mm = radius_mm
  expect limited_to(spread_at(drawn, cap), drawn, step: 30) == (cap, :passes)
  expect limited_to(spread_at(drawn, cap + 1), drawn, step: 30) == (3000, :spread_too_wide)
}

test "a first gap above 100 µm is kept, even if its tolerance would close 100 µm" {
  var drawn = searching(Search {})
  drawn.tolerances.gap_um = Tolerance { minus: 150.0, plus: 0.0 }
  expect limited_to(1.0, drawn) == (first_gap(drawn), :spread_too_wide)
}

test "a candidate isn't refused because its tolerance would take 100 µm out of range" {
  var drawn = searching(Search {})
  drawn.tolerances.gap_um = Tolerance { minus: 0.0, plus: 999_950.0 }
  expect limited_to(1.0, drawn) == (first_gap(drawn), :spread_too_wide)
}

test "a gap is widened even if the resonance is too low" {
  drawn = searching(Search { min_resonance_khz: 30.0 })
  expect limited_to(spread_at(drawn, 2000), drawn) == (2000, :resonance_too_low)
}

// Near pull-in the larger backplate is the more sensitive, and at a wide gap the smaller one is.
test "a gap in a dip is taken, though the spread falls again and the cap would do" {
  tolerances = Tolerances { backplate_radius_mm: Tolerance { minus: 0.1, plus: 0.1 } }
  drawn = Design { ..searching(Search {}), margin_percent: 0.0, tolerances }
  first = first_gap(drawn)
  var gap = first
  while spread_at(drawn, gap) > 0.3 { gap += 1 }
  expect first < gap < 1000 and spread_at(drawn, 1500) > 0.3 and spread_at(drawn, 10_000) < 0.3
  expect limited_to(0.3, drawn) == (gap, :passes)
}

// A tolerance on the backplate's radius can make the spread dip, and rise again before the cap.
data Dip { plate: u8, stray: u8, margin: u8, has_loose_gap: Bool }

fn Dip.design(self) -> Design {
  var drawn = searching(Search {})
  drawn.backplate.radius_mm = 2.7 + F64(@plate) / 200.0
  drawn.stray_capacitance_pf = F64(@stray) / 20.0
  drawn.margin_percent = F64(@margin % 60)
  drawn.tolerances = Tolerances { backplate_radius_mm: Tolerance { minus: 0.1, plus: 0.1 } }
  if @has_loose_gap {
    drawn.tolerances.gap_um = Tolerance { minus: 0.1, plus: 0.1 }
  }

  drawn
}

type CoarseStep = Step where 0.4 <= it <= 3  // Every multiple is solved, so finer ones are slow.

test "no long stretch of good gaps is passed over, wherever the spread dips" (
  dip: Dip,
  step: CoarseStep,
  rank: u8,
) {
  (drawn, units) = (dip.design(), step.units)
  first = first_gap(drawn).round_up(units)
  spreads = List.filled_by((10_000 - first) / units + 1, i => spread_at(drawn, first + i * units))
  limit = spreads.sorted()[Int(rank) % spreads.size]
  (gap, verdict) = limited_to(limit, drawn, step)
  chosen = (gap - first) / units
  expect (verdict == :passes) == (spreads[chosen] <= limit)
  expect chosen == 0 or spreads[chosen] <= limit < spreads[chosen - 1]

  var too_wide = first - units
  for i, spread in spreads {
    tried = first + i * units
    if spread > limit {
      too_wide = tried
    } else if i == spreads.size - 1 or 10 * (tried + units) > 11 * too_wide {
      expect verdict == :passes and gap <= too_wide + units
    }
  }
}
