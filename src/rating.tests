import ./samples { exact_half_inch, half_inch }
import ./tolerances { Tolerance }

fn rated(drawn: Design) -> Rating { at_gap(drawn, 2100, 44.5, 10) else panic("21 µm is ample") }

test "the example is rated by its least and most sensitive corners" {
  found = at_gap(half_inch(), 1376, 44.5, 200) else panic("this is the recommended gap")
  expect found.lowest_sensitivity.is_near(11.880e-3, 1e-6)
  expect found.highest_sensitivity.is_near(15.521e-3, 1e-6)
  expect found.spread_db().is_near(2.322, 1e-3)
}

test "a gap at which just one corner misses the margin gets no rating" {
  expect at_gap(half_inch(), 1375, 44.5, 200) is none
}

test "one corner has no spread" { expect rated(exact_half_inch()).spread_db() == 0.0 }

test "the resonance is that of the slackest and widest foil" {
  var drawn = half_inch()
  drawn.foil.tension_n_per_m = 4165.0
  drawn.tolerances.foil_radius_mm = Tolerance { minus: 0.1, plus: 0.55 }

  // At 4005 N/m a wave runs at 300 m/s, and a drum of radius 5 mm rings at 0.38274 × 60 kHz.
  expect rated(drawn).resonance_khz.is_near(22.9644, 1e-4)
}

test "a figure equal to its limit meets it, and a low resonance is named before a wide spread" {
  found = rated(half_inch())
  var limits = Search {}
  expect found.verdict(limits) == :passes

  limits = Search { min_resonance_khz: found.resonance_khz, max_spread_db: found.spread_db() }
  expect found.verdict(limits) == :passes

  limits.max_spread_db = found.spread_db() - 1e-14
  expect found.verdict(limits) == :spread_too_wide

  limits.min_resonance_khz = found.resonance_khz + 1e-14
  expect found.verdict(limits) == :resonance_too_low
}
