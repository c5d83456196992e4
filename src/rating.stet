// What a search compares: a design's sensitivity, spread and resonance over all of its corners.
import math { tau }
import ./amounts { Positive }
import ./capsule { Capsule, RingCount }
import ./cautions { Cautions }
import ./corners { Corner }
import ./design { Design, Search }
import ./gaps { Hundredths, with_gap }

// The first zero of the Bessel function J0, which sets a drum's lowest mode.
const first_mode = 2.404826

pub data Rating {
  gap: Hundredths,
  lowest_sensitivity: F64,  // In V/Pa.
  highest_sensitivity: F64,
  resonance_khz: F64,  // The lowest of any corner.
  cautions: Cautions,
}

// These corners all keep the margin, and the figures are theirs.
pub spec fn Rating.is_of(self, solved: [Corner], mass_g_per_m2: Positive) -> Bool {
  opaque
  sensitivities = solved.map(corner => corner.response?.sensitivity else 0.0)
  resonances = solved.map(corner => resonance_khz(corner.trial.capsule, mass_g_per_m2))
  solved.all(corner => corner.passes())
    and is_least(@lowest_sensitivity, sensitivities)
    and is_greatest(@highest_sensitivity, sensitivities)
    and is_least(@resonance_khz, resonances)
    and is_greatest(@cautions.edge_estimate, solved.map(corner => corner.edge_estimate))
    and @cautions.earned.has(:margin) == solved.any(corner => corner.has_thin_margin())
    and @cautions.earned.has(:holes) == solved.any(corner => corner.has_large_holes())
}

// If any value isn't a number, the extreme isn't either, and so it meets no limit.
spec fn is_least(extreme: F64, values: [F64]) -> Bool {
  values.any(value => identical(value, extreme))
    and (extreme.is_nan() or values.all(value => value >= extreme))
}

spec fn is_greatest(extreme: F64, values: [F64]) -> Bool {
  values.any(value => identical(value, extreme))
    and (extreme.is_nan() or values.all(value => value <= extreme))
}

// Returns none if a corner misses the voltage margin at this gap.
pub fn at_gap(
  drawn: Design,
  gap: Hundredths,
  mass_g_per_m2: Positive,
  ring_count: RingCount,
) -> Rating? {
  claim if succeeds {
    (result is not none)
      == every corner in corners.solve_all(with_gap(drawn, gap), ring_count) { corner.passes() }
  }

  claim if succeeds and result is some(figures) {
    figures.gap == gap
      and figures.is_of(corners.solve_all(with_gap(drawn, gap), ring_count), mass_g_per_m2)
  }

  solved = corners.solve_all(with_gap(drawn, gap), ring_count)
  if not solved.all(corner => corner.passes()) { return none }

  sensitivities = solved.map(sensitivity)
  resonances = solved.map(corner => resonance_khz(corner.trial.capsule, mass_g_per_m2))
  Rating {
    gap,
    lowest_sensitivity: sensitivities.min() else panic("there's always a corner"),
    highest_sensitivity: sensitivities.max() else panic("there's always a corner"),
    resonance_khz: resonances.min() else panic("there's always a corner"),
    cautions: cautions.of_corners(solved),
  }
}

fn sensitivity(passing: Corner) -> F64 {
  passing.response?.sensitivity else panic("a corner that passes hasn't collapsed")
}

// This is the bare foil in vacuum, without bias or damping.
pub fn resonance_khz(capsule: Capsule, mass_g_per_m2: Positive) -> F64 {
  wave_speed = (capsule.tension_n_per_m / (mass_g_per_m2 * 1e-3)).sqrt()
  first_mode * wave_speed / (tau * (capsule.foil_radius_mm * 1e-3)) / 1e3
}

pub fn Rating.spread_db(self) -> F64 { 20.0 * (@highest_sensitivity / @lowest_sensitivity).log10() }

pub table LimitsVerdict | label: Str {
  resonance_too_low     | "resonance too low"
  spread_too_wide       | "spread too wide"
  passes                | "passes"
}

pub fn Rating.verdict(self, limits: Search) -> LimitsVerdict {
  claim (result == :resonance_too_low)
    == (limits.min_resonance_khz is some(least) and not (@resonance_khz >= least))
  claim if result != :resonance_too_low {
    (result == :spread_too_wide)
      == (limits.max_spread_db is some(most) and not (@spread_db() <= most))
  }

  if not @meets_resonance(limits) { return :resonance_too_low }
  if @meets_spread(limits) { :passes } else { :spread_too_wide }
}

fn Rating.meets_resonance(self, limits: Search) -> Bool {
  least = limits.min_resonance_khz else return true
  @resonance_khz >= least
}

pub fn Rating.meets_spread(self, limits: Search) -> Bool {
  claim result == if limits.max_spread_db is some(limit) { @spread_db() <= limit } else { true }

  most = limits.max_spread_db else return true
  @spread_db() <= most
}
