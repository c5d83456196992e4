// Solves a design at its corners, which are the combinations of its tolerances' extremes.
import ./amounts { NonNegative, Positive }
import ./backplate { ProfilePoint }
import ./capsule { RingCount }
import ./design { BadDesign, Design }
import ./extremes { Extreme, combinations }
import ./margin { Trial, MarginVerdict }
import ./operating
import ./tolerances { Quantity }

pub data Corner {
  extremes: List<Extreme>,  // One for each varied quantity.
  trial: Trial,
  pull_in: F64,
  edge_estimate: F64,
  response: Response?,  // This is none if the foil collapses.
}

pub data Response { capacitance: F64, sensitivity: F64 }

pub fn Corner.verdict(self) -> MarginVerdict { @trial.verdict(@pull_in) }

pub fn Corner.passes(self) -> Bool {
  claim result == (@keeps_margin() and operating.holds(@pull_in, @trial.bias_v))

  @verdict() == :passes
}

pub spec fn Corner.has_thin_margin(self) -> Bool {
  @trial.has_thin_margin(@pull_in, @edge_estimate)
}

pub spec fn Corner.has_large_holes(self) -> Bool { @trial.capsule.backplate.has_large_holes() }

pub spec fn Corner.keeps_margin(self) -> Bool {
  @pull_in > @trial.bias_v and @pull_in >= @trial.bias_v * (1.0 + @trial.margin_percent / 100.0)
}

pub spec fn Corner.is_of(self, drawn: Design) -> Bool {
  build(drawn, @extremes) returns trial and identical(@trial, trial)
}

pub fn solve_all(drawn: Design, ring_count: RingCount) -> List<Corner> {
  claim if succeeds {
    result.map(corner => corner.extremes) == combinations(drawn.tolerances.varied().size)
  }

  claim if succeeds {
    every corner in result { identical(corner, solve(drawn, corner.extremes, ring_count)) }
  }

  check_all(drawn)
  combinations(drawn.tolerances.varied().size).map(choice => solve(drawn, choice, ring_count))
}

pub fn solve(drawn: Design, choice: [Extreme], ring_count: RingCount) -> Corner {
  claim if succeeds { result.extremes == choice }
  claim if succeeds { identical(result.trial, redrawn(drawn, choice).nominal()) }
  claim if succeeds and result.response is not none { result.trial.bias_v < result.pull_in }
  claim if succeeds {
    (result.response is not none) == operating.holds(result.pull_in, result.trial.bias_v)
  }

  claim if succeeds {
    identical(
      result.pull_in,
      operating.solve(result.trial.capsule, result.trial.bias_v, ring_count).pull_in,
    )
  }

  claim if succeeds {
    identical(
      result.edge_estimate,
      operating.solve(result.trial.capsule, result.trial.bias_v, ring_count).edge_estimate,
    )
  }

  trial = build(drawn, choice)
  solved = operating.solve(trial.capsule, trial.bias_v, ring_count)
  response = solved.point.map(point => Response {
    capacitance: point.capacitance,
    sensitivity: point.sensitivity,
  })

  Corner {
    extremes: choice,
    trial,
    pull_in: solved.pull_in,
    edge_estimate: solved.edge_estimate,
    response,
  }
}

// Refuses a design unless all of its corners can be built, and each tolerance has something to
// vary. One that hasn't would list each capsule twice.
pub fn check_all(drawn: Design) {
  claim if succeeds {
    every choice in combinations(drawn.tolerances.varied().size) { build(drawn, choice) succeeds }
  }

  _ = drawn.nominal()  // What's wrong with the drawing itself isn't blamed on a corner.
  varied = drawn.tolerances.varied()
  trials = combinations(varied.size).map(choice => build(drawn, choice))
  if varied.has(:profile_depth_percent)
      and not trials.any(trial => trial.capsule.backplate.has_depth()) {
    fail BadDesign {
      reason: "profile_depth_percent has a tolerance, but the profile has no depth on the metal",
    }
  }

  if varied.has(:hole_diameter_mm) and drawn.backplate.holes.is_empty() {
    fail BadDesign { reason: "hole_diameter_mm has a tolerance, but there are no holes" }
  }
}

fn build(drawn: Design, choice: [Extreme]) -> Trial {
  redrawn(drawn, choice).nominal() catch bad {
    fail BadDesign { reason: "at the tolerances {describe(drawn, choice)}: {bad.reason}" }
  }
}

// The design with a corner's dimensions in place of the nominal ones.
fn redrawn(drawn: Design, choice: [Extreme]) -> Design {
  // Each varied quantity is at its chosen extreme, and everything else is as drawn.
  claim if succeeds {
    every i, quantity in drawn.tolerances.varied() {
      is_moved(result, drawn, quantity, drawn.tolerances.offset(quantity, choice[i]))
    }
  }

  claim if succeeds {
    every quantity: Quantity {
      drawn.tolerances.varied().has(quantity) or is_kept(result, drawn, quantity)
    }
  }

  claim if succeeds { keeps_untoleranced(result, drawn) }

  varied = drawn.tolerances.varied()
  var built = copy drawn
  for i, quantity in varied {
    invariant every j in 0..i {
      is_moved(built, drawn, varied[j], drawn.tolerances.offset(varied[j], choice[j]))
    }

    invariant every other: Quantity { varied[..i].has(other) or is_kept(built, drawn, other) }

    shift(edit built, quantity, drawn.tolerances.offset(quantity, choice[i])) catch _ {
      fail BadDesign { reason: "the tolerance on {quantity.name} takes it out of range" }
    }
  }

  built
}

// Every number in a design that a quantity's tolerance applies to.
spec fn values(of: Design, quantity: Quantity) -> [F64] {
  match quantity {
    :foil_radius_mm => [of.foil.radius_mm]
    :tension_n_per_m => [of.foil.tension_n_per_m]
    :gap_um => [of.gap_um]
    :backplate_radius_mm => [of.backplate.radius_mm]
    :profile_depth_percent => of.backplate.profile.map(point => point.depth_um)
    :hole_diameter_mm => of.backplate.holes.map(holes => holes.diameter_mm)
    :bias_v => [of.bias_v]
  }
}

spec fn is_kept(built: Design, drawn: Design, quantity: Quantity) -> Bool {
  identical(values(built, quantity), values(drawn, quantity))
}

spec fn is_moved(built: Design, drawn: Design, quantity: Quantity, offset: F64) -> Bool {
  moved = values(drawn, quantity).map(value => {
    if quantity == :profile_depth_percent { value * (1.0 + offset / 100.0) } else { value + offset }
  })

  identical(values(built, quantity), moved)
}

spec fn keeps_untoleranced(built: Design, drawn: Design) -> Bool {
  identical(built.margin_percent, drawn.margin_percent)
    and identical(built.stray_capacitance_pf, drawn.stray_capacitance_pf)
    and identical(built.back_volume_mm3, drawn.back_volume_mm3)
    and identical(profile_radii(built), profile_radii(drawn))
    and identical(hole_positions(built), hole_positions(drawn))
}

spec fn profile_radii(of: Design) -> [F64] { of.backplate.profile.map(point => point.radius_mm) }

spec fn hole_positions(of: Design) -> [(F64, Int, F64)] {
  of.backplate.holes.map(holes => (holes.circle_radius_mm, holes.count, holes.first_hole_deg))
}

fn describe(drawn: Design, choice: [Extreme]) -> Text {
  varied = drawn.tolerances.varied()
  parts = List.filled_by(varied.size, i => {
    "{varied[i].heading} {drawn.tolerances.offset_text(varied[i], choice[i])}"
  })

  parts.join(", ")
}

data OutOfRange {}

fn shift(edit built: Design, quantity: Quantity, offset: F64) {
  claim if succeeds { is_moved(built, old built, quantity, offset) }
  claim if succeeds {
    every other: Quantity { other == quantity or is_kept(built, old built, other) }
  }

  claim if succeeds { keeps_untoleranced(built, old built) }

  match quantity {
    :foil_radius_mm => add(edit built.foil.radius_mm, offset)
    :tension_n_per_m => add(edit built.foil.tension_n_per_m, offset)
    :gap_um => add(edit built.gap_um, offset)
    :backplate_radius_mm => add(edit built.backplate.radius_mm, offset)
    // allow(slow-guard): checking the profile's order is nothing beside solving the corner.
    :profile_depth_percent =>
      built.backplate.profile = built.backplate.profile.map(point => deepened(point, offset))
    :hole_diameter_mm => for edit holes in built.backplate.holes {
      add(edit holes.diameter_mm, offset)
    }
    :bias_v => add(edit built.bias_v, offset)
  }
}

fn add(edit value: Positive, offset: F64) {
  value = Positive.of(value + offset) else fail OutOfRange {}
}

fn deepened(point: ProfilePoint, percent: F64) -> ProfilePoint {
  depth_um = NonNegative.of(point.depth_um * (1.0 + percent / 100.0)) else fail OutOfRange {}
  ProfilePoint { ..point, depth_um }
}
