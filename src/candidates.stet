// Tries each pair of a tension and a backplate radius, and picks the most sensitive that passes.
import ./amounts { Positive }
import ./capsule { RingCount }
import ./design { BadDesign, Design, Search }
import ./gap_search
import ./rating { Rating }

pub data Candidate { pair: Pair, outcome: Outcome }

pub data Pair { tension_n_per_m: Positive, backplate_radius_mm: Positive }

pub type Outcome = refused(reason: Text) | no_gap | rated(Rating)

pub fn try_all(drawn: Design, ring_count: RingCount) -> List<Candidate> {
  mass = drawn.foil.mass_g_per_m2 else fail BadDesign { reason: "search needs foil.mass_g_per_m2" }
  pairs(drawn)
    .map(pair => Candidate { pair, outcome: try_one(with_pair(drawn, pair), mass, ring_count) })
}

// The tension changes fastest.
fn pairs(drawn: Design) -> List<Pair> {
  tensions = drawn.search.tension_n_per_m else [drawn.foil.tension_n_per_m]
  radii = drawn.search.backplate_radius_mm else [drawn.backplate.radius_mm]
  List.filled_by(tensions.size * radii.size, i => Pair {
    tension_n_per_m: tensions[i % tensions.size],
    backplate_radius_mm: radii[i / tensions.size],
  })
}

pub fn with_pair(drawn: Design, pair: Pair) -> Design {
  var redrawn = copy drawn
  redrawn.foil.tension_n_per_m = pair.tension_n_per_m
  redrawn.backplate.radius_mm = pair.backplate_radius_mm
  redrawn
}

// A refusal is this candidate's alone, but a solver failure ends the search.
fn try_one(drawn: Design, mass: Positive, ring_count: RingCount) -> Outcome {
  found = rate(drawn, mass, ring_count) catch BadDesign(bad) { return :refused(bad.reason) }
  if found is some(figures) { :rated(figures) } else { :no_gap }
}

fn rate(drawn: Design, mass: Positive, ring_count: RingCount) -> Rating? {
  gap = try gap_search.smallest(drawn, ring_count)
  rating.at_gap(drawn, gap, mass, ring_count) else panic("the smallest gap keeps the margin")
}

// A candidate's rating, if it passes.
pub fn Candidate.passing(self, limits: Search) -> Rating? {
  if @outcome is :rated(figures) and figures.verdict(limits) == :passes { figures } else { none }
}

pub data Best { index: Size, figures: Rating }

// The passing candidate whose lowest sensitivity is highest, or the earliest in a tie.
pub fn best(tried: [Candidate], limits: Search) -> Best? {
  var leader: Best? = none
  for index, candidate in tried {
    figures = candidate.passing(limits) else continue
    is_ahead = match leader {
      none => true
      some(ahead) => figures.lowest_sensitivity > ahead.figures.lowest_sensitivity
    }

    if is_ahead { leader = Best { index, figures } }
  }

  leader
}
