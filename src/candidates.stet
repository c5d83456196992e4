// Tries each pair of a tension and a backplate radius, and picks the most sensitive that passes.
import ./amounts { Positive }
import ./capsule { RingCount }
import ./design { BadDesign, Design, Search }
import ./gap_search { Hundredths }
import ./rating { Rating }

// No gap is widened past 100 µm for the sake of its spread.
const widening_cap = 10_000

pub data Candidate { pair: Pair, outcome: Outcome }

pub data Pair { tension_n_per_m: Positive, backplate_radius_mm: Positive }

pub type Outcome = refused(reason: Text) | no_gap | rated(Rating)

pub fn try_all(drawn: Design, ring_count: RingCount) -> List<Candidate> {
  mass = drawn.foil.mass_g_per_m2 else fail BadDesign { reason: "search needs foil.mass_g_per_m2" }
  pairs(drawn)
    .map(pair => Candidate { pair, outcome: try_one(with_pair(drawn, pair), mass, ring_count) })
}

// The tension changes fastest.
fn pairs(drawn: Design) -> List<Pair> {
  tensions = drawn.search.tension_n_per_m else [drawn.foil.tension_n_per_m]
  radii = drawn.search.backplate_radius_mm else [drawn.backplate.radius_mm]
  List.filled_by(tensions.size * radii.size, i => Pair {
    tension_n_per_m: tensions[i % tensions.size],
    backplate_radius_mm: radii[i / tensions.size],
  })
}

pub fn with_pair(drawn: Design, pair: Pair) -> Design {
  var redrawn = copy drawn
  redrawn.foil.tension_n_per_m = pair.tension_n_per_m
  redrawn.backplate.radius_mm = pair.backplate_radius_mm
  redrawn
}

// A refusal is this candidate's alone, but a solver failure ends the search.
fn try_one(drawn: Design, mass: Positive, ring_count: RingCount) -> Outcome {
  found = rate(drawn, mass, ring_count) catch BadDesign(bad) { return :refused(bad.reason) }
  if found is some(figures) { :rated(figures) } else { :no_gap }
}

fn rate(drawn: Design, mass: Positive, ring_count: RingCount) -> Rating? {
  gap = try gap_search.smallest(drawn, ring_count)
  first = rating.at_gap(drawn, gap, mass, ring_count) else panic("that gap keeps the margin")
  if first.meets_spread(drawn.search) { return first }
  widen(drawn, gap, mass, ring_count) else first
}

// Finds a wider gap that meets the spread limit, where 0.01 µm less doesn't. The spread is taken to
// fall as the gap widens, so this returns none if the cap won't do.
fn widen(drawn: Design, from: Hundredths, mass: Positive, ring_count: RingCount) -> Rating? {
  cap = min(widening_cap, gap_search.widest(drawn))
  if cap <= from { return none }

  var too_small = from, enough = try within_spread(drawn, cap, mass, ring_count)
  while enough.gap - too_small > 1 {
    middle = (too_small + enough.gap) / 2
    match within_spread(drawn, middle, mass, ring_count) {
      some(figures) => enough = figures
      none => too_small = middle
    }
  }

  enough
}

fn within_spread(drawn: Design, gap: Hundredths, mass: Positive, ring_count: RingCount) -> Rating? {
  figures = try rating.at_gap(drawn, gap, mass, ring_count)
  if figures.meets_spread(drawn.search) { figures } else { none }
}

// A candidate's rating, if it passes.
pub fn Candidate.passing(self, limits: Search) -> Rating? {
  if @outcome is :rated(figures) and figures.verdict(limits) == :passes { figures } else { none }
}

pub data Best { index: Size, figures: Rating }

// The passing candidate whose lowest sensitivity is highest, or the earliest in a tie.
pub fn best(tried: [Candidate], limits: Search) -> Best? {
  var leader: Best? = none
  for index, candidate in tried {
    figures = candidate.passing(limits) else continue
    is_ahead = match leader {
      none => true
      some(ahead) => figures.lowest_sensitivity > ahead.figures.lowest_sensitivity
    }

    if is_ahead { leader = Best { index, figures } }
  }

  leader
}
