// Lists each pair of a tension and a backplate radius, and rates it at its own gap.
import ./amounts { Positive }
import ./backplate { Backplate }
import ./capsule { RingCount }
import ./corners
import ./design { BadDesign, Choices, Design, Foil, Search }
import ./gaps { Step, with_gap }
import ./operating
import ./rating { Rating }
import ./widening

pub data Candidate { pair: Pair, outcome: Outcome }

pub data Pair { tension_n_per_m: Positive, backplate_radius_mm: Positive }

pub type Outcome = refused(reason: Text) | no_gap | rated(Rating)

pub fn try_all(drawn: Design, step: Step, ring_count: RingCount) -> List<Candidate> {
  // No candidate's solver failure is passed over.
  claim if succeeds { operating.solve never failed }

  claim if succeeds {
    identical(result.map(candidate => candidate.pair), pairs(drawn))
  }

  claim if succeeds {
    drawn.foil.mass_g_per_m2 is some(given) and every candidate in result {
      identical(
        candidate.outcome,
        try_one(with_pair(drawn, candidate.pair), given, step, ring_count),
      )
    }
  }

  // Every gap in a row can be bought.
  claim if succeeds {
    every candidate in result {
      if candidate.outcome is :rated(figures) { figures.gap % step.units == 0 }
    }
  }

  mass = drawn.foil.mass_g_per_m2 else fail BadDesign { reason: "search needs foil.mass_g_per_m2" }
  pairs(drawn).map(pair => Candidate {
    pair,
    outcome: try_one(with_pair(drawn, pair), mass, step, ring_count),
  })
}

// The tension changes fastest.
fn pairs(drawn: Design) -> List<Pair> {
  // Every pair that was asked for appears exactly once, and nothing else appears.
  claim every wanted: Pair { result.has(wanted) == is_asked_for(wanted, drawn) }
  claim every i in 0..result.size {
    every j in 0..i { result[i] != result[j] }
  }

  tensions = drawn.search.tension_n_per_m else [drawn.foil.tension_n_per_m]
  radii = drawn.search.backplate_radius_mm else [drawn.backplate.radius_mm]
  listed = List.filled_by(tensions.size * radii.size, i => Pair {
    tension_n_per_m: tensions[i % tensions.size],
    backplate_radius_mm: radii[i / tensions.size],
  })

  // A pair's place follows from those of its tension and its radius.
  prove every wanted: Pair {
    if is_asked_for(wanted, drawn) { listed.has(wanted) }
  } by {
    if tensions.find(wanted.tension_n_per_m) is some(column)
        and radii.find(wanted.backplate_radius_mm) is some(row) {
      prove listed[row * tensions.size + column] == wanted
    }
  }

  listed
}

spec fn is_asked_for(pair: Pair, drawn: Design) -> Bool {
  is_among(pair.tension_n_per_m, drawn.search.tension_n_per_m, drawn.foil.tension_n_per_m)
    and is_among(
      pair.backplate_radius_mm, drawn.search.backplate_radius_mm, drawn.backplate.radius_mm,
    )
}

spec fn is_among(value: Positive, listed: Choices?, own: Positive) -> Bool {
  if listed is some(values) { values.has(value) } else { value == own }
}

pub fn with_pair(drawn: Design, pair: Pair) -> Design {
  claim identical(result, Design {
    ..drawn,
    foil: Foil { ..drawn.foil, tension_n_per_m: pair.tension_n_per_m },
    backplate: Backplate { ..drawn.backplate, radius_mm: pair.backplate_radius_mm },
  })

  var redrawn = copy drawn
  redrawn.foil.tension_n_per_m = pair.tension_n_per_m
  redrawn.backplate.radius_mm = pair.backplate_radius_mm
  redrawn
}

// A refusal is this candidate's alone, but a solver failure ends the search.
fn try_one(drawn: Design, mass: Positive, step: Step, ring_count: RingCount) -> Outcome {
  claim if succeeds { operating.solve never failed }
  claim if succeeds and result is :rated(figures) {
    figures.is_of(corners.solve_all(with_gap(drawn, figures.gap), ring_count), mass)
  }

  claim if succeeds and result is :rated(figures) {
    widening.choose_gap(drawn, mass, step, ring_count) == figures.gap
  }

  claim if succeeds and result is :no_gap {
    widening.choose_gap(drawn, mass, step, ring_count) is none
  }

  {
    gap = widening.choose_gap(drawn, mass, step, ring_count) else return :no_gap
    figures = rating.at_gap(drawn, gap, mass, ring_count) else panic("this gap keeps the margin")
    Outcome.rated(figures)
  } catch BadDesign(bad) {
    :refused(bad.reason)
  }
}

// A candidate's rating, if it passes.
pub fn Candidate.passing(self, limits: Search) -> Rating? {
  claim (result is not none) == (@outcome is :rated(own) and own.verdict(limits) == :passes)
  claim if result is some(given) { @outcome is :rated(own) and identical(given, own) }

  if @outcome is :rated(figures) and figures.verdict(limits) == :passes { figures } else { none }
}
