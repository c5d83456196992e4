// Tries each pair of a tension and a backplate radius, and picks the most sensitive that passes.
import ./amounts { Positive }
import ./backplate { Backplate }
import ./capsule { RingCount }
import ./corners
import ./design { BadDesign, Choices, Design, Foil, Search }
import ./gap_search
import ./gaps { Hundredths, Step, round_down, with_gap }
import ./operating
import ./rating { Rating }

// No gap is widened past 100 µm for the sake of its spread.
const widening_cap = 10_000

pub data Candidate { pair: Pair, outcome: Outcome }

pub data Pair { tension_n_per_m: Positive, backplate_radius_mm: Positive }

pub type Outcome = refused(reason: Text) | no_gap | rated(Rating)

pub fn try_all(drawn: Design, step: Step, ring_count: RingCount) -> List<Candidate> {
  // No candidate's solver failure is passed over.
  claim if succeeds { operating.solve never failed }

  claim if succeeds {
    identical(result.map(candidate => candidate.pair), pairs(drawn))
  }

  claim if succeeds {
    drawn.foil.mass_g_per_m2 is some(given) and every candidate in result {
      identical(
        candidate.outcome,
        try_one(with_pair(drawn, candidate.pair), given, step, ring_count),
      )
    }
  }

  mass = drawn.foil.mass_g_per_m2 else fail BadDesign { reason: "search needs foil.mass_g_per_m2" }
  pairs(drawn).map(pair => Candidate {
    pair,
    outcome: try_one(with_pair(drawn, pair), mass, step, ring_count),
  })
}

// The tension changes fastest.
fn pairs(drawn: Design) -> List<Pair> {
  // Every pair that was asked for appears exactly once, and nothing else appears.
  claim every wanted: Pair { result.has(wanted) == is_asked_for(wanted, drawn) }
  claim every i in 0..result.size {
    every j in 0..i { result[i] != result[j] }
  }

  tensions = drawn.search.tension_n_per_m else [drawn.foil.tension_n_per_m]
  radii = drawn.search.backplate_radius_mm else [drawn.backplate.radius_mm]
  listed = List.filled_by(tensions.size * radii.size, i => Pair {
    tension_n_per_m: tensions[i % tensions.size],
    backplate_radius_mm: radii[i / tensions.size],
  })

  // A pair's place follows from those of its tension and its radius.
  prove every wanted: Pair {
    if is_asked_for(wanted, drawn) { listed.has(wanted) }
  } by {
    if tensions.find(wanted.tension_n_per_m) is some(column)
        and radii.find(wanted.backplate_radius_mm) is some(row) {
      prove listed[row * tensions.size + column] == wanted
    }
  }

  listed
}

spec fn is_asked_for(pair: Pair, drawn: Design) -> Bool {
  is_among(pair.tension_n_per_m, drawn.search.tension_n_per_m, drawn.foil.tension_n_per_m)
    and is_among(
      pair.backplate_radius_mm, drawn.search.backplate_radius_mm, drawn.backplate.radius_mm,
    )
}

spec fn is_among(value: Positive, listed: Choices?, own: Positive) -> Bool {
  if listed is some(values) { values.has(value) } else { value == own }
}

pub fn with_pair(drawn: Design, pair: Pair) -> Design {
  claim identical(result, Design {
    ..drawn,
    foil: Foil { ..drawn.foil, tension_n_per_m: pair.tension_n_per_m },
    backplate: Backplate { ..drawn.backplate, radius_mm: pair.backplate_radius_mm },
  })

  var redrawn = copy drawn
  redrawn.foil.tension_n_per_m = pair.tension_n_per_m
  redrawn.backplate.radius_mm = pair.backplate_radius_mm
  redrawn
}

// A refusal is this candidate's alone, but a solver failure ends the search.
fn try_one(drawn: Design, mass: Positive, step: Step, ring_count: RingCount) -> Outcome {
  claim if succeeds { operating.solve never failed }
  claim if succeeds and result is :rated(figures) {
    figures.is_of(corners.solve_all(with_gap(drawn, figures.gap), ring_count), mass)
  }

  claim if succeeds and result is :rated(figures) {
    choose_gap(drawn, mass, step, ring_count) == figures.gap
  }

  claim if succeeds and result is :no_gap { choose_gap(drawn, mass, step, ring_count) is none }

  {
    gap = choose_gap(drawn, mass, step, ring_count) else return :no_gap
    figures = rating.at_gap(drawn, gap, mass, ring_count) else panic("this gap keeps the margin")
    Outcome.rated(figures)
  } catch BadDesign(bad) {
    :refused(bad.reason)
  }
}

// The thinnest spacer that keeps the margin, or a thicker one if that meets the spread limit. The
// spread can dip and rise again, so this leaps outward to a gap that will do, and then narrows down
// that last leap.
fn choose_gap(drawn: Design, mass: Positive, step: Step, ring_count: RingCount) -> Hundredths? {
  claim if succeeds and result is some(gap) { gap % step.units == 0 }
  claim if succeeds {
    (result is none) == (gap_search.thinnest_spacer(drawn, step, ring_count) is not :found(_))
  }

  claim if succeeds
      and result is some(gap)
      and gap_search.thinnest_spacer(drawn, step, ring_count) is :found(first)
      and gap != first {
    first < gap <= 10_000
      and will_do(drawn, gap, mass, ring_count)
      and not will_do(drawn, gap - step.units, mass, ring_count)
      and not will_do(drawn, first, mass, ring_count)
  }

  // Wherever a long stretch of gaps will do, the chosen gap does too, and is no wider than any.
  claim if succeeds
      and result is some(gap)
      and gap_search.thinnest_spacer(drawn, step, ring_count) is :found(first) {
    every stretch: Stretch {
      if first <= stretch.from and stretch.is_long_and_good(drawn, mass, step, ring_count) {
        gap <= stretch.from and will_do(drawn, gap, mass, ring_count)
      }
    }
  }

  :found(least) = gap_search.thinnest_spacer(drawn, step, ring_count) else return none
  cap = round_down(min(widening_cap, gaps.widest(drawn)), step)
  if cap <= least or will_do(drawn, least, mass, ring_count) { return least }

  var too_small = least, enough = leap(least, step, cap)
  while not will_do(drawn, enough, mass, ring_count) {
    invariant least <= too_small < enough <= cap
    invariant too_small % step.units == 0 and enough % step.units == 0
    invariant not will_do(drawn, too_small, mass, ring_count)
    invariant every stretch: Stretch {
      if least <= stretch.from and stretch.is_long_and_good(drawn, mass, step, ring_count) {
        too_small < stretch.from and enough <= stretch.to
      }
    }

    if enough == cap { return least }
    (too_small, enough) = (enough, leap(enough, step, cap))
  }

  narrow_down(drawn, too_small, enough, mass, step, ring_count)
}

// The next multiple to try, which is at most 10% or one step wider, whichever is more.
fn leap(gap: Hundredths, step: Step, cap: Hundredths) -> Hundredths {
  claim if gap < cap and gap % step.units == 0 and cap % step.units == 0 {
    gap < result <= cap
      and result % step.units == 0
      and (result == gap + step.units or 10 * result <= 11 * gap)
  }

  min(max(round_down(gap + gap / 10, step), gap + step.units), cap)
}

// Between a multiple that won't do and a wider one that will, finds one that will do where one step
// less won't.
fn narrow_down(
  drawn: Design,
  bad: Hundredths,
  good: Hundredths,
  mass: Positive,
  step: Step,
  ring_count: RingCount,
) -> Hundredths {
  proved require bad < good and bad % step.units == 0 and good % step.units == 0
  proved require will_do(drawn, bad, mass, ring_count) returns false
  proved require will_do(drawn, good, mass, ring_count) returns true
  claim if succeeds {
    bad + step.units <= result <= good
      and result % step.units == 0
      and will_do(drawn, result, mass, ring_count) returns true
      and will_do(drawn, result - step.units, mass, ring_count) returns false
  }

  var too_small = bad, enough = good
  while enough - too_small > step.units {
    invariant bad <= too_small < enough <= good
    invariant too_small % step.units == 0 and enough % step.units == 0
    invariant will_do(drawn, enough, mass, ring_count)
    invariant not will_do(drawn, too_small, mass, ring_count)

    middle = round_down((too_small + enough) / 2, step)
    if will_do(drawn, middle, mass, ring_count) { enough = middle } else { too_small = middle }
  }

  enough
}

// The multiples of the step from one to another.
data Stretch { from: Hundredths, to: Hundredths }

// They all will do, and they end at the cap or lie between gaps that are over 10% apart.
spec fn Stretch.is_long_and_good(
  self,
  drawn: Design,
  mass: Positive,
  step: Step,
  ring_count: RingCount,
) -> Bool {
  most = min(10_000, gaps.widest(drawn))
  @from <= @to <= most
    and @from % step.units == 0
    and @to % step.units == 0
    and (@to + step.units > most or 10 * (@to + step.units) > 11 * (@from - step.units))
    and every gap: Hundredths {
      if @from <= gap <= @to and gap % step.units == 0 {
        will_do(drawn, gap, mass, ring_count) returns true
      }
    }
}

// Whether a gap keeps the margin and meets the spread limit.
fn will_do(drawn: Design, gap: Hundredths, mass: Positive, ring_count: RingCount) -> Bool {
  claim if succeeds {
    result
      == (rating.at_gap(drawn, gap, mass, ring_count) is some(own)
        and own.meets_spread(drawn.search))
  }

  rating.at_gap(drawn, gap, mass, ring_count) is some(figures)
    and figures.meets_spread(drawn.search)
}

// A candidate's rating, if it passes.
pub fn Candidate.passing(self, limits: Search) -> Rating? {
  claim (result is not none) == (@outcome is :rated(own) and own.verdict(limits) == :passes)
  claim if result is some(given) { @outcome is :rated(own) and identical(given, own) }

  if @outcome is :rated(figures) and figures.verdict(limits) == :passes { figures } else { none }
}

pub data Best { index: Size, figures: Rating }

// It passes, none that passes is more sensitive, and no earlier one ties with it.
pub spec fn Best.leads(self, tried: [Candidate], limits: Search) -> Bool {
  @index < tried.size
    and identical(tried[@index].passing(limits), @figures)
    and every i, candidate in tried {
      if candidate.passing(limits) is some(other) {
        not (other.lowest_sensitivity > @figures.lowest_sensitivity)
          and (i >= @index or other.lowest_sensitivity != @figures.lowest_sensitivity)
      }
    }
}

// The passing candidate whose lowest sensitivity is highest, or the earliest in a tie.
pub fn best(tried: [Candidate], limits: Search) -> Best? {
  claim (result is none) == every candidate in tried { candidate.passing(limits) is none }
  claim if result is some(chosen) { chosen.leads(tried, limits) }

  var leader: Best? = none
  for index, candidate in tried {
    invariant (leader is none) == every done in tried[..index] { done.passing(limits) is none }
    invariant if leader is some(ahead) { ahead.leads(tried[..index], limits) }

    figures = candidate.passing(limits) else continue
    is_ahead = match leader {
      none => true
      some(ahead) => figures.lowest_sensitivity > ahead.figures.lowest_sensitivity
    }

    if is_ahead { leader = Best { index, figures } }
  }

  leader
}
