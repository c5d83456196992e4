// What `gap` does: finds the smallest gap at which every corner keeps its margin, and rounds it up
// to a spacer.
import ./amounts { Positive }
import ./capsule { RingCount }
import ./corners
import ./design { Design }
import ./extremes { Extreme, combinations }
import ./gaps { Hundredths, Step, widest, with_gap }

pub type Spacer =
  | found(Hundredths)
  | no_multiple  // Some gap would do, but no multiple of the step.
  | no_gap

// The smallest gap, rounded up to a multiple of the step. The multiple below may be nearer, but it
// would miss the margin.
pub fn thinnest_spacer(drawn: Design, step: Step, ring_count: RingCount) -> Spacer {
  // Rounding never costs a corner its margin.
  claim if succeeds and result is :found(chosen) {
    every choice in combinations(drawn.tolerances.varied().size) {
      if corners.solve(with_gap(drawn, chosen), choice, ring_count) returns corner {
        corner.passes()
      }
    }
  }

  claim if succeeds and result is :found(chosen) {
    chosen % step.units == 0
      and smallest(drawn, ring_count) is some(first)
      and first <= chosen <= widest(drawn)
  }

  // From the smallest gap up, no multiple that passes is skipped.
  claim if succeeds and smallest(drawn, ring_count) is some(first) {
    every skipped: Hundredths {
      if first <= skipped <= widest(drawn) and skipped % step.units == 0 {
        (result is :found(chosen) and chosen <= skipped) or not all_pass(drawn, skipped, ring_count)
      }
    }
  }

  claim if succeeds { (result == :no_gap) == (smallest(drawn, ring_count) is none) }
  claim if succeeds and step == 0.01 and smallest(drawn, ring_count) is some(first) {
    result == :found(first)
  }

  least = smallest(drawn, ring_count) else return :no_gap

  // The first of these should pass, but it's only tested that a wider gap is always safer.
  var gap = gaps.round_up(least, step)
  while gap <= widest(drawn) {
    invariant gap >= least and gap % step.units == 0
    invariant every skipped: Hundredths {
      if least <= skipped < gap and skipped % step.units == 0 {
        not all_pass(drawn, skipped, ring_count)
      }
    }

    if gap == least or all_pass(drawn, gap, ring_count) { return :found(gap) }
    gap += step.units
  }

  :no_multiple
}

// Returns none if even a gap as wide as the foil's radius won't do.
pub fn smallest(drawn: Design, ring_count: RingCount) -> Hundredths? {
  claim if succeeds and result is some(gap) {
    every choice: List<Extreme> {
      if choice.size == drawn.tolerances.varied().size {
        corners.solve(with_gap(drawn, gap), choice, ring_count).passes()
      }
    }
  }

  claim if succeeds and result is some(gap) {
    gap <= widest(drawn) and all_pass(drawn, gap, ring_count)
  }

  claim if succeeds and result is some(gap) and gap > 1 { not all_pass(drawn, gap - 1, ring_count) }
  claim if succeeds {
    (result is none) == not all_pass(drawn, widest(drawn), ring_count)
  }

  var too_small = 0, enough: Hundredths = widest(drawn)

  // `all_pass` stops at the first corner that fails, so it may not reach one that can't be built.
  corners.check_all(with_gap(drawn, enough))
  if not all_pass(drawn, enough, ring_count) { return none }

  // A wider gap weakens the pull on every ring, so it can only raise the pull-in voltage.
  while enough - too_small > 1 {
    invariant 0 <= too_small < enough <= widest(drawn)
    invariant all_pass(drawn, enough, ring_count)
    invariant too_small == 0 or not all_pass(drawn, too_small, ring_count)

    middle = (too_small + enough) / 2
    if all_pass(drawn, middle, ring_count) { enough = middle } else { too_small = middle }
  }

  enough
}

fn all_pass(drawn: Design, gap: Hundredths, ring_count: RingCount) -> Bool {
  candidate = with_gap(drawn, gap)
  is_closed = Positive.of(candidate.gap_um + drawn.tolerances.offset(:gap_um, :low)) is none
  if is_closed { return false }
  for choice in combinations(drawn.tolerances.varied().size) {
    if not corners.solve(candidate, choice, ring_count).passes() { return false }
  }

  true
}

// A gap is only turned down if its tolerance would close it, or a corner fails.
pub proof fn turned_down_for_cause(drawn: Design, gap: Hundredths, ring_count: RingCount) {
  claim if all_pass(drawn, gap, ring_count) succeeds and not all_pass(drawn, gap, ring_count) {
    Positive.of(with_gap(drawn, gap).gap_um + drawn.tolerances.offset(:gap_um, :low)) is none
      or any choice in combinations(drawn.tolerances.varied().size) {
        corners.solve(with_gap(drawn, gap), choice, ring_count) succeeds
          and not corners.solve(with_gap(drawn, gap), choice, ring_count).passes()
      }
  }
}
