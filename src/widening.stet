// Chooses a candidate's gap, widening it if that brings the spread within its limit.
import ./amounts { Positive }
import ./capsule { RingCount }
import ./design { BadDesign, Design }
import ./gap_search { Spacer }
import ./gaps { Hundredths, Step, round_down }
import ./operating
import ./rating

// No gap is widened past 100 µm for the sake of its spread.
const widening_cap = 10_000

// Returns none if `gap` would recommend none. `GapChooser.choose` claims which gap it is.
pub fn choose_gap(drawn: Design, mass: Positive, step: Step, ring_count: RingCount) -> Hundredths? {
  // The answer is that of a chooser for just these arguments, so its claims hold of this gap.
  claim if succeeds {
    any GapChooser.choose(chooser) returned chosen {
      chosen == result
        and identical(chooser.drawn, drawn)
        and chooser.mass == mass
        and chooser.step == step
        and chooser.ring_count == ring_count
    }
  }

  GapChooser { drawn, mass, step, ring_count }.choose()
}

// One candidate's design, and all else that stays the same from one gap to the next.
data GapChooser { drawn: Design, mass: Positive, step: Step, ring_count: RingCount }

// The first gap, or a wider one if that meets the spread limit. The spread can dip and rise again,
// so this leaps outward to a gap that will do, and then narrows down that last leap.
fn GapChooser.choose(self) -> Hundredths? {
  // A solver failure is never passed over, or mistaken for a design that's refused. The methods
  // below claim the same, as steps that keep this proof quick.
  claim if succeeds or fails BadDesign(_) { operating.solve never failed }

  claim if succeeds and result is some(gap) { gap % @step.units == 0 }
  claim if succeeds { (result is none) == (@first_gap() is not :found(_)) }

  // A gap is only widened if it has to be, and then to one that will do where one step less won't.
  claim if succeeds and result is some(gap) and @first_gap() is :found(first) and gap != first {
    first < gap <= 10_000
      and @will_do(gap)
      and not @will_do(gap - @step.units)
      and not @will_do(first)
  }

  // Wherever a long stretch of gaps will do, the chosen gap does too, and is no wider than any.
  claim if succeeds and result is some(gap) and @first_gap() is :found(first) {
    every stretch: Stretch {
      if first <= stretch.from and @is_long_and_good(stretch) {
        gap <= stretch.from and @will_do(gap)
      }
    }
  }

  :found(least) = @first_gap() else return none
  cap = round_down(min(widening_cap, gaps.widest(@drawn)), @step)
  if cap <= least or @will_do(least) { return least }

  var too_small = least, enough = leap(least, @step, cap)
  while not @will_do(enough) {
    invariant least <= too_small < enough <= cap
    invariant too_small % @step.units == 0 and enough % @step.units == 0
    invariant not @will_do(too_small)
    invariant every stretch: Stretch {
      if least <= stretch.from and @is_long_and_good(stretch) {
        too_small < stretch.from and enough <= stretch.to
      }
    }

    if enough == cap { return least }
    (too_small, enough) = (enough, leap(enough, @step, cap))
  }

  @narrow_down(too_small, enough)
}

// What `gap` would recommend.
fn GapChooser.first_gap(self) -> Spacer {
  claim if succeeds or fails BadDesign(_) { operating.solve never failed }
  claim if succeeds {
    result == gap_search.thinnest_spacer(@drawn, @step, @ring_count)
  }

  gap_search.thinnest_spacer(@drawn, @step, @ring_count)
}

// Whether a gap keeps the margin and meets the spread limit.
fn GapChooser.will_do(self, gap: Hundredths) -> Bool {
  claim if succeeds or fails BadDesign(_) { operating.solve never failed }
  claim if succeeds {
    result
      == (rating.at_gap(@drawn, gap, @mass, @ring_count) is some(own)
        and own.meets_spread(@drawn.search))
  }

  rating.at_gap(@drawn, gap, @mass, @ring_count) is some(figures)
    and figures.meets_spread(@drawn.search)
}

// The next multiple to try, which is at most 10% or one step wider, whichever is more.
fn leap(gap: Hundredths, step: Step, cap: Hundredths) -> Hundredths {
  claim if gap < cap and gap % step.units == 0 and cap % step.units == 0 {
    gap < result <= cap
      and result % step.units == 0
      and (result == gap + step.units or 10 * result <= 11 * gap)
  }

  min(max(round_down(gap + gap / 10, step), gap + step.units), cap)
}

// Between a multiple that won't do and a wider one that will, finds one that will do where one step
// less won't.
fn GapChooser.narrow_down(self, bad: Hundredths, good: Hundredths) -> Hundredths {
  proved require bad < good and bad % @step.units == 0 and good % @step.units == 0
  proved require @will_do(bad) returns false
  proved require @will_do(good) returns true
  claim if succeeds or fails BadDesign(_) { operating.solve never failed }
  claim if succeeds {
    bad + @step.units <= result <= good
      and result % @step.units == 0
      and @will_do(result) returns true
      and @will_do(result - @step.units) returns false
  }

  var too_small = bad, enough = good
  while enough - too_small > @step.units {
    invariant bad <= too_small < enough <= good
    invariant too_small % @step.units == 0 and enough % @step.units == 0
    invariant @will_do(enough)
    invariant not @will_do(too_small)

    middle = round_down((too_small + enough) / 2, @step)
    if @will_do(middle) { enough = middle } else { too_small = middle }
  }

  enough
}

// The multiples of the step from one to another.
data Stretch { from: Hundredths, to: Hundredths }

// They all will do, and they end at the cap or lie between gaps that are over 10% apart.
spec fn GapChooser.is_long_and_good(self, stretch: Stretch) -> Bool {
  (from, to, units) = (stretch.from, stretch.to, @step.units)
  most = min(10_000, gaps.widest(@drawn))
  from <= to <= most
    and from % units == 0
    and to % units == 0
    and (to + units > most or 10 * (to + units) > 11 * (from - units))
    and every gap: Hundredths {
      if from <= gap <= to and gap % units == 0 { @will_do(gap) returns true }
    }
}
