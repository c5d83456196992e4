// Picks the most sensitive of the candidates that pass.
import ./candidates { Candidate }
import ./design { Search }
import ./rating { Rating }

pub data Best { index: Size, figures: Rating }

// It passes, none that passes is more sensitive, and no earlier one ties with it.
pub spec fn Best.leads(self, tried: [Candidate], limits: Search) -> Bool {
  @index < tried.size
    and identical(tried[@index].passing(limits), @figures)
    and every i, candidate in tried {
      if candidate.passing(limits) is some(other) {
        not (other.lowest_sensitivity > @figures.lowest_sensitivity)
          and (i >= @index or other.lowest_sensitivity != @figures.lowest_sensitivity)
      }
    }
}

// The passing candidate whose lowest sensitivity is highest, or the earliest in a tie.
pub fn best(tried: [Candidate], limits: Search) -> Best? {
  claim (result is none) == every candidate in tried { candidate.passing(limits) is none }
  claim if result is some(chosen) { chosen.leads(tried, limits) }

  var leader: Best? = none
  for index, candidate in tried {
    invariant (leader is none) == every done in tried[..index] { done.passing(limits) is none }
    invariant if leader is some(ahead) { ahead.leads(tried[..index], limits) }

    figures = candidate.passing(limits) else continue
    is_ahead = match leader {
      none => true
      some(ahead) => figures.lowest_sensitivity > ahead.figures.lowest_sensitivity
    }

    if is_ahead { leader = Best { index, figures } }
  }

  leader
}
