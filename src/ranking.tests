import ./candidates { Pair }
import ./cautions { Caution, Cautions }

type Level = Int where 1 <= it <= 3

// A candidate's figures, from so few values that ties are common.
data Entry { lowest: Level, is_slow: Bool, is_wide: Bool, has_cautions: Bool }

fn Entry.rating(self) -> Rating {
  Rating {
    gap: 1000,
    lowest_sensitivity: F64(@lowest),
    highest_sensitivity: if @is_wide { 100.0 } else { F64(8 - @lowest) },
    resonance_khz: if @is_slow { 19.0 } else { 21.0 },
    cautions: if @has_cautions {
      Cautions { earned: Caution.all, edge_estimate: 0.5 }
    } else {
      Cautions { earned: [], edge_estimate: 0.0 }
    },
  }
}

test "the best is the first of those that pass, when sorted by sensitivity" (
  entries: List<Entry?>,
) {
  pair = Pair { tension_n_per_m: 3160.0, backplate_radius_mm: 3.6 }
  var tried = List<Candidate>(), ranked = List<Best>()
  for index, given in entries {
    entry = given else {
      tried.push(Candidate { pair, outcome: :no_gap })
      continue
    }

    tried.push(Candidate { pair, outcome: :rated(entry.rating()) })
    if not entry.is_slow and not entry.is_wide {
      ranked.push(Best { index, figures: entry.rating() })
    }
  }

  ranked.sort_by(passing => (-passing.figures.lowest_sensitivity, passing.index))
  expect best(tried, Search { min_resonance_khz: 20.0, max_spread_db: 20.0 }) == ranked.first()
}
