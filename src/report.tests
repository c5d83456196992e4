import ./amounts { NonNegative }
import ./samples { half_inch }
import ./tolerances { Tolerances }

type Kept = Int where -1 <= it <= 5
type Estimate = Int where 0 <= it <= 4

// One capsule's figures. Its margin and its edge estimate are in 128ths, so that ties are exact.
data Figures { bias: u8, kept: Kept, estimate: Estimate }

fn Figures.corner(self, drawn: Design) -> Corner {
  trial = Trial { ..drawn.nominal(), bias_v: 200.0 + F64(@bias) }
  Corner {
    extremes: [],
    pull_in: trial.bias_v * F64(128 + @kept) / 128.0,
    fringing_error: F64(@estimate) / 128.0,
    trial,
    response: none,
  }
}

fn earned_by(capsules: [Figures]) -> Text {
  var text = ""
  if capsules.any(figures => figures.estimate >= 3) {
    percent = if capsules.any(figures => figures.estimate == 4) { 3 } else { 2 }
    text.add("\nCaution: the field at the backplate's edges, steps and holes is left out.\n")
    text.add("Here that may put the pull-in voltage roughly {percent}% too high.\n")
  }

  if capsules.any(figures => 0 < figures.kept <= figures.estimate) { text.add(margin_caution) }
  text
}

fn requiring(margin_percent: NonNegative) -> Design {
  Design { ..half_inch(), margin_percent, tolerances: Tolerances {} }
}

test "an estimate adds just the cautions that it earns to a solution" (figures: Figures) {
  corner = figures.corner(requiring(each(0.0, 50.0)))
  point = if figures.kept > 0 { operating.solve(corner.trial.capsule, 1.0, 10).point } else { none }
  exact = Solution { pull_in: corner.pull_in, fringing_error: 0.0, point }
  plain = solution(corner.trial, exact)
  expect not plain.contains("Caution")
  expect solution(corner.trial, Solution { ..exact, fringing_error: corner.fringing_error })
    == plain + earned_by([figures])
}

test "each corner is judged by its own bias and estimate, and a caution comes once" (
  first: Figures,
  others: [Figures?; 3],
) {
  drawn = requiring(each(0.0, 50.0))
  var capsules: List<Figures> = [first]
  capsules.append(others.filter_map(figures => figures))
  exact = capsules.map(figures => Corner { ..figures.corner(drawn), fringing_error: 0.0 })
  plain = corner_list(drawn, exact)
  expect not plain.contains("Caution")

  solved = capsules.map(figures => figures.corner(drawn))
  wanted = plain + earned_by(capsules)
  expect corner_list(drawn, solved) == wanted
  expect recommendation(drawn, solved) == "{wanted}\nRecommended gap: 21.00 µm\n"
}
