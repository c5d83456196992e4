import ./amounts { NonNegative }
import ./backplate { Backplate, HoleCircle }
import ./samples { circle, exact_half_inch, mm }
import ./tolerances { Tolerance }

type Kept = Int where -1 <= it <= 5
type Estimate = Int where 0 <= it <= 4

// One capsule's figures. Its margin and its edge estimate are in 128ths, so that ties are exact.
data Figures { bias: u8, kept: Kept, estimate: Estimate }

fn Figures.corner(self, drawn: Design) -> Corner {
  trial = Trial { ..drawn.nominal(), bias_v: 200.0 + F64(@bias) }
  Corner {
    extremes: [],
    pull_in: trial.bias_v * F64(128 + @kept) / 128.0,
    edge_estimate: F64(@estimate) / 128.0,
    trial,
    response: none,
  }
}

fn earned_by(capsules: [Figures]) -> Text {
  var text = ""
  if capsules.any(figures => figures.estimate >= 3) {
    percent = if capsules.any(figures => figures.estimate == 4) { 3 } else { 2 }
    text.add("\nCaution: the field at the backplate's edges, steps and holes is left out.\n")
    text.add("Here that may put the pull-in voltage roughly {percent}% too high.\n")
  }

  if capsules.any(figures => 0 < figures.kept <= figures.estimate) {
    text.add(cautions.margin_text)
  }

  text
}

fn requiring(margin_percent: NonNegative) -> Design {
  Design { ..exact_half_inch(), margin_percent }
}

test "an estimate adds just the cautions that it earns to a solution" (figures: Figures) {
  corner = figures.corner(requiring(each(0.0, 50.0)))
  point = if figures.kept > 0 { operating.solve(corner.trial.capsule, 1.0, 10).point } else { none }
  exact = Solution { pull_in: corner.pull_in, edge_estimate: 0.0, point }
  plain = solution(corner.trial, exact)
  expect not plain.contains("Caution")
  expect solution(corner.trial, Solution { ..exact, edge_estimate: corner.edge_estimate })
    == plain + earned_by([figures])
}

test "each corner is judged by its own bias and estimate, and a caution comes once" (
  first: Figures,
  others: [Figures?; 3],
) {
  drawn = requiring(each(0.0, 50.0))
  var capsules: List<Figures> = [first]
  capsules.append(others.filter_map(figures => figures))
  exact = capsules.map(figures => Corner { ..figures.corner(drawn), edge_estimate: 0.0 })
  plain = corner_list(drawn, exact)
  expect not plain.contains("Caution")

  solved = capsules.map(figures => figures.corner(drawn))
  wanted = plain + earned_by(capsules)
  expect corner_list(drawn, solved) == wanted
  expect recommendation(drawn, solved) == "{wanted}\nRecommended gap: 21.00 µm\n"
}

// A backplate in whole microns, with tolerances that shrink it and grow its holes.
data Drilling { size: u16, shrink: u8, grow: u8, count: u8, place: u8 }

// At one corner, one circle's holes are `over` microns wider than half the plate's radius. The
// center hole is always wider than that, and the third circle's holes never are.
fn Drilling.design(self, over: Int) -> Design {
  half = 2000 + Int(@size) % 4000
  var holes: List<HoleCircle> = [
    circle(0.0, 1, mm(half * 12 / 10)),
    circle(mm(half * 78 / 100), 6, mm(10)),
  ]
  borderline = circle(mm(half * 14 / 10), 1 + Int(@count % 3), mm(half + over - @grow))
  holes.insert(Int(@place % 3), borderline)

  var drawn = requiring(50.0)
  drawn.foil.radius_mm = 12.5
  drawn.backplate = Backplate { radius_mm: mm(2 * half + @shrink), holes }
  drawn.tolerances.backplate_radius_mm = Tolerance { minus: mm(@shrink), plus: 0.0 }
  drawn.tolerances.hole_diameter_mm = Tolerance { minus: 0.0, plus: mm(@grow) }
  drawn
}

fn expect_holes_caution(text: Str, is_earned: Bool) {
  expect text.count("Caution: holes this large") == if is_earned { 1 } else { 0 }
}

test "holes get a caution just when some capsule's decimals say so" (drilling: Drilling) {
  over = each(-1, 0, 1)
  drawn = Design { ..drilling.design(over), bias_v: each(10.0, 10_000.0) }
  solved = corners.solve_all(drawn, 10)
  expect_holes_caution(corner_list(drawn, solved), over > 0)
  expect_holes_caution(recommendation(drawn, solved), over > 0)

  trial = drawn.nominal()
  nominal = solution(trial, operating.solve(trial.capsule, trial.bias_v, 10))
  expect_holes_caution(nominal, 2 * (over - drilling.grow) > drilling.shrink)
}
