import ./backplate { Backplate }
import ./branch
import ./design { BadDesign, Foil }
import ./plain_model { Grid }
import ./samples { Sketch, exact_half_inch, half_inch, profiled }
import ./tolerances { Tolerance, Tolerances }

const loose = Tolerances {
  tension_n_per_m: Tolerance { minus: 300.0, plus: 100.0 },
  gap_um: Tolerance { minus: 1.0, plus: 2.0 },
  bias_v: Tolerance { minus: 0.0, plus: 8.0 },
}

fn at_200_volts(tension_n_per_m: Positive, backplate: Backplate) -> Design {
  foil = Foil { radius_mm: 4.5, tension_n_per_m }
  Design { foil, gap_um: 20.0, backplate, bias_v: 200.0, margin_percent: 25.0, tolerances: loose }
}

test "a plain disc gets the closed form's gap, rounded up" {
  // The weakest foil, of 2700 N/m, has to hold 260 V with a gap that's 1 µm short.
  needed = (8.8594e-12 * (260.0 * 4.5e-3).powi(2) / (2.0 * 2700.0 * 0.78923)).cbrt() + 1e-6
  expect smallest(at_200_volts(3000.0, Backplate { radius_mm: 4.5 }), 200)
    == (needed * 1e8).ceil().to_int()
}

test "in the plain solver, the weakest capsule holds its margin at the recommended gap" (
  sketch: Sketch,
) {
  expect_weakest_holds(sketch)
}

test "the weakest capsule holds its margin just 5 µm over the tip of a cone" {
  expect_weakest_holds(Sketch {
    tension: 57,
    gap: 0,
    plate: 0,
    depths: [0, 217, 57, 140],
    holes: 62,
    has_center_hole: false,
  })
}

fn expect_weakest_holds(sketch: Sketch) {
  var weakest = sketch.capsule()
  gap = smallest(at_200_volts(weakest.tension_n_per_m, weakest.backplate), 60)
    else panic("200 V is modest")
  weakest.tension_n_per_m -= 300.0
  weakest.gap_um = F64(gap) / 100.0 - 1.0

  // The gap can be far narrower than a Sketch's own, and then the usual grid is too coarse.
  expect Grid(weakest, nodes: 2400).relax(0.998 * 260.0) is not none
}

test "no smaller gap passes, and every larger one does" (sketch: Sketch, other: u16) {
  built = sketch.capsule()
  drawn = at_200_volts(built.tension_n_per_m, built.backplate)
  gap = smallest(drawn, 10) else panic("200 V is modest")
  for tried in [1 + Int(other) % (2 * gap), gap - 3, gap - 2, gap - 1, gap, gap + 1, gap + 2] {
    expect all_pass(drawn, tried, 10) == (tried >= gap)
  }
}

test "the gap stays open at its low extreme, however weak the bias" {
  expect smallest(
    Design { ..half_inch(), bias_v: 0.000001, tolerances: Tolerances { ..loose, bias_v: none } },
    10,
  ) == 101
}

test "there's no gap for a margin that can't be kept" {
  drawn = Design { ..half_inch(), bias_v: 999_998.0, margin_percent: 1000.0 }
  expect smallest(drawn, 10) is none
  expect smallest(Design { ..drawn, bias_v: 1e6 }, 10) fails BadDesign {
    reason: "at the tolerances tension -160, gap -1, bias +2: the tolerance on bias_v takes it out of range",
  }
}

test "a corner that can't be built is refused, even after one that no gap would save" {
  tolerances = Tolerances { backplate_radius_mm: Tolerance { minus: 0.0, plus: 2.0 } }
  drawn = Design { ..half_inch(), margin_percent: each(50.0, 1e6), tolerances }
  expect smallest(drawn, 10) fails BadDesign {
    reason: "at the tolerances plate +2: the backplate is wider than the foil",
  }
}

test "a tolerance with nothing to vary is refused, as it is by corners" {
  var drawn = at_200_volts(3000.0, Backplate { radius_mm: 4.5 })
  drawn.tolerances.hole_diameter_mm = Tolerance { minus: 0.1, plus: 0.1 }
  expect smallest(drawn, 10) fails BadDesign {
    reason: "hole_diameter_mm has a tolerance, but there are no holes",
  }
}

test "gaps are tried from 0.01 µm to the foil's radius, whatever gap the design has" {
  var drawn = Design { ..exact_half_inch(), bias_v: 1e-6 }
  drawn.gap_um = each(1e-6, 1e6)
  expect smallest(drawn, 10) == 1

  drawn.foil.radius_mm = 4.35  // In hundredths of a micron, this comes to just under 435,000.
  drawn.tolerances.gap_um = Tolerance { minus: 4349.995, plus: 1.0 }
  expect smallest(drawn, 10) == 435_000

  drawn.tolerances.gap_um = Tolerance { minus: 4350.0, plus: 1.0 }
  expect smallest(drawn, 10) fails BadDesign {
    reason: "at the tolerances gap -4350: the tolerance on gap_um takes it out of range",
  }
}

test "a foil as wide as the largest gap still gets the closed form's gap" {
  var drawn = at_200_volts(3000.0, Backplate { radius_mm: 1000.0 })
  drawn.foil.radius_mm = 1000.0
  needed = (8.8594e-12 * 260.0 * 260.0 / (2.0 * 2700.0 * 0.78923)).cbrt() + 1e-6
  expect smallest(drawn, 1000) == (needed * 1e8).ceil().to_int()
}

// Halving this cone's first ring used to raise its pull-in voltage by 2% below a gap of 20.34 µm.
test "on a steep cone with few rings, every gap below the recommended one fails" {
  cone = Backplate { ..profiled([(0.0, 0.0), (3.6, 100.0)]).backplate, radius_mm: 3.6 }
  drawn = Design { ..exact_half_inch(), backplate: cone, bias_v: 1718.0, margin_percent: 0.0 }
  gap = smallest(drawn, 10) else panic("about 20 µm will do")
  expect every smaller in 1..gap { not all_pass(drawn, smaller, 10) }
}

test "a wider gap raises the pull-in voltage, however steep the profile" (depths: [u8; 3]) {
  var capsule = profiled([(0.0, F64(depths[0])), (2.0, F64(depths[1])), (2.5, F64(depths[2]))])
  var previous = 0.0

  // Doubling the gap changes how many parts a slope is cut into, so this crosses such a change.
  for step in 0..=500 {
    capsule.gap_um = 5.0 + F64(step) / 100.0
    pull_in = branch.turning_point(capsule.rings(10)).voltage()
    expect pull_in > previous
    previous = pull_in
  }
}

test "the thinnest spacer is the first multiple that passes" (sketch: Sketch, step: Step) {
  built = sketch.capsule()
  drawn = at_200_volts(built.tension_n_per_m, built.backplate)
  var gap = step.units
  while not all_pass(drawn, gap, 10) { gap += step.units }
  expect thinnest_spacer(drawn, step, 10) == :found(gap)
}

test "a spacer can be as thick as the widest gap that's tried, and no thicker" {
  // Either the foil's radius or the gap's tolerance makes that 90 µm. Up to 50 µm is closed.
  (radius_mm, plus) = each((0.09, 0.0), (4.5, 999_910.0))
  var drawn = at_200_volts(3000.0, Backplate { radius_mm: 0.08 })
  drawn.foil.radius_mm = radius_mm
  drawn.tolerances.gap_um = Tolerance { minus: 50.0, plus }
  expect thinnest_spacer(drawn, 45, 10) == :found(9000)
  expect thinnest_spacer(drawn, 45.01, 10) == :no_multiple
  expect thinnest_spacer(drawn, 90.01, 10) == :no_multiple
}
