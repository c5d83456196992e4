import ./backplate { HoleCircle }
import ./samples { circle, exact_half_inch, half_inch, mm }
import ./tolerances { Tolerance, Tolerances }

fn range(minus: NonNegative, plus: NonNegative) -> Tolerance { Tolerance { minus, plus } }

const all_seven = Tolerances {
  foil_radius_mm: range(0.01, 0.02),
  tension_n_per_m: range(100.0, 200.0),
  gap_um: range(1.0, 2.0),
  backplate_radius_mm: range(0.03, 0.04),
  profile_depth_percent: range(50.0, 25.0),
  hole_diameter_mm: range(0.0, 0.05),
  bias_v: range(3.0, 4.0),
}

fn Corner.dimensions(self) -> List<F64> {
  built = @trial.capsule
  plate = built.backplate
  [
    built.foil_radius_mm,
    built.tension_n_per_m,
    built.gap_um,
    plate.radius_mm,
    plate.profile[0].depth_um,
    plate.holes[0].diameter_mm,
    @trial.bias_v,
  ]
}

test "each capsule that the extremes allow is solved exactly once" {
  ends = [
    [4.44, 4.47],
    [3060.0, 3360.0],
    [20.0, 23.0],
    [3.57, 3.64],
    [1.0, 2.5],
    [1.0, 1.05],
    [197.0, 204.0],
  ]
  solved = solve_all(Design { ..half_inch(), tolerances: all_seven }, 10)
  built = solved.map(corner => corner.dimensions().map(value => value.round_to(9)))
  expect built.size == 128
  for bits in 0..128 {
    wanted = List.filled_by(7, i => ends[i][(bits >> i) & 1])
    expect built.count(dimensions => dimensions == wanted) == 1
  }
}

test "every circle of holes and every depth is at its extreme, and nothing else moves" {
  var drawn = Design {
    ..half_inch(),
    tolerances: Tolerances {
      profile_depth_percent: range(50.0, 25.0),
      hole_diameter_mm: range(0.125, 0.25),
    },
  }

  drawn.backplate.profile = with_depths([2.0, 8.0, 4.0])
  drawn.backplate.holes = with_diameters([0.75, 1.0, 0.25])
  var wanted = List<Trial>()
  for diameters in [[0.625, 0.875, 0.125], [1.0, 1.25, 0.5]] {
    for depths in [[1.0, 4.0, 2.0], [2.5, 10.0, 5.0]] {
      var trial = drawn.nominal()
      trial.capsule.backplate.profile = with_depths(depths)
      trial.capsule.backplate.holes = with_diameters(diameters)
      wanted.push(trial)
    }
  }

  expect solve_all(drawn, 10).map(corner => corner.trial) == wanted
}

fn with_depths(depths: [F64; 3]) -> List<ProfilePoint> {
  List.filled_by(3, i => ProfilePoint { radius_mm: 1.5 * F64(i), depth_um: depths[i] })
}

fn with_diameters(diameters: [F64; 3]) -> List<HoleCircle> {
  [
    circle(0.0, 1, diameters[0]),
    circle(2.0, 6, diameters[1]),
    circle(3.0, 12, diameters[2], first_hole_deg: 15.0),
  ]
}

test "a tolerance of zero adds no corners, and with none the nominal capsule is the one corner" {
  drawn = Design {
    ..half_inch(),
    tolerances: each(Tolerances {}, Tolerances { gap_um: range(0.0, 0.0) }),
  }

  expect solve_all(drawn, 10).map(corner => corner.trial) == [drawn.nominal()]
}

test "a tolerance above zero adds its corners, however small it is" {
  drawn = Design { ..half_inch(), tolerances: Tolerances { gap_um: range(0.0, 1e-30) } }
  expect solve_all(drawn, 10).size == 2
}

test "a corner that can't be built is refused, and not skipped" {
  expect solve_all(
    Design { ..half_inch(), tolerances: Tolerances { gap_um: range(21.0, 0.0) } },
    10,
  ) fails BadDesign {
    reason: "at the tolerances gap -21: the tolerance on gap_um takes it out of range",
  }

  // Either of these would fit by itself.
  both = Tolerances { foil_radius_mm: range(0.5, 0.0), backplate_radius_mm: range(0.0, 0.5) }
  expect solve_all(Design { ..half_inch(), tolerances: both }, 10) fails BadDesign {
    reason: "at the tolerances foil -0.5, plate +0.5: the backplate is wider than the foil",
  }
}

test "a tolerance on something that the backplate lacks is refused" {
  var drawn = Design { ..half_inch(), tolerances: all_seven }
  drawn.backplate.holes = []
  expect solve_all(drawn, 10) fails BadDesign {
    reason: "hole_diameter_mm has a tolerance, but there are no holes",
  }

  drawn.backplate.profile = []
  expect solve_all(drawn, 10) fails BadDesign {
    reason: "profile_depth_percent has a tolerance, but the profile has no depth on the metal",
  }
}

test "a depth can shrink to nothing and no further, even if the center has none" {
  var drawn = Design {
    ..half_inch(),
    tolerances: Tolerances { profile_depth_percent: range(100.0, 0.0) },
  }

  drawn.backplate.profile = with_depths([0.0, 4.0, 0.0])
  expect solve_all(drawn, 10)[0].trial.capsule.backplate.profile == with_depths([0.0, 0.0, 0.0])

  drawn.tolerances.profile_depth_percent = range(101.0, 0.0)
  expect solve_all(drawn, 10) fails BadDesign {
    reason: "at the tolerances depth -101: the tolerance on profile_depth_percent takes it out of range",
  }
}

test "a tolerance that closes the last circle's holes, or joins two circles, is refused" {
  var drawn = Design {
    ..half_inch(),
    tolerances: Tolerances { hole_diameter_mm: range(0.25, 0.0) },
  }

  drawn.backplate.holes = with_diameters([0.75, 1.0, 0.25])
  expect solve_all(drawn, 10) fails BadDesign {
    reason: "at the tolerances holes -0.25: the tolerance on hole_diameter_mm takes it out of range",
  }

  drawn.tolerances.hole_diameter_mm = range(0.0, 0.75)
  expect solve_all(drawn, 10) fails BadDesign {
    reason: "at the tolerances holes +0.75: holes[2] runs into holes[1] (first_hole_deg turns a circle of holes)",
  }
}

test "a tolerance on depths that all lie past the backplate's edge is refused" {
  var drawn = Design {
    ..half_inch(),
    tolerances: Tolerances { profile_depth_percent: range(10.0, 10.0) },
  }

  drawn.backplate.profile = with_depths([0.0, 0.0, 5.0])
  drawn.backplate.radius_mm = 1.5
  drawn.backplate.holes = []
  expect solve_all(drawn, 10) fails BadDesign {
    reason: "profile_depth_percent has a tolerance, but the profile has no depth on the metal",
  }
}

// The profile's points are at 0, 1.5 and 3 mm, and the metal may begin or end at any of them.
test "a depth tolerance is accepted just when depth changes some corner's figures" (
  is_deep: [Bool; 3],
  plate: u8,
  hole: u8,
  varies: (Bool, Bool),
) {
  var drawn = exact_half_inch()
  drawn.backplate.profile = with_depths([4.0, 4.0, 4.0])
  for i, deep in is_deep {
    if not deep { drawn.backplate.profile[i].depth_um = 0.0 }
  }

  hole_mm = 0.75 * F64(hole % 5)
  drawn.backplate.radius_mm = hole_mm + 0.75 + 0.375 * F64(plate % 3)
  drawn.foil.radius_mm = 5.0
  drawn.backplate.holes = []
  if varies.0 { drawn.tolerances.backplate_radius_mm = range(0.25, 0.25) }
  if hole_mm > 0.0 {
    drawn.backplate.holes = [
      HoleCircle { circle_radius_mm: 0.0, count: 1, diameter_mm: 2.0 * hole_mm },
    ]
    if varies.1 { drawn.tolerances.hole_diameter_mm = range(0.5, 0.5) }
  }

  var deeper = copy drawn
  for edit point in deeper.backplate.profile { point.depth_um *= 2.0 }
  depth_matters = pull_ins(deeper) != pull_ins(drawn)

  drawn.tolerances.profile_depth_percent = range(0.0, 100.0)
  expect (check_all(drawn) succeeds) == depth_matters
  expect (solve_all(drawn, 10) succeeds) == depth_matters
}

fn pull_ins(drawn: Design) -> List<F64> { solve_all(drawn, 10).map(corner => corner.pull_in) }

test "a foil can shrink to the backplate's radius, and a hole can't reach it" {
  var drawn = Design { ..half_inch(), tolerances: Tolerances { foil_radius_mm: range(0.1, 0.0) } }
  (drawn.foil.radius_mm, drawn.backplate.radius_mm) = (4.1, 4.0)
  expect solve_all(drawn, 10).size == 2

  drawn.backplate.radius_mm = 3.6
  drawn.backplate.holes = [HoleCircle { circle_radius_mm: 3.3, count: 6, diameter_mm: 0.6 }]
  expect solve_all(drawn, 10) fails BadDesign { reason: "holes[0] reaches the backplate's edge" }
}

fn on_plate(radius: Int, take holes: List<HoleCircle>) -> Design {
  var drawn = exact_half_inch()
  drawn.foil.radius_mm = 100.0
  drawn.backplate.radius_mm = mm(radius)
  drawn.backplate.holes = holes
  drawn
}

test "a backplate fits the foil just when its decimals say so" (size: u16, shrink: u8, grow: u8) {
  (plate, room) = (1 + Int(size), each(-1, 0, 1))
  var drawn = on_plate(plate, [])
  drawn.foil.radius_mm = mm(plate + Int(grow) + 1 + Int(shrink) + room)
  drawn.tolerances.foil_radius_mm = range(mm(1 + Int(shrink)), 0.0)
  drawn.tolerances.backplate_radius_mm = range(0.0, mm(Int(grow)))
  expect (solve_all(drawn, 10) succeeds) == (room >= 0)
}

test "holes fit just when their decimals leave metal around them" (place: u16, a: u8, b: u8) {
  (at, radius, other, room) = (600 + Int(place), 1 + Int(a), 2 + Int(b), each(-1, 0, 1))
  hole = circle(mm(at), 1, mm(2 * radius))
  neighbor = circle(mm(at + radius + room + other), 1, mm(2 * other))
  by_the_edge = on_plate(at + radius + room, [hole])
  by_another = on_plate(99_000, [hole, neighbor])
  in_a_hexagon = on_plate(99_000, [circle(mm(other + room), 6, mm(other))])
  var grown = on_plate(at + radius + other + room, [hole])
  grown.tolerances.hole_diameter_mm = range(0.0, mm(2 * other))
  for drawn in [by_the_edge, by_another, in_a_hexagon, grown] {
    expect (check_all(drawn) succeeds) == (room > 0)
  }
}
