import ./samples { circle }

fn drilled(take holes: List<HoleCircle>) -> Backplate { Backplate { radius_mm: 4.0, holes } }

test "the profile is straight between its points and level outside them" {
  plate = Backplate {
    radius_mm: 4.0,
    profile: [
      ProfilePoint { radius_mm: 1.0, depth_um: 6.0 },
      ProfilePoint { radius_mm: 3.0, depth_um: 2.0 },
    ],
  }

  expect [0.0, 1.0, 1.5, 3.0, 4.0].map(radius => plate.depth_um(radius))
    == [6.0, 6.0, 5.0, 2.0, 2.0]
  expect drilled([]).depth_um(2.0) == 0.0
}

test "two unit discs through each other's centers share the known lens" {
  expect shared_area(1.0, 1.0, 1.0).is_near(1.228369698608757, 1e-14)
}

test "however the plate is cut up, the metal adds up to the plate less its holes" {
  plate = drilled([circle(0.0, 1, 1.0), circle(2.0, 6, 0.8), circle(3.3, 40, 0.01)])
  count = each(1, 7, 500)
  width = 4.0 / F64(count)
  areas = List.filled_by(count, i => plate.metal_area_mm2(F64(i) * width, F64(i + 1) * width))
  expect areas.all(area => area > -1e-12)
  expect areas.sum().is_near(pi * (16.0 - 0.25 - 6.0 * 0.16 - 40.0 * 0.000025), 1e-10)
  expect plate.inner_radius_mm() == 0.5
}

test "holes that can't be drilled are refused" {
  expect drilled([circle(3.5, 6, 1.0)]).flaw() == "holes[0] reaches the backplate's edge"
  expect drilled([circle(1.0, 6, 1.01)]).flaw() == "the holes of holes[0] run into each other"
  expect drilled([circle(0.0, 2, 0.1)]).flaw() == "the holes of holes[0] run into each other"
  expect drilled([circle(1.0, 6, 0.99)]).flaw() is none
  expect drilled([circle(2.0, 6, 0.8), circle(2.5, 6, 0.8)]).flaw() is not none
  expect drilled([circle(2.0, 6, 0.8), circle(2.5, 6, 0.8, 30.0)]).flaw() is none
}

test "a flaw is found in any circle or pair of circles, and touching counts" {
  sound: List<HoleCircle> = [circle(0.0, 1, 0.5), circle(1.5, 4, 0.5), circle(3.0, 4, 0.5)]
  expect drilled(sound).flaw() is none
  expect drilled(sound + [circle(3.75, 1, 0.5)]).flaw() == "holes[3] reaches the backplate's edge"
  expect drilled(sound + [circle(0.75, 12, 0.5)]).flaw()
    == "the holes of holes[3] run into each other"
  for i, touched in sound {
    expect drilled(sound + [circle(touched.circle_radius_mm + 0.5, 1, 0.5)]).flaw()
      == "holes[3] runs into holes[{i}] (first_hole_deg turns a circle of holes)"
  }
}

type FewHoles = Int where 1 <= it <= 12

fn HoleCircle.centers(self) -> List<(F64, F64)> {
  List.filled_by(@count, i => {
    angle = (@first_hole_deg + 360.0 * F64(i) / F64(@count)).to_radians()
    (@circle_radius_mm * angle.cos(), @circle_radius_mm * angle.sin())
  })
}

test "two circles collide just when some pair of their holes does" (
  m: FewHoles,
  n: FewHoles,
  turn: i8,
) {
  inner = circle(2.0, m, 0.5, 10.0)
  outer = circle(2.3, n, 0.3, F64(turn))
  collides = inner.centers().any(a => outer.centers().any(b => (a.0 - b.0).hypot(a.1 - b.1) <= 0.4))
  expect inner.runs_into(outer) == collides
}
