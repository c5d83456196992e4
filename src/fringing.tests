import ./backplate { ProfilePoint }
import ./samples { Sketch, plain_disc, profiled }

fn Capsule.fringing(self) -> F64 { estimate(self, @rings(200)) }

test "fringing is nothing for a plain disc, and fills in holes that are narrower than the gap" {
  var capsule = plain_disc()
  expect capsule.fringing().is_near(0.0, 1e-15)

  // These take a hundredth of the plate.
  capsule.gap_um = 200.0
  capsule.backplate.holes = [HoleCircle { circle_radius_mm: 3.0, count: 81, diameter_mm: 0.1 }]
  expect capsule.fringing().is_near((1.0 / 0.99).sqrt() - 1.0, 1e-12)
}

test "fringing counts every circle of holes" {
  var capsule = Capsule { ..plain_disc(), gap_um: 200.0 }
  for circle_radius_mm in [2.0, 3.0, 4.0] {
    capsule.backplate.holes.push(HoleCircle { circle_radius_mm, count: 81, diameter_mm: 0.1 })
  }

  expect capsule.fringing().is_near((1.0 / 0.97).sqrt() - 1.0, 1e-12)

  // At this gap the field reaches halfway to each hole's center, and leaves a quarter of it open.
  capsule.gap_um = 25.0 * pi / 2.0
  expect capsule.fringing().is_near(((1.0 - 0.03 / 4.0) / 0.97).sqrt() - 1.0, 1e-12)
}

test "fringing is the same whether the plate ends or drops far away" (sketch: Sketch, skirt: u8) {
  var ended = sketch.capsule()
  ended.backplate.radius_mm = 3.4
  last = ended.backplate.profile[3]
  var dropped = copy ended
  dropped.backplate.radius_mm = 3.41 + F64(skirt) / 255.0
  dropped.backplate.profile = ended.backplate.profile + [
    ProfilePoint { ..last, radius_mm: 3.4 },
    ProfilePoint { radius_mm: 3.401, depth_um: 20_000.0 },
  ]
  expect dropped.fringing().is_near(ended.fringing(), 3e-4)
}

test "fringing owes nothing to depth that's drilled away" (depth: u16, gap: u8) {
  var drilled = profiled([(0.0, F64(depth)), (0.9, 0.0)]), level = plain_disc()
  hole = HoleCircle { circle_radius_mm: each(0.0, 0.05), count: 1, diameter_mm: 2.0 }
  (drilled.gap_um, level.gap_um) = (1.0 + F64(gap), 1.0 + F64(gap))
  drilled.backplate.holes = [hole]
  level.backplate.holes = [hole]
  expect drilled.fringing().is_near(level.fringing(), 1e-12)
}

// These errors come from solving Laplace's equation on a grid of 1.25 µm, under a flat foil.
test "fringing at a step or a bevel is close to that of the full field" {
  (width_mm, depth_um, error) = each(
    (0.00001, 450.0, 0.0393),
    (0.00001, 50.0, 0.0100),
    (0.00001, 10.0, 0.0010),
    (0.45, 450.0, 0.0162),
  )
  var boss = profiled([(0.7, 0.0), (0.7 + width_mm, depth_um)])
  boss.gap_um = 50.0
  boss.foil_radius_mm = 1.5
  boss.backplate.radius_mm = 1.5
  expect boss.fringing().is_near(error, 0.0025)
}
