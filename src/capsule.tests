import math { pi }
import ./samples { Sketch, plain_disc, profiled }

test "the rings cover the foil, and their electrodes cover the metal" (sketch: Sketch) {
  capsule = sketch.capsule()
  plate = capsule.backplate
  rings = capsule.rings(30)
  drilled = plate.holes.sum(holes => F64(holes.count) * holes.diameter_mm.powi(2) / 4.0)
  metal = pi * (plate.radius_mm.powi(2) - drilled) * 1e-6

  expect rings.size >= 30
  expect every i in 1..rings.size { rings[i - 1].radius < rings[i].radius }
  expect rings.sum(ring => ring.area).is_near(pi * 4.5e-3 * 4.5e-3, 1e-16)
  expect rings.sum(ring => ring.electrode?.area else 0.0).is_near(metal, 1e-16)
}

test "a ridge much narrower than a ring is still seen, up to its crest" {
  ridged = profiled([(2.0, 100.0), (2.001, 0.0), (2.002, 100.0)])
  narrowest = ridged.rings(200).filter_map(ring => ring.electrode?.gap).min_by(gap => gap)
  expect narrowest is some(gap) and 20e-6 < gap < 20.2e-6
}

test "a backplate can be as wide as the foil, and no wider" {
  expect plain_disc().flaw() is none
  expect Capsule { ..plain_disc(), foil_radius_mm: 4.49 }.flaw()
    == "the backplate is wider than the foil"
}

test "no ring straddles a point of a long profile, and each has nearly one gap" (depths: [u8; 9]) {
  capsule = profiled(List.filled_by(9, i => (0.1 + 0.49 * F64(i), F64(depths[i]))))
  for ring in capsule.rings(200) {
    inner_mm = (ring.radius - ring.width / 2.0) * 1e3
    outer_mm = (ring.radius + ring.width / 2.0) * 1e3
    expect not capsule.backplate.profile.any(
      point => inner_mm + 1e-12 < point.radius_mm < outer_mm - 1e-12
    )
    expect (capsule.gap_um_at(outer_mm) / capsule.gap_um_at(inner_mm)).is_near(1.0, 0.015 + 1e-9)
  }
}
