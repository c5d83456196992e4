import ./backplate { Backplate }
import ./capsule { Capsule }
import ./samples { plain_disc }

test "with no voltage the foil is flat and stable" {
  shape = settle(plain_disc().rings(50), 0.0, 0.0, :drive) else panic("it's in balance")
  expect shape.deflections.all(deflection => deflection.value == 0.0) and shape.is_stable()
}

// The attraction of 1 V across 20 µm, which hardly changes the gap.
const weak_pull = permittivity / (2.0 * 20e-6 * 20e-6)

test "a weak pull bows the foil into a parabola" {
  rings = plain_disc().rings(200)
  shape = settle(rings, 0.0, 1.0, :drive) else panic("1 V is far below collapse")
  for i, ring in rings {
    expected = weak_pull * (4.5e-3 * 4.5e-3 - ring.radius * ring.radius) / (4.0 * 3000.0)
    expect shape.deflections[i].value.is_near(expected, 1e-4 * shape.center())
  }
}

test "a backplate of half the radius pulls the center by the closed form" {
  capsule = Capsule { ..plain_disc(), backplate: Backplate { radius_mm: 2.25 } }
  shape = settle(capsule.rings(200), 0.0, 1.0, :drive) else panic("1 V is far below collapse")
  expected = weak_pull * 2.25e-3 * 2.25e-3 / (4.0 * 3000.0) * (1.0 + 2.0 * (2.0).ln())
  expect (shape.center() / expected).is_near(1.0, 1e-4)
}

test "of the two shapes that balance at one voltage, only the shallow one is stable" {
  rings = plain_disc().rings(200)
  shallow = settle(rings, 4e-6, 400.0 * 400.0, :drive) else panic("the guess is close")
  deep = settle(rings, 14e-6, 400.0 * 400.0, :drive) else panic("the guess is close")
  expect shallow.center() < 5e-6 and shallow.is_stable()
  expect deep.center() > 13e-6 and not deep.is_stable()
}

test "nothing balances beyond collapse, or through the backplate" {
  rings = plain_disc().rings(50)
  expect settle(rings, F64(each(0..20)) * 1e-6, 500.0 * 500.0, :drive) is none
  expect settle(rings, 21e-6, 1.0, :ring(0, 21e-6)) is none
}
