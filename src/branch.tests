import ./amounts { NonNegative }
import ./backplate { HoleCircle }
import ./balance { permittivity }
import ./capsule { RingCount }
import ./plain_model { Grid }
import ./samples { Sketch, plain_disc, profiled }

// On the unit disc, the equation Δu = λ/(1 + u)² is known to turn at λ = 0.78923, u(0) = -0.4443.
fn disc_turn(count: RingCount) -> (F64, F64) {
  turn = turning_point(plain_disc().rings(count))
  lambda = permittivity * turn.drive * (4.5e-3).powi(2) / (2.0 * 3000.0 * (20e-6).powi(3))
  (lambda, turn.center() / 20e-6)
}

test "a plain disc turns where the literature says" {
  (lambda, center) = disc_turn(1000)
  expect lambda.is_near(0.78923, 1e-5) and center.is_near(0.4443, 1e-4)
}

test "twice the rings leave a quarter of the error" {
  exact = disc_turn(3200).0
  expect ((disc_turn(50).0 - exact) / (disc_turn(100).0 - exact)).is_near(4.0, 0.6)
}

test "a plain solver rests just below the pull-in voltage, and collapses just above" (
  sketch: Sketch,
) {
  capsule = sketch.capsule()
  pull_in = turning_point(capsule.rings(100)).voltage()
  grid = Grid(capsule)
  expect grid.relax(0.998 * pull_in) is not none
  expect grid.relax(1.002 * pull_in) is none
}

test "the shape at a voltage is where a plain solver comes to rest" (sketch: Sketch, level: u8) {
  capsule = sketch.capsule()
  rings = capsule.rings(100)
  voltage = turning_point(rings).voltage() * (F64(level) + 0.001) / 280.0
  rest = Grid(capsule).relax(voltage) else panic("it's below pull-in")
  expect (shape_at(rings, voltage).center() / rest.center).is_near(1.0, 0.003)
}

fn expect_one_turn(rings: [Ring]) {
  points = curve(rings)
  stable = points.count(point => point.is_stable)
  expect 2 < stable < points.size
  expect points[..stable].all(point => point.is_stable)
  expect every i in 1..stable { points[i - 1].voltage < points[i].voltage }
  expect points[stable - 1].voltage == turning_point(rings).voltage()
  expect points[stable..].all(point => point.voltage < points[stable - 1].voltage)
  expect points.find_where(point => point.narrowest_gap < points[stable - 1].narrowest_gap / 4.0)
    == points.size - 1
}

test "the curve rises stably to the turning point, and falls back unstably" (sketch: Sketch) {
  expect_one_turn(sketch.capsule().rings(30))
}

test "the turn is listed once, even if a step lands on it" {
  sketch = Sketch {
    tension: 0,
    gap: 4,
    plate: 4,
    depths: [1, 5, 5, 1],
    holes: 0,
    has_center_hole: false,
  }

  expect_one_turn(sketch.capsule().rings(30))
}

fn ridge_by_the_clamp(floor_um: NonNegative) -> List<Ring> {
  profiled([(4.1, floor_um), (4.101, 0.0), (4.3, 0.0), (4.301, floor_um)]).rings(100)
}

test "the turn is followed where a ridge by the clamp pulls in" {
  expect_one_turn(ridge_by_the_clamp(each(80.0, 2000.0)))
}

// The floor has to be near enough to pull, so that it lets go as the voltage falls.
test "the branch is followed where the center moves back" {
  centers = curve(ridge_by_the_clamp(80.0)).map(point => point.center)
  expect any i in 1..centers.size { centers[i] < centers[i - 1] }
}

test "the turn is followed on a knife edge, a needle, and a wall as steep as can be written" {
  expect_one_turn(profiled([(2.0, 1e3), (2.001, 0.0), (2.002, 1e3)]).rings(50))
  expect_one_turn(profiled([(0.0, 0.0), (0.5, 1e6)]).rings(50))
  expect_one_turn(profiled([(2.0, 100.0), ((2.0).nextafter(3.0), 0.0)]).rings(50))
}

test "a foil with nothing to pull it is unsolved, and gets no pull-in voltage" {
  rings = plain_disc().rings(10).map(ring => Ring { ..ring, electrode: none })
  expect turning_point(rings) fails Unsolved {}
}

test "the curve has no long jump in voltage, even at its start" {
  voltages = curve(plain_disc().rings(50)).map(point => point.voltage)
  expect every i in 1..voltages.size { (voltages[i] - voltages[i - 1]).abs() < 25.0 }
}

test "with no voltage, the narrowest gap is the drawn one, wherever the plate is highest" {
  var drilled = profiled([(0.0, 0.0), (2.0, 8.0)])
  drilled.backplate.holes = [HoleCircle { circle_radius_mm: 0.0, count: 1, diameter_mm: 1.0 }]
  for (capsule, gap) in [
    (profiled([(0.0, 0.0), (4.5, 50.0)]), 20e-6),
    (profiled([(0.0, 50.0), (4.5, 0.0)]), 20e-6),
    (profiled([(1.0, 50.0), (2.0, 1.0), (3.0, 50.0)]), 21e-6),
    (profiled([(0.0, 50.0), (9.0, 0.0)]), 45e-6),  // The plate's edge cuts this profile in half.
    (drilled, 22e-6),
  ] {
    rings = capsule.rings(10)
    expect narrowest_gap(rings, flat(rings)).is_near(gap, 1e-18)
  }
}

test "the narrowest gap stays open over a knife edge" {
  rings = profiled([(2.0, 1e3), (2.001, 0.0), (2.002, 1e3)]).rings(each(10, 50))
  expect curve(rings).all(point => point.narrowest_gap > 0.0)
}

test "the curve ends where the foil reaches the tip of a needle" {
  rings = profiled([(0.0, 0.0), each((0.001, 100.0), (0.01, 1e6))]).rings(each(10, 50, 200))
  points = curve(rings)
  expect points.all(point => point.is_stable and point.narrowest_gap > 0.0)
  expect every i in 1..points.size { points[i - 1].voltage < points[i].voltage }
  expect points.last() is some(last)
    and last.voltage == turning_point(rings).voltage()
    and last.center.is_near(20e-6, 1e-11)
}

test "where the plate is highest at the clamp, the foil never narrows the gap there" {
  rings = profiled([(0.0, 50.0), (4.5, 0.0)]).rings(10)
  expect narrowest_gap(rings, shape_at(rings, 500.0)).is_near(20e-6, 1e-18)
}
