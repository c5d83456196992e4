import math { pi }
import ./amounts { Positive }
import ./backplate { HoleCircle }
import ./plain_model { Grid, Rest }
import ./samples { Sketch, half_inch, plain_disc, profiled }

fn point_at(capsule: Capsule, bias: F64, ring_count: RingCount = 200) -> OperatingPoint {
  solve(capsule, bias, ring_count).point else panic("the bias is below pull-in")
}

test "at a low bias a plain disc has the textbook capacitance and sensitivity" {
  bias = each(0.000001, 1.0)
  point = point_at(plain_disc(), bias)
  parallel_plates = permittivity * pi * 4.5e-3 * 4.5e-3 / 20e-6
  expect (point.flat_capacitance / parallel_plates).is_near(1.0, 1e-12)
  expect (point.capacitance / parallel_plates).is_near(1.0, 1e-5)
  textbook = bias * 4.5e-3 * 4.5e-3 / (8.0 * 3000.0 * 20e-6)
  expect (point.sensitivity / textbook).is_near(1.0, 1e-4)
}

test "there's an operating point right up to pull-in, and none from there on" (sketch: Sketch) {
  capsule = sketch.capsule()
  turn = branch.turning_point(capsule.rings(20))
  for share in [0.5, 0.999, 0.999999, 0.999999998] {
    expect solve(capsule, share * turn.voltage(), 20).point is some(point)
      and point.shape.center() < turn.center()
      and point.capacitance > point.flat_capacitance
      and point.sensitivity > 0.0
      and point.sensitivity.is_finite()
  }

  for share in [0.9999999991, 1.0, 1.000000001, 1.5, 1000.0] {
    expect solve(capsule, share * turn.voltage(), 20).point is none
  }
}

// On the unstable branch the foil would move back as the bias rose. This doesn't ask `is_stable`.
test "more bias draws every ring of the offered shape closer, up to pull-in" (depths: [u8; 3]) {
  capsule = profiled([(0.0, F64(depths[0])), (3.0, F64(depths[1])), (3.1, F64(depths[2]))])
  pull_in = solve(capsule, 1.0, 20).pull_in
  shares = [0.5, 0.99, 0.9999, 0.999999, 0.99999999]
  shapes = shares.map(share => point_at(capsule, share * pull_in, 20).shape)
  for i in 1..shapes.size {
    expect every ring, deflection in shapes[i].deflections {
      deflection.value > shapes[i - 1].deflections[ring].value
    }

    expect shapes[i].at_clamp.value.abs() <= 1e-11 * shapes[i].center()
  }
}

// Presses on the plain model's foil, and finds the voltage that keeps its charge.
fn measured_sensitivity(capsule: Capsule, bias: F64) -> F64 {
  grid = Grid(capsule)
  stray = capsule.stray_capacitance_pf * 1e-12
  pressure = 0.1
  quiet = grid.relax(bias) else panic("the bias is below pull-in")
  var voltage = bias, pressed: Rest = quiet
  for _ in 0..30 {
    pressed = grid.relax(voltage, pressure) else panic("the sound is faint")
    voltage = (voltage + bias * (quiet.capacitance + stray) / (pressed.capacitance + stray)) / 2.0
  }

  swept = pressed.swept_volume - quiet.swept_volume
  behind = if capsule.back_volume_mm3 is some(volume) {
    141_855.0 * swept / (volume * 1e-9)
  } else {
    0.0
  }

  (bias - voltage) / (pressure + behind)
}

test "capacitance and sensitivity are what a plain solver measures" (
  sketch: Sketch,
  stray: u8,
  cavity: u8?,
) {
  back_volume_mm3: Positive? = if cavity is some(size) { Positive(20.0 + F64(size)) } else { none }
  capsule = Capsule { ..sketch.capsule(), stray_capacitance_pf: F64(stray) / 10.0, back_volume_mm3 }
  bias = 0.8 * solve(capsule, 1.0, 20).pull_in
  point = point_at(capsule, bias)
  rest = Grid(capsule).relax(bias) else panic("the bias is below pull-in")
  expect (point.capacitance / rest.capacitance).is_near(1.0, 0.003)
  expect (point.sensitivity / measured_sensitivity(capsule, bias)).is_near(1.0, 0.003)
}

test "a peak that's drilled away plays no part, even if the hole is off center" {
  hole = HoleCircle { circle_radius_mm: each(0.0, 0.001, 0.3), count: 1, diameter_mm: 2.0 }
  var peaked = profiled([(0.5, 0.0), (0.6, 100.0)]), level = profiled([(0.0, 100.0)])
  peaked.backplate.holes = [hole]
  level.backplate.holes = [hole]
  expect solve(peaked, 200.0, 200).pull_in == solve(level, 200.0, 200).pull_in
}

test "a bias that draws the foil onto the tip of a needle gets no operating point" {
  needle = profiled([(0.0, 0.0), (0.001, 100.0)])

  // The floor around it draws the center down to the tip, 20 µm away, at 5,430.5 V.
  expect point_at(needle, 5425.0).shape.center().is_near(19.95e-6, 0.05e-6)
  expect solve(needle, 5435.0, each(10, 200)).point is none
}

// A peak at the center is a needle, and anywhere else it's a knife edge.
data Peak { tenths_mm: u8?, sharpness: u8, floor_um: u8 }

fn Peak.radius_mm(self) -> F64 {
  @tenths_mm.map(tenths => F64(1 + tenths % 40) / 10.0) else 0.0
}

fn Peak.capsule(self) -> Capsule {
  (radius, floor) = (@radius_mm(), 10.0 + F64(@floor_um))
  width = 0.1 / (2.0).powi(Int(@sharpness % 20))
  if radius == 0.0 { return profiled([(0.0, 0.0), (width, floor)]) }
  profiled([(radius - width, floor), (radius, 0.0), (radius + width, floor)])
}

fn OperatingPoint.deflection_at(self, radius: F64) -> F64 {
  next = @rings.partition_point(ring => ring.radius < radius)
  if next == 0 { return @shape.center() }
  (inner, outer) = (@shape.deflections[next - 1].value, @shape.deflections[next].value)
  share = (radius - @rings[next - 1].radius) / (@rings[next].radius - @rings[next - 1].radius)
  inner + share * (outer - inner)
}

test "an offered foil clears the highest peak, by no less than its narrowest gap" (peak: Peak) {
  capsule = peak.capsule()
  for ring_count in [10, 200] {
    pull_in = solve(capsule, 1.0, ring_count).pull_in
    for share in [0.9, 0.999, 0.999999998] {
      point = point_at(capsule, share * pull_in, ring_count)
      left = 20e-6 - point.deflection_at(peak.radius_mm() * 1e-3)
      expect left > 0.0
      expect 0.0 < branch.narrowest_gap(point.rings, point.shape) < left + 1e-15
    }
  }
}

// The errors fall as the square of the count, so 4,000 rings stand for the exact answer.
fn expect_accuracy(capsule: Capsule, pull_in_percent: F64, others_percent: F64) {
  exact_pull_in = branch.turning_point(capsule.rings(4000)).voltage()
  expect (solve(capsule, 1.0, 200).pull_in / exact_pull_in).is_near(1.0, pull_in_percent / 100.0)
  for share in [0.3, 0.9] {
    usual = point_at(capsule, share * exact_pull_in).figures()
    exact = point_at(capsule, share * exact_pull_in, 4000).figures()
    for i, figure in usual {
      expect (figure / exact[i]).is_near(1.0, others_percent / 100.0)
    }
  }
}

fn OperatingPoint.figures(self) -> List<F64> {
  narrowest_gap = branch.narrowest_gap(@rings, @shape)
  [@shape.center(), narrowest_gap, @flat_capacitance, @capacitance, @sensitivity]
}

test "200 rings are as good as README.md says for the example" {
  expect_accuracy(half_inch().nominal().capsule, 0.01, 0.01)
}

test "200 rings are as good as README.md says for a gentle profile" (sketch: Sketch) {
  expect_accuracy(sketch.capsule(), 0.01, 0.05)
}

test "200 rings are as good as README.md says for a ridge by the clamp" {
  floor_um = each(80.0, 2000.0)
  ridged = profiled([(4.1, floor_um), (4.101, 0.0), (4.3, 0.0), (4.301, floor_um)])
  expect_accuracy(ridged, 0.1, 0.2)
}
