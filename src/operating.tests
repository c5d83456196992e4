import math { pi }
import ./amounts { Positive }
import ./backplate { HoleCircle }
import ./plain_model { Grid, Rest }
import ./samples { Sketch, plain_disc, profiled }

fn point_at(capsule: Capsule, bias: F64) -> OperatingPoint {
  solve(capsule, bias, 200).point else panic("the bias is below pull-in")
}

test "at a low bias a plain disc has the textbook capacitance and sensitivity" {
  bias = each(0.000001, 1.0)
  point = point_at(plain_disc(), bias)
  parallel_plates = permittivity * pi * 4.5e-3 * 4.5e-3 / 20e-6
  expect (point.flat_capacitance / parallel_plates).is_near(1.0, 1e-12)
  expect (point.capacitance / parallel_plates).is_near(1.0, 1e-5)
  textbook = bias * 4.5e-3 * 4.5e-3 / (8.0 * 3000.0 * 20e-6)
  expect (point.sensitivity / textbook).is_near(1.0, 1e-4)
}

test "there's an operating point right up to pull-in, and none from there on" (sketch: Sketch) {
  capsule = sketch.capsule()
  turn = branch.turning_point(capsule.rings(20))
  for share in [0.5, 0.999, 0.999999, 0.999999998] {
    expect solve(capsule, share * turn.voltage(), 20).point is some(point)
      and point.shape.center() < turn.center()
      and point.capacitance > point.flat_capacitance
      and point.sensitivity > 0.0
      and point.sensitivity.is_finite()
  }

  for share in [1.0, 1.000000001, 1.5, 1000.0] {
    expect solve(capsule, share * turn.voltage(), 20).point is none
  }
}

// Presses on the plain model's foil, and finds the voltage that keeps its charge.
fn measured_sensitivity(capsule: Capsule, bias: F64) -> F64 {
  grid = Grid(capsule)
  stray = capsule.stray_capacitance_pf * 1e-12
  pressure = 0.1
  quiet = grid.relax(bias) else panic("the bias is below pull-in")
  var voltage = bias, pressed: Rest = quiet
  for _ in 0..30 {
    pressed = grid.relax(voltage, pressure) else panic("the sound is faint")
    voltage = (voltage + bias * (quiet.capacitance + stray) / (pressed.capacitance + stray)) / 2.0
  }

  swept = pressed.swept_volume - quiet.swept_volume
  behind = if capsule.back_volume_mm3 is some(volume) {
    141_855.0 * swept / (volume * 1e-9)
  } else {
    0.0
  }

  (bias - voltage) / (pressure + behind)
}

test "capacitance and sensitivity are what a plain solver measures" (
  sketch: Sketch,
  stray: u8,
  cavity: u8?,
) {
  back_volume_mm3: Positive? = if cavity is some(size) { Positive(20.0 + F64(size)) } else { none }
  capsule = Capsule { ..sketch.capsule(), stray_capacitance_pf: F64(stray) / 10.0, back_volume_mm3 }
  bias = 0.8 * solve(capsule, 1.0, 20).pull_in
  point = point_at(capsule, bias)
  rest = Grid(capsule).relax(bias) else panic("the bias is below pull-in")
  expect (point.capacitance / rest.capacitance).is_near(1.0, 0.003)
  expect (point.sensitivity / measured_sensitivity(capsule, bias)).is_near(1.0, 0.003)
}

test "a peak that's drilled away plays no part, even if the hole is off center" {
  hole = HoleCircle { circle_radius_mm: each(0.0, 0.001, 0.3), count: 1, diameter_mm: 2.0 }
  var peaked = profiled([(0.5, 0.0), (0.6, 100.0)]), level = profiled([(0.0, 100.0)])
  peaked.backplate.holes = [hole]
  level.backplate.holes = [hole]
  expect solve(peaked, 200.0, 200).pull_in == solve(level, 200.0, 200).pull_in
}
