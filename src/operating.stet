// What a capsule does at its bias voltage, in SI units.
import ./balance { Shape, Varying, cancel, permittivity }
import ./branch
import ./capsule { Capsule, Ring, RingCount }
import ./fringing

// The adiabatic stiffness of air at one atmosphere, in Pa.
const bulk_modulus = 1.4 * 101_325.0

// A bias within this share of the pull-in voltage can't be told from it, and counts as collapse.
const pull_in_uncertainty = 1e-9

// A capsule that collapses has no operating point, and so no sensitivity.
pub data Solution { pull_in: F64, edge_estimate: F64, point: OperatingPoint? }

pub type OperatingPoint {
  pub readonly rings: List<Ring>,
  pub readonly shape: Shape,
  pub readonly flat_capacitance: F64,
  pub readonly capacitance: F64,
  pub readonly sensitivity: F64,  // In V/Pa.
}
  claim @shape.is_stable() and branch.narrowest_gap(@rings, @shape) > 0.0

pub fn solve(capsule: Capsule, bias: F64, ring_count: RingCount) -> Solution {
  claim if succeeds and result.point is not none { bias < result.pull_in }
  claim if succeeds { (result.point is not none) == holds(result.pull_in, bias) }
  claim if succeeds {
    identical(result.pull_in, branch.turning_point(capsule.rings(ring_count)).voltage())
  }

  claim if succeeds {
    identical(
      result.edge_estimate,
      fringing.edge_estimate(
        capsule,
        capsule.rings(ring_count),
        branch.turning_point(capsule.rings(ring_count)),
      ),
    )
  }

  rings = capsule.rings(ring_count)
  turn = branch.turning_point(rings)
  pull_in = turn.voltage()
  edge_estimate = fringing.edge_estimate(capsule, rings, turn)
  if not holds(pull_in, bias) { return Solution { pull_in, edge_estimate, point: none } }

  shape = branch.shape_at(rings, bias)
  point = OperatingPoint {
    flat_capacitance: rings
      .filter_map(ring => ring.electrode)
      .sum(metal => permittivity * metal.area / metal.gap),
    capacitance: capacitance(rings, shape).value,
    sensitivity: sensitivity(capsule, rings, shape),
    rings,
    shape,
  }

  Solution { pull_in, edge_estimate, point }
}

// Whether the foil stays off the backplate at this bias.
pub fn holds(pull_in: F64, bias: F64) -> Bool {
  // Only a bias that really is at the brink is turned away.
  claim if 0.0 < bias <= 0.999_999_998 * pull_in and 1e-6 <= pull_in <= 1e30 { result }

  bias < pull_in and not bias.is_near(pull_in, pull_in_uncertainty * pull_in)
}

fn capacitance(rings: [Ring], shape: Shape) -> Varying {
  var total = Varying {}
  for i, deflection in shape.deflections {
    electrode = rings[i].electrode else continue
    clearance = electrode.gap - deflection.value
    of_ring = permittivity * electrode.area / clearance
    total.value += of_ring
    total.add_slopes(deflection, of_ring / clearance)
  }

  total
}

// The fall in open-circuit voltage for each pascal of sound. The bias comes through a resistor so
// large that the charge stays fixed.
fn sensitivity(capsule: Capsule, rings: [Ring], shape: Shape) -> F64 {
  active = capacitance(rings, shape)
  voltage = shape.voltage()
  var charge = Varying {
    by_drive: (active.value + capsule.stray_capacitance_pf * 1e-12) / (2.0 * voltage),
  }

  charge.add_slopes(active, voltage)

  // One pascal across the foil has to leave both the clamp and the charge as they were.
  (center_change, drive_change) =
    cancel(shape.at_clamp, shape.at_clamp.by_pressure, charge, charge.by_pressure)
  voltage_fall = -drive_change / (2.0 * voltage)
  back_volume_mm3 = capsule.back_volume_mm3 else return voltage_fall

  // The sound has to supply that pascal, and also the pressure of the air that's squeezed behind.
  var volume = Varying {}
  for i, deflection in shape.deflections { volume.add_slopes(deflection, rings[i].area) }
  swept = volume.by_center * center_change + volume.by_drive * drive_change + volume.by_pressure
  voltage_fall / (1.0 + bulk_modulus * swept / (back_volume_mm3 * 1e-9))
}
