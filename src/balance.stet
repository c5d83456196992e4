// Balances the foil's tension against the backplate's attraction, in SI units.
//
// The tension around each circle carries all the load inside it. So the center's deflection and the
// voltage fix each ring in turn, working outward, and the foil is in balance if that leaves it with
// no deflection at the clamp. However many rings there are, this is one equation in two unknowns.
import ./capsule { Ring }

pub const permittivity = 8.8594e-12  // Of air, in F/m.

// The share of the center's deflection by which a balanced shape may miss its conditions.
const accuracy = 1e-11
const max_corrections = 12

// A quantity, with its derivatives by the center's deflection, by the drive (the voltage squared)
// and by a pressure on the foil's face.
pub data Varying {
  value: F64 = 0.0,
  by_center: F64 = 0.0,
  by_drive: F64 = 0.0,
  by_pressure: F64 = 0.0,
}

pub fn Varying.add_scaled(edit self, other: Varying, factor: F64) {
  @value += factor * other.value
  @add_slopes(other, factor)
}

// Adds to the derivatives alone, as the chain rule does.
pub fn Varying.add_slopes(edit self, other: Varying, factor: F64) {
  @by_center += factor * other.by_center
  @by_drive += factor * other.by_drive
  @by_pressure += factor * other.by_pressure
}

// Only `settle` lets a Shape out of this module, so any that's seen elsewhere is in balance.
pub type Shape {
  pub readonly drive: F64,
  pub readonly deflections: List<Varying>,  // One for each ring, toward the backplate.
  pub readonly at_clamp: Varying,  // The deflection at the foil's edge, which balance makes 0.
}

pub fn Shape.center(self) -> F64 { @deflections[0].value }

pub fn Shape.voltage(self) -> F64 { @drive.sqrt() }

// How fast a ring moves as the shape goes on along its branch, which leaves the clamp in place.
// Only the ratios between rings mean anything.
pub fn Shape.speed(self, ring: Size) -> F64 {
  @deflections[ring].by_drive * @at_clamp.by_center
    - @deflections[ring].by_center * @at_clamp.by_drive
}

// Whether the foil springs back from every small disturbance. The derivatives by the center are
// positive multiples of the stiffness matrix's leading minors, so this is Sylvester's criterion.
pub fn Shape.is_stable(self) -> Bool {
  @at_clamp.by_center > 0.0 and @deflections.all(deflection => deflection.by_center > 0.0)
}

// What is held fixed while a shape settles. The drive won't do near the turning point, where two
// shapes share it.
pub type Hold = drive | ring(index: Int, deflection: F64)

// Corrects a guess by Newton's method. Returns none if the guess is too far from any balance.
pub fn settle(rings: [Ring], center: F64, drive: F64, hold: Hold) -> Shape? {
  var shape = try work_outward(rings, center, drive)
  for _ in 0..max_corrections {
    at_clamp = shape.at_clamp
    slip = match hold {
      :drive => Varying { by_drive: 1.0 }
      :ring(index, wanted) => Varying {
        ..shape.deflections[index],
        value: shape.deflections[index].value - wanted,
      }
    }

    allowed = accuracy * shape.center()
    if at_clamp.value.abs() <= allowed and slip.value.abs() <= allowed { return shape }

    (center_change, drive_change) = cancel(at_clamp, at_clamp.value, slip, slip.value)
    shape = try work_outward(rings, shape.center() + center_change, shape.drive + drive_change)
  }

  none
}

// The changes of center and drive that take these excesses off a and b, to first order.
pub fn cancel(a: Varying, a_excess: F64, b: Varying, b_excess: F64) -> (F64, F64) {
  determinant = a.by_center * b.by_drive - a.by_drive * b.by_center
  center_change = (a.by_drive * b_excess - b.by_drive * a_excess) / determinant
  drive_change = (b.by_center * a_excess - a.by_center * b_excess) / determinant
  (center_change, drive_change)
}

// Returns none if no voltage gives this drive, or the foil would meet the backplate.
fn work_outward(rings: [Ring], center: F64, drive: F64) -> Shape? {
  if not (center.is_finite() and drive.is_finite() and drive >= 0.0) { return none }
  var deflections = List<Varying>()
  deflections.reserve(rings.size)
  var deflection = Varying { value: center, by_center: 1.0 }, load = Varying {}
  for ring in rings {
    deflections.push(deflection)
    load.by_pressure += ring.area
    if ring.electrode is some(electrode) {
      clearance = electrode.gap - deflection.value
      if not (clearance > 0.0) { return none }
      pull_per_drive = permittivity * electrode.area / (2.0 * clearance * clearance)
      load.value += drive * pull_per_drive
      load.by_drive += pull_per_drive
      load.add_slopes(deflection, 2.0 * drive * pull_per_drive / clearance)
    }

    deflection.add_scaled(load, -ring.compliance)
  }

  Shape { drive, deflections, at_clamp: deflection }
}
