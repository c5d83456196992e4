// Follows the balanced shapes from the flat foil, through the turning point where it pulls in.
//
// Each step prescribes the movement of whichever ring is closing its gap fastest, and solves for
// the voltage. That ring keeps moving where the voltage turns back, so the turn is like any other
// step.
import ./balance { Shape, settle }
import ./capsule { Ring }

// A stride is the share of its remaining gap that the fastest ring closes in one step.
const longest_stride = 0.08
const curve_stride = 0.02

// The voltage is flat at the turning point, so its error there is about the square of this.
const shortest_stride = 1e-6

// Far more than any branch takes, unless rounding has stopped it from moving.
const max_steps = 10_000

// The solver lost the solution, so nothing is known about the capsule.
pub data Unsolved {}

// Whether a shape is on the stable branch, which ends at the turn or where the foil meets the
// metal. A ring is only pulled at its middle, so it can reach a sharp peak before the turn.
pub fn is_viable(rings: [Ring], shape: Shape) -> Bool {
  shape.is_stable() and narrowest_gap(rings, shape) > 0.0
}

// The last shape on the stable branch, whose voltage is the pull-in voltage.
pub fn turning_point(rings: [Ring]) -> Shape {
  claim if succeeds { is_viable(rings, result) }

  climb(rings, F64.infinity())
}

// The stable shape at a voltage that is below pull-in.
pub fn shape_at(rings: [Ring], voltage: F64) -> Shape {
  claim if succeeds { is_viable(rings, result) }

  drive = voltage * voltage
  below = climb(rings, drive)
  shape = settle(rings, below.center(), drive, :drive) else fail Unsolved {}
  if not is_viable(rings, shape) { fail Unsolved {} }
  shape
}

pub data CurvePoint { voltage: F64, center: F64, narrowest_gap: F64, is_stable: Bool }

// The points from the flat foil to the turning point, and on down the unstable branch until the
// narrowest gap is a quarter of what it was at the turn, or the foil meets the metal.
pub fn curve(rings: [Ring]) -> List<CurvePoint> {
  turn = turning_point(rings)
  last_gap = narrowest_gap(rings, turn) / 4.0
  var shape = flat(rings), points: List<CurvePoint> = [curve_point(rings, shape)]
  for taken in 0..max_steps {
    // Deflection starts as the voltage squared, so strides that grow keep the voltages evenly
    // spaced.
    next = step(rings, shape, curve_stride * min(F64(2 * taken + 1) / 50.0, 1.0))
    if shape.is_stable() and not is_viable(rings, next) { points.push(curve_point(rings, turn)) }
    gap = narrowest_gap(rings, next)
    if gap <= 0.0 { return points }

    // A step can happen to land on the turn, which has its own point.
    if not next.drive.is_near(turn.drive, 1e-9 * turn.drive) {
      points.push(curve_point(rings, next))
    }

    if gap < last_gap { return points }
    shape = next
  }

  fail Unsolved {}
}

fn curve_point(rings: [Ring], shape: Shape) -> CurvePoint {
  CurvePoint {
    voltage: shape.voltage(),
    center: shape.center(),
    narrowest_gap: narrowest_gap(rings, shape),
    is_stable: shape.is_stable(),
  }
}

// The least distance from the foil to the backplate's metal. That's often at a crest or an edge of
// the plate, which is where two rings meet.
pub fn narrowest_gap(rings: [Ring], shape: Shape) -> F64 {
  var narrowest = F64.infinity()
  for i, ring in rings {
    electrode = ring.electrode else continue
    at_middle = electrode.gap - shape.deflections[i].value
    at_edge = min(
      electrode.inner_gap - edge_deflection(rings, shape, i),
      electrode.outer_gap - edge_deflection(rings, shape, i + 1),
    )

    narrowest = min(narrowest, min(at_middle, at_edge))
  }

  narrowest
}

// Edge 0 is the center, and the last is the clamp.
fn edge_deflection(rings: [Ring], shape: Shape, edge: Int) -> F64 {
  if edge == 0 { return shape.center() }
  if edge == rings.size { return 0.0 }
  (inner, outer) = (shape.deflections[edge - 1].value, shape.deflections[edge].value)
  inner + (outer - inner) * rings[edge - 1].width / (rings[edge - 1].width + rings[edge].width)
}

fn flat(rings: [Ring]) -> Shape { settle(rings, 0.0, 0.0, :drive) else fail Unsolved {} }

// Climbs the stable branch until it ends, or the drive would pass the limit.
fn climb(rings: [Ring], max_drive: F64) -> Shape {
  claim if succeeds { is_viable(rings, result) }

  var shape = flat(rings), stride = longest_stride
  if not is_viable(rings, shape) { fail Unsolved {} }
  for _ in 0..max_steps {
    next = step(rings, shape, stride)
    if next.drive <= max_drive and is_viable(rings, next) { shape = next } else { stride /= 2.0 }
    if stride < shortest_stride { return shape }
  }

  fail Unsolved {}
}

// Moves along the branch by the stride, or by less where it bends too sharply for that.
fn step(rings: [Ring], from: Shape, stride: F64) -> Shape {
  if stride < shortest_stride { fail Unsolved {} }
  try_step(rings, from, stride) else step(rings, from, stride / 2.0)
}

fn try_step(rings: [Ring], from: Shape, stride: F64) -> Shape? {
  // This is the direction that leaves the clamp in place.
  (center_speed, drive_speed) = (-from.at_clamp.by_drive, from.at_clamp.by_center)
  var leader = 0, leader_speed = 0.0, fastest = 0.0
  for i, deflection in from.deflections {
    electrode = rings[i].electrode else continue
    speed = from.speed(i)
    closing = speed.abs() / (electrode.gap - deflection.value)
    if closing > fastest { (leader, leader_speed, fastest) = (i, speed, closing) }
  }

  distance = stride / fastest
  next = try settle(
    rings,
    from.center() + distance * center_speed,
    from.drive + distance * drive_speed,
    :ring(leader, from.deflections[leader].value + distance * leader_speed),
  )

  // A shape that's much further off than was predicted may be on another part of the branch.
  if is_within(rings, from, next, 2.0 * stride) { next } else { none }
}

fn is_within(rings: [Ring], from: Shape, to: Shape, stride: F64) -> Bool {
  for i, ring in rings {
    electrode = ring.electrode else continue
    before = from.deflections[i].value
    if (to.deflections[i].value - before).abs() > stride * (electrode.gap - before) { return false }
  }

  true
}
