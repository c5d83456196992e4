// One microphone capsule, as built, and its division into rings.
import math { tau }
import ./amounts { NonNegative, Positive, exceeds }
import ./backplate { Backplate }

pub data Capsule {
  foil_radius_mm: Positive,
  tension_n_per_m: Positive,
  gap_um: Positive,  // From the flat foil to where the backplate's depth is 0.
  backplate: Backplate,
  stray_capacitance_pf: NonNegative = 0.0,
  back_volume_mm3: Positive? = none,  // With none, the air behind the foil adds no stiffness.
}

// Says why the capsule can't be built, if it can't.
pub fn Capsule.flaw(self) -> Text? {
  claim (result is none)
    == (@backplate.flaw() is none and not exceeds(@backplate.radius_mm, @foil_radius_mm))

  if exceeds(@backplate.radius_mm, @foil_radius_mm) {
    return "the backplate is wider than the foil"
  }

  @backplate.flaw()
}

// Where the foil is clamped. A backplate of the same size may come out a hair wider by rounding.
pub fn Capsule.clamp_radius_mm(self) -> F64 { max(@foil_radius_mm, @backplate.radius_mm) }

// One ring of the foil, in SI units. Its load acts at its middle radius.
pub data Ring {
  radius: F64,
  width: F64,
  area: F64,
  compliance: F64,  // How much further it moves than the next ring out, for each newton passed on.
  electrode: Electrode?,
}

// The metal that faces a ring, and how far it is from the flat foil at its middle and its edges.
pub data Electrode { area: F64, gap: F64, inner_gap: F64, outer_gap: F64 }

// The fewest rings to lay over the backplate.
pub type RingCount = Int where 10 <= it <= 100_000

// Divides the foil into rings, from the center outward.
pub fn Capsule.rings(self, count: RingCount) -> List<Ring> {
  edges = @ring_edges_mm(count)
  List.filled_by(edges.size - 1, i => {
    (inner, outer) = (edges[i], edges[i + 1])
    middle = (inner + outer) / 2.0
    next_middle = if edges.get(i + 2) is some(beyond) { (outer + beyond) / 2.0 } else { outer }
    Ring {
      radius: middle * 1e-3,
      width: (outer - inner) * 1e-3,
      area: tau * middle * (outer - inner) * 1e-6,
      compliance: (next_middle / middle).ln() / (tau * @tension_n_per_m),
      electrode: @electrode_between(inner, outer),
    }
  })
}

fn Capsule.electrode_between(self, inner_mm: F64, outer_mm: F64) -> Electrode? {
  if not @is_over_plate(inner_mm, outer_mm) { return none }
  area = @backplate.metal_area_mm2(inner_mm, outer_mm)
  if area <= 0.0 { return none }  // A sliver of a ring can round to nothing.
  Electrode {
    area: area * 1e-6,
    gap: @gap_um_at((inner_mm + outer_mm) / 2.0) * 1e-6,
    inner_gap: @gap_um_at(inner_mm) * 1e-6,
    outer_gap: @gap_um_at(outer_mm) * 1e-6,
  }
}

fn Capsule.is_over_plate(self, inner_mm: F64, outer_mm: F64) -> Bool {
  @backplate.inner_radius_mm() <= inner_mm and outer_mm <= @backplate.radius_mm
}

pub fn Capsule.gap_um_at(self, radius_mm: F64) -> F64 { @gap_um + @backplate.depth_um(radius_mm) }

fn Capsule.ring_edges_mm(self, count: RingCount) -> List<F64> {
  breaks = @breaks_mm()
  plate_width = @backplate.radius_mm - @backplate.inner_radius_mm()
  var edges: List<F64> = [0.0]
  for i in 1..breaks.size {
    (from, to) = (breaks[i - 1], breaks[i])
    scale = if @is_over_plate(from, to) { plate_width } else { @foil_radius_mm }
    pieces = ((to - from) / scale * F64(count)).ceil().to_int() else panic("radii are finite")
    for remaining in reverse 0..pieces {
      @extend_edges(edit edges, to - (to - from) * F64(remaining) / F64(pieces), count)
    }
  }

  edges
}

// The radii that no ring may straddle, so that no ridge is missed however narrow it is.
fn Capsule.breaks_mm(self) -> List<F64> {
  inner = @backplate.inner_radius_mm()
  var breaks: List<F64> = [0.0, inner]
  for point in @backplate.profile {
    if inner < point.radius_mm < @backplate.radius_mm { breaks.push(point.radius_mm) }
  }

  breaks.extend([@backplate.radius_mm, @clamp_radius_mm()])
  breaks.dedup()
  breaks
}

// Adds a ring that reaches out to `outer_mm`, in several parts if it's on a slope.
fn Capsule.extend_edges(self, edit edges: List<F64>, outer_mm: F64, count: RingCount) {
  for cut in @slope_cuts_mm(edges[edges.size - 1], outer_mm, count) {
    if edges[edges.size - 1] < cut < outer_mm { edges.push(cut) }
  }

  edges.push(outer_mm)
}

// Where to cut a ring so that each part has nearly one gap, which is to within 1.5% at 200 rings.
//
// The cuts slide as the gap changes, and a new part grows from nothing. If one appeared all at
// once, the pull-in voltage would jump, and finding the smallest gap relies on its rising steadily.
fn Capsule.slope_cuts_mm(self, inner_mm: F64, outer_mm: F64, count: RingCount) -> List<F64> {
  if not @is_over_plate(inner_mm, outer_mm) { return [] }
  (inner_gap, outer_gap) = (@gap_um_at(inner_mm), @gap_um_at(outer_mm))
  growth = 1.0 + 3.0 / F64(count)
  var cuts = List<F64>(), gap = min(inner_gap, outer_gap) * growth
  while gap < max(inner_gap, outer_gap) {
    cuts.push(inner_mm + (outer_mm - inner_mm) * (gap - inner_gap) / (outer_gap - inner_gap))
    gap *= growth
  }

  if outer_gap < inner_gap { cuts.reverse() }
  cuts
}
