// Estimates the field at the metal's edges, which the solver leaves out.
import math { pi }
import ./backplate { HoleCircle }
import ./capsule { Capsule, Ring }

// Roughly the share by which the pull-in voltage of these rings is too high, for leaving out the
// field that spreads past the metal's edges. Each pull here is an area over the square of its gap.
pub fn estimate(capsule: Capsule, rings: [Ring]) -> F64 {
  var counted = 0.0
  var missed =
    edge_fringe(capsule) + capsule.backplate.holes.sum(holes => hole_fringe(capsule, holes))
  for ring in rings {
    metal = ring.electrode else continue
    pull = metal.area / (metal.inner_gap * metal.outer_gap)
    counted += pull

    // A face at an angle θ pulls tan θ / θ as hard as its shadow. A wall acts as an edge.
    slope = (metal.outer_gap - metal.inner_gap) / ring.width
    if slope != 0.0 { missed += pull * (slope / slope.atan() - 1.0) }
  }

  (1.0 + missed / counted).sqrt() - 1.0
}

// An edge pulls as if the metal reached this share of its gap further.
const fringe_reach = 2.0 / pi

fn edge_fringe(capsule: Capsule) -> F64 {
  plate_mm = capsule.backplate.radius_mm
  gap_mm = capsule.gap_um_at(plate_mm) * 1e-3
  reached_mm = min(plate_mm + fringe_reach * gap_mm, capsule.rim_mm())
  pi * (reached_mm.powi(2) - plate_mm.powi(2)) / gap_mm.powi(2)
}

// The gap can vary along a hole's edge, so this takes the mean from one side to the other.
fn hole_fringe(capsule: Capsule, holes: HoleCircle) -> F64 {
  hole_mm = holes.diameter_mm / 2.0
  samples = 16
  var total = 0.0
  for sample in 0..samples {
    angle = pi * (F64(sample) + 0.5) / F64(samples)
    radius_mm = (holes.circle_radius_mm + hole_mm * angle.cos()).hypot(hole_mm * angle.sin())
    gap_mm = capsule.gap_um_at(radius_mm) * 1e-3
    unreached_mm = max(hole_mm - fringe_reach * gap_mm, 0.0)
    total += pi * (hole_mm.powi(2) - unreached_mm.powi(2)) / gap_mm.powi(2)
  }

  F64(holes.count) * total / F64(samples)
}
