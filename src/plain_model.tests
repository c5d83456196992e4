// A slow, obvious solver to compare with, which calls none of the program's code. It relaxes a
// finite-difference grid from flat, as a real foil would creep, so it can only find a stable shape.
// It finds the holes by sampling points.
import math { tau }
import ./capsule { Capsule }

const air = 8.8541878e-12 * 1.00059

pub type Grid { spacing: F64, tension: F64, gaps: List<F64>, metal: List<F64> }

// Cell i lies between nodes i and i + 1. With a multiple of 150, a Sketch's backplate ends on a
// node.
pub fn Grid.new(capsule: Capsule, nodes: Size = 150) -> Grid {
  spacing_mm = capsule.foil_radius_mm / F64(nodes)
  middles = List.filled_by(nodes, i => (F64(i) + 0.5) * spacing_mm)
  Grid {
    spacing: spacing_mm * 1e-3,
    tension: capsule.tension_n_per_m,
    gaps: middles.map(radius => (capsule.gap_um + depth_at(capsule, radius)) * 1e-6),
    metal: middles.map(radius => metal_share(capsule, radius)),
  }
}

fn depth_at(capsule: Capsule, radius: F64) -> F64 {
  points = capsule.backplate.profile
  var depth: F64 = points.first()?.depth_um else 0.0
  for i in 1..points.size {
    share = (radius - points[i - 1].radius_mm) / (points[i].radius_mm - points[i - 1].radius_mm)
    depth += share.clamp(0.0, 1.0) * (points[i].depth_um - points[i - 1].depth_um)
  }

  depth
}

fn metal_share(capsule: Capsule, radius: F64) -> F64 {
  if radius > capsule.backplate.radius_mm { return 0.0 }
  var share = 1.0
  for holes in capsule.backplate.holes {
    // By symmetry, it's enough to go from one hole halfway to the next.
    for sample in 0..200 {
      angle = (F64(sample) + 0.5) / 200.0 * tau / F64(2 * holes.count)
      distance = (radius * angle.cos() - holes.circle_radius_mm).hypot(radius * angle.sin())
      if distance < holes.diameter_mm / 2.0 { share -= 1.0 / 200.0 }
    }
  }

  share
}

pub data Rest { center: F64, capacitance: F64, swept_volume: F64 }

// Where the foil comes to rest, or none if it meets the backplate.
pub fn Grid.relax(self, voltage: F64, pressure: F64 = 0.0) -> Rest? {
  nodes = @gaps.size
  var sag = List.filled(nodes + 1, 0.0)
  loop {
    var force = 0.0, capacitance = 0.0, swept_volume = 0.0, drops = List<F64>()
    for i in 0..nodes {
      girth = tau * (F64(i) + 0.5) * @spacing
      area = girth * @spacing
      depth = (sag[i] + sag[i + 1]) / 2.0
      var push = pressure * area
      if @metal[i] > 1e-9 {
        left = @gaps[i] - depth
        if left <= 0.0 { return none }
        push += air * @metal[i] * area * (voltage / left).powi(2) / 2.0
        capacitance += air * @metal[i] * area / left
      }

      drops.push((force + push / 2.0) / (@tension * girth) * @spacing)
      force += push
      swept_volume += area * depth
    }

    center = sag[0]
    for i in reverse 0..nodes { sag[i] = sag[i + 1] + drops[i] }
    if sag[0].is_near(center, 1e-13 * center.abs()) {
      return Rest { center, capacitance, swept_volume }
    }
  }
}
