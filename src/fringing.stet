// Estimates the field at the metal's edges, which the solver leaves out.
import math { pi }
import ./backplate { HoleCircle }
import ./balance { Shape }
import ./capsule { Capsule, Ring }

// The edge estimate is roughly the share by which the pull-in voltage of these rings is too high,
// for leaving out the field that spreads past the metal's edges. `turn` is their shape at that
// voltage.
//
// This is the largest of four views. The one at the turn, with the metal as drawn, is nearest the
// truth. A flat foil's can be far higher or lower. Both are also taken with any raised rim cut
// down, so that its strong pull, which moves little, can't water down what the rest earns.
pub fn edge_estimate(capsule: Capsule, rings: [Ring], turn: Shape) -> F64 {
  var largest = 0.0
  for cut in [no_cut, rim_cut(rings, turn)] {
    for pose in [Pose.flat, Pose.turning(turn)] {
      largest = max(largest, View { capsule, rings, pose, cut }.edge_estimate())
    }
  }

  largest
}

// From this ring outward, any metal that's closer to the flat foil than this gap is cut down to it.
data Cut { first_ring: Size, gap: F64 }

const no_cut = Cut { first_ring: 0, gap: 0.0 }

// A rim is raised metal on the backplate. It lies where the foil moves less than a quarter as far
// as its center, and stands above the face just inside it, where the foil moves up to half as far.
fn rim_cut(rings: [Ring], turn: Shape) -> Cut {
  inner = first_ring_moving_less(turn, turn.center() / 2.0)
  outer = first_ring_moving_less(turn, turn.center() / 4.0)
  gap = rings[inner - 1..outer].filter_map(ring => ring.electrode?.gap).min() else return no_cut
  Cut { first_ring: outer, gap }
}

// Every load pulls toward the backplate, so no ring moves further than the one inside it. Those
// that move at least this far therefore come first, and their count is the next one's index.
fn first_ring_moving_less(shape: Shape, distance: F64) -> Size {
  shape.deflections.count(deflection => deflection.value >= distance)
}

// One way of adding up the pull on a capsule's foil.
type View { capsule: read Capsule, rings: [Ring], pose: Pose, cut: Cut }

// How a view takes the foil to lie.
type Pose =
  | flat                 // All pull counts alike.
  | turning(read Shape)  // At pull-in, pull counts by how fast the foil is moving there.

// A sharp crest pulls without limit as the foil nears it, but would have caught the foil by then.
const least_clearance_share = 0.2

// What's left of a gap under a ring.
fn View.clearance(self, ring: Size, drawn_gap: F64) -> F64 {
  gap = if ring >= @cut.first_ring { max(drawn_gap, @cut.gap) } else { drawn_gap }
  :turning(shape) = @pose else return gap
  max(gap - shape.deflections[ring].value, least_clearance_share * gap)
}

fn View.weight(self, ring: Size) -> F64 {
  if @pose is :turning(shape) { shape.speed(ring) } else { 1.0 }
}

// Each pull here is an area over the square of its clearance.
fn View.edge_estimate(self) -> F64 {
  var counted = 0.0
  var missed = @edge_fringe() + @capsule.backplate.holes.sum(holes => @hole_fringe(holes))
  for i, ring in @rings {
    metal = ring.electrode else continue
    (inner, outer) = (@clearance(i, metal.inner_gap), @clearance(i, metal.outer_gap))
    pull = @weight(i) * metal.area / (inner * outer)
    counted += pull

    // A face at an angle θ pulls tan θ / θ as hard as its shadow. A wall acts as an edge.
    slope = (outer - inner) / ring.width
    if slope != 0.0 { missed += pull * (slope / slope.atan() - 1.0) }
  }

  (1.0 + missed / counted).sqrt() - 1.0
}

// An edge pulls as if the metal reached this share of its gap further.
const fringe_reach = 2.0 / pi

fn View.edge_fringe(self) -> F64 {
  plate_mm = @capsule.backplate.radius_mm
  (gap_mm, weight) = @clearance_mm_and_weight(plate_mm)
  reached_mm = min(plate_mm + fringe_reach * gap_mm, @capsule.clamp_radius_mm())
  weight * pi * (reached_mm.powi(2) - plate_mm.powi(2)) / gap_mm.powi(2)
}

// The cosine and sine of evenly spaced angles around half of a hole.
const hole_directions: List<(F64, F64)> = List.filled_by(16, i => {
  angle = pi * (F64(i) + 0.5) / 16.0
  (angle.cos(), angle.sin())
})

// The gap can vary along a hole's edge, so this takes the mean from one side to the other.
fn View.hole_fringe(self, holes: HoleCircle) -> F64 {
  hole_mm = holes.diameter_mm / 2.0
  var total = 0.0
  for (cos, sin) in hole_directions {
    radius_mm = (holes.circle_radius_mm + hole_mm * cos).hypot(hole_mm * sin)
    (gap_mm, weight) = @clearance_mm_and_weight(radius_mm)
    unreached_mm = max(hole_mm - fringe_reach * gap_mm, 0.0)
    total += weight * pi * (hole_mm.powi(2) - unreached_mm.powi(2)) / gap_mm.powi(2)
  }

  F64(holes.count) * total / F64(hole_directions.size)
}

// The foil at a radius is taken to move with the last ring whose middle is inside it, or the first.
fn View.clearance_mm_and_weight(self, radius_mm: F64) -> (F64, F64) {
  ring = @rings[1..].partition_point(next => next.radius * 1e3 <= radius_mm)
  (@clearance(ring, @capsule.gap_um_at(radius_mm) * 1e-6) * 1e3, @weight(ring))
}
