// Designs, capsules and their parts, for the tests of several modules.
import ./amounts { NonNegative, Positive }
import ./backplate { Backplate, Degrees, HoleCircle, HoleCount, ProfilePoint }
import ./capsule { Capsule }
import ./design { Design, Search }
import ./tolerances { Tolerances }

pub const half_inch_json: [u8] = embed "../examples/half-inch.json"

pub fn half_inch() -> Design { design.parse(half_inch_json) }

// The example with no tolerances, so that its nominal capsule is its one corner.
pub fn exact_half_inch() -> Design { Design { ..half_inch(), tolerances: Tolerances {} } }

// The example, with the mass that a search needs.
pub fn searching(search: Search) -> Design {
  var drawn = Design { ..half_inch(), search }
  drawn.foil.mass_g_per_m2 = 44.5
  drawn
}

// What a designer's file gives for a size that's written to the micron.
pub fn mm(microns: Int) -> F64 { F64(microns) / 1000.0 }

pub fn circle(
  circle_radius_mm: NonNegative,
  count: HoleCount,
  diameter_mm: Positive,
  first_hole_deg: Degrees = 0.0,
) -> HoleCircle {
  HoleCircle { circle_radius_mm, count, diameter_mm, first_hole_deg }
}

// The textbook case: a flat, solid backplate as wide as the foil.
pub fn plain_disc() -> Capsule {
  Capsule {
    foil_radius_mm: 4.5,
    tension_n_per_m: 3000.0,
    gap_um: 20.0,
    backplate: Backplate { radius_mm: 4.5 },
  }
}

// The plain disc with a profile, given as (radius, depth) pairs.
pub fn profiled(points: [(NonNegative, NonNegative)]) -> Capsule {
  profile = points.map(((radius_mm, depth_um)) => ProfilePoint { radius_mm, depth_um })
  Capsule { ..plain_disc(), backplate: Backplate { radius_mm: 4.5, profile } }
}

// What a test generates in order to get a capsule that can be built.
pub data Sketch {
  tension: u8,
  gap: u8,
  plate: u8,
  depths: [u8; 4],
  holes: u8,
  has_center_hole: Bool,
}

pub fn Sketch.capsule(self) -> Capsule {
  var holes = List<HoleCircle>()
  if @has_center_hole {
    holes.push(HoleCircle { circle_radius_mm: 0.0, count: 1, diameter_mm: 1.2 })
  }

  count = Int(@holes) % 13
  if count > 0 {
    holes.push(HoleCircle { circle_radius_mm: 2.0, count, diameter_mm: 1.0 })
  }

  profile = List.filled_by(4, i => ProfilePoint {
    radius_mm: 1.1 * F64(i),
    depth_um: F64(@depths[i]) / 8.0,
  })

  Capsule {
    foil_radius_mm: 4.5,
    tension_n_per_m: 500.0 + 20.0 * F64(@tension),
    gap_um: 10.0 + F64(@gap) / 8.0,
    backplate: Backplate { radius_mm: 4.5 - 0.3 * F64(@plate % 6), profile, holes },
  }
}
