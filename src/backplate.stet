// The backplate's geometry: how deep its face lies, and how much of it the holes leave.
import json { Json }
import math { pi, tau }
import ./amounts { NonNegative, Positive, exceeds }

pub data Backplate is Json {
  radius_mm: Positive,
  profile: Profile = [],
  holes: List<HoleCircle> = [],
}

// The depth is measured away from the foil, so it adds to the gap.
pub data ProfilePoint is Json { radius_mm: NonNegative, depth_um: NonNegative }

pub type Profile = List<ProfilePoint> where runs_outward(it), "must be in order of rising radius"

// Equal holes, evenly spaced around a circle. A center hole is one hole on a circle of radius 0.
pub data HoleCircle is Json {
  circle_radius_mm: NonNegative,
  count: HoleCount,
  diameter_mm: Positive,
  first_hole_deg: Degrees = 0.0,
}

pub type HoleCount = Int where 1 <= it <= 1_000_000
pub type Degrees = F64 where -360.0 <= it <= 360.0, "must be from -360 to 360"

fn runs_outward(points: [ProfilePoint]) -> Bool {
  every i in 1..points.size { points[i - 1].radius_mm < points[i].radius_mm }
}

// The face is straight between the profile's points, and level before the first and after the last.
pub fn Backplate.depth_um(self, radius_mm: F64) -> F64 {
  if @profile.is_empty() { return 0.0 }
  next = @profile.partition_point(point => point.radius_mm <= radius_mm)
  if next == 0 { return @profile[0].depth_um }
  inner = @profile[next - 1]
  outer = @profile.get(next) else return inner.depth_um
  share = (radius_mm - inner.radius_mm) / (outer.radius_mm - inner.radius_mm)
  inner.depth_um + share * (outer.depth_um - inner.depth_um)
}

// Where the metal begins, which is at the nearest edge of a hole that covers the center.
pub fn Backplate.inner_radius_mm(self) -> F64 {
  hole =
    @holes.first_where(holes => holes.circle_radius_mm < holes.diameter_mm / 2.0) else return 0.0
  hole.diameter_mm / 2.0 - hole.circle_radius_mm
}

// Whether any of the metal lies below depth 0. The profile may have depth where there's no metal.
pub fn Backplate.has_depth(self) -> Bool {
  inner_mm = @inner_radius_mm()
  @depth_um(inner_mm) > 0.0
    or @depth_um(@radius_mm) > 0.0
    or @profile.any(point => inner_mm < point.radius_mm < @radius_mm and point.depth_um > 0.0)
}

// Whether any hole is too large to average around a ring. A center hole needs no averaging.
pub fn Backplate.has_large_holes(self) -> Bool {
  @holes.any(holes => holes.circle_radius_mm > 0.0 and exceeds(holes.diameter_mm, @radius_mm / 2.0))
}

// The area that the holes leave between two radii on the plate.
pub fn Backplate.metal_area_mm2(self, inner_mm: F64, outer_mm: F64) -> F64 {
  open = @holes.sum(holes => holes.area_within(outer_mm) - holes.area_within(inner_mm))
  pi * (outer_mm - inner_mm) * (outer_mm + inner_mm) - open
}

// The area of these holes that lies within a radius of the plate's center.
fn HoleCircle.area_within(self, radius_mm: F64) -> F64 {
  F64(@count) * shared_area(radius_mm, @diameter_mm / 2.0, @circle_radius_mm)
}

// The area common to two discs of radii a and b, whose centers are `apart`.
fn shared_area(a: F64, b: F64, apart: F64) -> F64 {
  sum = a + b
  difference = (a - b).abs()
  if apart >= sum { return 0.0 }
  if apart <= difference { return pi * min(a, b).powi(2) }

  // Two sectors, less the kite between the centers and the points where the circles cross. The
  // angles come from atan2, since acos loses half its digits where the circles barely cross.
  kite = ((sum + apart) * (sum - apart) * (apart + difference) * (apart - difference)).sqrt() / 2.0
  angle_a = (2.0 * kite).atan2(apart * apart + (a - b) * sum)
  angle_b = (2.0 * kite).atan2(apart * apart + (b - a) * sum)
  a * a * angle_a + b * b * angle_b - kite
}

// Says why the holes can't be drilled, if they can't. The areas above hold only if they can.
pub fn Backplate.flaw(self) -> Text? {
  // No circle or pair of circles is overlooked, and nothing else is refused.
  claim (result is none) == every i in 0..@holes.size { @has_room(@holes[i], @holes[..i]) }

  for i, holes in @holes {
    invariant every done in 0..i { @has_room(@holes[done], @holes[..done]) }

    if not exceeds(@radius_mm, holes.circle_radius_mm + holes.diameter_mm / 2.0) {
      return "holes[{i}] reaches the backplate's edge"
    }

    if holes.is_crowded() { return "the holes of holes[{i}] run into each other" }
    if @holes[..i].find_where(earlier => earlier.runs_into(holes)) is some(j) {
      return "holes[{i}] runs into holes[{j}] (first_hole_deg turns a circle of holes)"
    }
  }

  none
}

spec fn Backplate.has_room(self, holes: HoleCircle, others: [HoleCircle]) -> Bool {
  exceeds(@radius_mm, holes.circle_radius_mm + holes.diameter_mm / 2.0)
    and not holes.is_crowded()
    and every other in others { not other.runs_into(holes) }
}

fn HoleCircle.is_crowded(self) -> Bool {
  @count > 1 and not exceeds(2.0 * @circle_radius_mm * (pi / F64(@count)).sin(), @diameter_mm)
}

fn HoleCircle.runs_into(self, other: HoleCircle) -> Bool {
  touching = (@diameter_mm + other.diameter_mm) / 2.0
  across = (@circle_radius_mm - other.circle_radius_mm).abs()
  if exceeds(across, touching) { return false }  // Most pairs are settled here, which is quicker.

  // The angles from a hole of one circle to a hole of the other repeat with this period.
  period = tau * F64(@count.gcd(other.count)) / F64(@count * other.count)
  offset = (@first_hole_deg - other.first_hole_deg).to_radians().floor_mod(period)
  nearest = min(offset, period - offset)
  along = 2.0 * (@circle_radius_mm * other.circle_radius_mm).sqrt() * (nearest / 2.0).sin()
  not exceeds(along.hypot(across), touching)
}
