import ./amounts { NonNegative }
import ./backplate { ProfilePoint }
import ./capsule { RingCount }
import ./operating { Solution }
import ./samples { Sketch, plain_disc, profiled }

// These tests need only the pull-in voltage and the edge estimate, and neither depends on the bias.
// A million volts collapses the foil, which saves solving for an operating point.
fn Capsule.solved(self, ring_count: RingCount = 200) -> Solution {
  operating.solve(self, 1e6, ring_count)
}

test "the estimate is nothing for a plain disc, and fills in holes narrower than the gap" {
  var capsule = plain_disc()
  expect capsule.solved().edge_estimate.is_near(0.0, 1e-15)

  // These take a hundredth of the plate.
  capsule.gap_um = 200.0
  capsule.backplate.holes = [HoleCircle { circle_radius_mm: 3.0, count: 81, diameter_mm: 0.1 }]
  expect capsule.solved().edge_estimate.is_near((1.0 / 0.99).sqrt() - 1.0, 1e-12)
}

test "the estimate counts every circle of holes" {
  var capsule = Capsule { ..plain_disc(), gap_um: 200.0 }
  for circle_radius_mm in [2.0, 3.0, 4.0] {
    capsule.backplate.holes.push(HoleCircle { circle_radius_mm, count: 81, diameter_mm: 0.1 })
  }

  expect capsule.solved().edge_estimate.is_near((1.0 / 0.97).sqrt() - 1.0, 1e-12)

  // At this gap the field reaches halfway to each hole's center, and leaves a quarter of it open.
  capsule.gap_um = 25.0 * pi / 2.0
  expect capsule.solved().edge_estimate.is_near(((1.0 - 0.03 / 4.0) / 0.97).sqrt() - 1.0, 1e-12)
}

test "the estimate is the same whether the plate ends or drops far away" (
  sketch: Sketch,
  skirt: u8,
) {
  var ended = sketch.capsule()
  ended.backplate.radius_mm = 3.4
  last = ended.backplate.profile[3]
  var dropped = copy ended
  dropped.backplate.radius_mm = 3.41 + F64(skirt) / 255.0
  dropped.backplate.profile = ended.backplate.profile + [
    ProfilePoint { ..last, radius_mm: 3.4 },
    ProfilePoint { radius_mm: 3.401, depth_um: 20_000.0 },
  ]
  expect dropped.solved().edge_estimate.is_near(ended.solved().edge_estimate, 3e-4)
}

test "the estimate owes nothing to depth that's drilled away" (depth: u16, gap: u8) {
  var drilled = profiled([(0.0, F64(depth)), (0.9, 0.0)]), level = plain_disc()
  hole = HoleCircle { circle_radius_mm: each(0.0, 0.05), count: 1, diameter_mm: 2.0 }
  (drilled.gap_um, level.gap_um) = (1.0 + F64(gap), 1.0 + F64(gap))
  drilled.backplate.holes = [hole]
  level.backplate.holes = [hole]
  expect drilled.solved().edge_estimate.is_near(level.solved().edge_estimate, 1e-12)
}

// These shares come from solving Laplace's equation on a grid of 1.25 µm, under a flat foil.
test "the estimate at a step or a bevel is close to that of the full field" {
  (width_mm, depth_um, full_field) = each(
    (0.00001, 450.0, 0.0393),
    (0.00001, 50.0, 0.0100),
    (0.00001, 10.0, 0.0010),
    (0.45, 450.0, 0.0162),
  )
  var boss = profiled([(0.7, 0.0), (0.7 + width_mm, depth_um)])
  boss.gap_um = 50.0
  boss.foil_radius_mm = 1.5
  boss.backplate.radius_mm = 1.5
  expect boss.solved().edge_estimate.is_near(full_field, 0.0025)
}

// Some neighbors among 13 circles that are 0.3 mm apart, counted from 1.
data Band { first: u8, count: u8 }

fn Band.circles(self) -> List<Int> {
  first = 1 + Int(@first) % 13
  List.filled_by(1 + Int(@count) % (14 - first), i => first + i)
}

fn Band.holes(self, diameter_mm: F64) -> List<HoleCircle> {
  @circles().map(i => HoleCircle { circle_radius_mm: 0.3 * F64(i), count: 6 * i, diameter_mm })
}

// A level, dished or domed face, with a band of grooves or holes.
data Face { gap: u8, dish: i8, band: Band, width: u8, is_drilled: Bool }

fn Face.capsule(self) -> Capsule {
  level_um = 10.0 + F64(@gap) / 4.0
  width_mm = 0.05 + F64(@width) / 1500.0
  var points = List<(NonNegative, NonNegative)>()
  for circle in 1..=13 {
    outer_mm = 0.3 * F64(circle)
    land_um = level_um * (1.0 + F64(@dish) / 400.0 * F64(13 - circle) / 13.0)
    if not @is_drilled and @band.circles().has(circle) {
      points.push((outer_mm - width_mm, land_um))
      points.push((outer_mm - width_mm + 1e-4, land_um + 200.0))
      points.push((outer_mm - 1e-4, land_um + 200.0))
    }

    points.push((outer_mm, land_um))
  }

  var capsule = Capsule { ..profiled(points), gap_um: 0.01 }
  if @is_drilled { capsule.backplate.holes = @band.holes(width_mm) }
  capsule
}

// Raised metal in the outer 0.5 mm of the plain disc. It may stop short of the edge, as a ridge.
data Rim { width: u8, inset: u8?, is_beveled: Bool }

// The rim's depth is this share of the face's.
fn Rim.added_to(self, take capsule: Capsule, share: F64) -> Capsule {
  face_um = capsule.backplate.depth_um(4.0)
  outer_mm = @inset.map(inset => 4.45 - F64(inset) / 2000.0) else 4.5
  inner_mm = outer_mm - 0.01 - F64(@width) / 1000.0
  wall_mm = if @is_beveled { 0.04 } else { 1e-4 }
  capsule.backplate.profile = capsule.backplate.profile + [
    ProfilePoint { radius_mm: inner_mm - wall_mm, depth_um: face_um },
    ProfilePoint { radius_mm: inner_mm, depth_um: share * face_um },
    ProfilePoint { radius_mm: outer_mm, depth_um: share * face_um },
    ProfilePoint { radius_mm: outer_mm + wall_mm, depth_um: face_um },
  ]

  capsule
}

// The field closes over holes this narrow, so the true pull-in voltage is the undrilled plate's.
test "the estimate covers what holes narrower than the gap add to the pull-in voltage" (
  band: Band,
  rim: Rim,
  height: u8,
) {
  solid = rim.added_to(profiled([(0.0, 400.0)]), F64(height) / 255.0)
  var drilled = copy solid
  drilled.backplate.holes = band.holes(0.1)
  solved = drilled.solved(ring_count: 100)
  expect solved.edge_estimate
    >= 0.9 * (solved.pull_in / solid.solved(ring_count: 100).pull_in - 1.0)
}

// Raises the rim a little at a time, until it takes 5% off the pull-in voltage.
fn expect_rim_hides_nothing(face: Face, rim: Rim) {
  rest = face.capsule().solved(ring_count: 100)
  var share = 0.8
  loop {
    rimmed = rim.added_to(face.capsule(), share).solved(ring_count: 100)
    moved = 1.0 - rimmed.pull_in / rest.pull_in
    if moved > 0.05 { return }

    // The estimate is rough, so it may slip by 3%. And as the rim takes a part in the collapse, the
    // rest's edges really do matter less.
    expect rimmed.edge_estimate >= (0.97 - 10.0 * moved) * rest.edge_estimate

    // But that never makes the worse capsule look the safer. The two have different rings, which
    // leaves their pull-in voltages uncertain by 0.01%.
    expect rimmed.pull_in / (1.0 + rimmed.edge_estimate)
      <= 1.0001 * rest.pull_in / (1.0 + 0.97 * rest.edge_estimate)
    share *= 0.75
  }
}

test "a rim that barely moves the pull-in voltage barely lowers the estimate" (
  face: Face,
  rim: Rim,
) {
  expect_rim_hides_nothing(face, rim)
}

test "nor does a rim at the clamp, wherever the grooves or holes are" {
  band = Band { first: each(0, 4, 8), count: each(4, 12) }
  face = Face { gap: 40, dish: each(0, 100), band, width: 150, is_drilled: each(false, true) }
  expect_rim_hides_nothing(face, Rim { width: 60, inset: none, is_beveled: false })
}

test "nor does a wide rim around a dome, whose top is closer than the face by the rim" {
  band = Band { first: 3, count: 8 }
  face = Face { gap: 0, dish: each(-47, -128), band, width: 120, is_drilled: false }
  expect_rim_hides_nothing(face, Rim { width: 222, inset: none, is_beveled: true })
}

// Upright walls, as (outer radius, gap) for each level from the center outward.
fn terraced(tension_n_per_m: F64, levels: [(F64, F64)]) -> Capsule {
  var points = List<(NonNegative, NonNegative)>(), inner_mm = 0.0
  for (outer_mm, gap_um) in levels {
    points.extend([(inner_mm + 5e-6, gap_um - 1.0), (outer_mm - 5e-6, gap_um - 1.0)])
    inner_mm = outer_mm
  }

  var capsule = Capsule { ..profiled(points), foil_radius_mm: 4.45, tension_n_per_m, gap_um: 1.0 }
  capsule.backplate.radius_mm = 4.45
  capsule
}

// These voltages come from solving Laplace's equation under the bowed foil, on a grid.
test "the estimate is as close as README.md says for grooves, with and without a rim" {
  (rim_um, full_field) = each((20.0, 198.87), (2.0, 195.44))
  var levels = List<(F64, F64)>()
  for i in 0..26 {
    levels.push((0.15 * F64(i + 1), if i % 2 == 0 { 20.0 } else { 220.0 }))
  }

  levels.extend([(4.4, 20.0), (4.45, rim_um)])
  solved = terraced(310.0, levels).solved(ring_count: 100)
  expect solved.edge_estimate.is_near(solved.pull_in / full_field - 1.0, 0.003)
}

test "the estimate for a thin ridge is within a quarter of the full field's" {
  (width_mm, full_field) = each((0.1, 1874.6), (0.01, 3199.6), (0.0004, 3739.4))
  ridge = [(2.0 - width_mm / 2.0, 120.0), (2.0 + width_mm / 2.0, 20.0), (4.45, 120.0)]
  solved = terraced(3000.0, ridge).solved(ring_count: 100)
  expect (solved.edge_estimate / (solved.pull_in / full_field - 1.0)).is_near(1.0, 0.25)
}
