import tasks
import ./corners
import ./samples { half_inch_json }

test "a mistyped design is solved or refused, with no panic or hang" (position: u16, key: u8) {
  keys = "0123456789.e-,".bytes
  digits = List.filled_by(half_inch_json.size, at => at).filter(at => half_inch_json[at].is_digit())
  var source = copy half_inch_json
  source[digits[Int(position) % digits.size]] = keys[Int(key) % keys.size]
  corner_count = tasks.isolated(limits: tasks.Limits { cpu: :total(5s) }, () => {
    corners.solve_all(parse(source), 10).size catch BadDesign(_) { 0 }
  })

  expect corner_count is 0 | 8
}

test "what a design leaves out adds nothing" {
  drawn = parse(
    `{"foil": {"radius_mm": 4, "tension_n_per_m": 3000}, "gap_um": 20, "bias_v": 200, `
      + `"margin_percent": 25, "backplate": {"radius_mm": 3, `
      + `"holes": [{"circle_radius_mm": 2, "count": 6, "diameter_mm": 1}]}}`
  )
  expect drawn.stray_capacitance_pf == 0.0 and drawn.back_volume_mm3 is none
  expect drawn.backplate.profile.is_empty() and drawn.backplate.holes[0].first_hole_deg == 0.0
  expect drawn.tolerances.varied().is_empty()
}
