// What the commands print.
import unicode
import ./branch
import ./candidates { Candidate }
import ./cautions
import ./corners { Corner }
import ./design { Design, Search }
import ./gaps { Step }
import ./margin { Trial }
import ./operating { OperatingPoint, Solution }

// The verdict says that the foil holds, but the program's own estimate says that it wouldn't.
spec fn is_in_doubt(trial: Trial, pull_in: F64, edge_estimate: F64) -> Bool {
  trial.verdict(pull_in) != :collapses and pull_in <= trial.bias_v * (1.0 + edge_estimate)
}

pub fn solution(trial: Trial, solved: Solution) -> Text {
  claim if is_in_doubt(trial, solved.pull_in, solved.edge_estimate) {
    result.contains(cautions.margin_text)
  }

  claim if trial.capsule.backplate.has_large_holes() { result.contains(cautions.holes_text) }

  margin = "{kept(trial, solved.pull_in)} ({trial.margin_percent}% required)"
  var rows: List<List<Text>> = [
    ["Gap", "{trial.capsule.gap_um} µm"],
    ["Bias", "{trial.bias_v} V"],
    ["Pull-in voltage", "{figure_below(solved.pull_in)} V"],
    ["Margin", margin],
    ["Verdict", "{trial.verdict(solved.pull_in).label}, at nominal dimensions"],
  ]
  earned = cautions.of_capsule(trial, solved.pull_in, solved.edge_estimate).in_full()
  point = solved.point
    else return unicode.format_table(rows, [])
      + "\nThe foil snaps against the backplate at this bias, so there's no operating point.\n"
      + earned

  rows.append(point_rows(point))
  "{unicode.format_table(rows, [])}\n{shape_table(trial, point)}{earned}"
}

fn point_rows(point: OperatingPoint) -> List<List<Text>> {
  flat = figure(point.flat_capacitance * 1e12)
  decibels = (20.0 * point.sensitivity.log10()).to_fixed(2)
  [
    ["Center deflection", "{figure(point.shape.center() * 1e6)} µm"],
    ["Narrowest gap", "{figure(branch.narrowest_gap(point.rings, point.shape) * 1e6)} µm"],
    ["Capacitance", "{figure(point.capacitance * 1e12)} pF ({flat} pF with no bias)"],
    ["Sensitivity", "{figure(point.sensitivity * 1e3)} mV/Pa ({decibels} dB re 1 V/Pa)"],
  ]
}

// The bowed shape at each tenth of the foil's radius.
fn shape_table(trial: Trial, point: OperatingPoint) -> Text {
  foil_radius_mm = trial.capsule.foil_radius_mm
  points = outline(trial, point)
  var rows: List<List<Text>> = [["radius mm", "deflection µm"]]
  for tenth in 0..=10 {
    radius_mm = foil_radius_mm * (F64(tenth) / 10.0)
    next = 1 + points[1..].partition_point(each => each.radius_mm < radius_mm)
    (inner, outer) = (points[next - 1], points[next])
    share = (radius_mm - inner.radius_mm) / (outer.radius_mm - inner.radius_mm)
    deflection_um = inner.deflection_um + share * (outer.deflection_um - inner.deflection_um)
    rows.push([
      radius_mm.to_fixed(places(foil_radius_mm)),
      deflection_um.to_fixed(places(points[0].deflection_um)),
    ])
  }

  unicode.format_table(rows, [:right, :right])
}

pub fn recommendation(chosen: Design, solved: [Corner]) -> Text {
  claim if solved.any(corner => is_in_doubt(corner.trial, corner.pull_in, corner.edge_estimate)) {
    result.contains(cautions.margin_text)
  }

  claim if solved.any(corner => corner.has_large_holes()) { result.contains(cautions.holes_text) }

  "{corner_list(chosen, solved)}\nRecommended gap: {chosen.gap_um.to_fixed(2)} µm\n"
}

pub fn no_gap(drawn: Design) -> Text {
  "No gap up to the foil's radius keeps a margin of {drawn.margin_percent}% at every corner.\n"
}

pub fn no_multiple(step: Step) -> Text {
  "No multiple of {step} µm up to the foil's radius will do.\n"
}

pub fn corner_list(drawn: Design, solved: [Corner]) -> Text {
  claim if solved.any(corner => is_in_doubt(corner.trial, corner.pull_in, corner.edge_estimate)) {
    result.contains(cautions.margin_text)
  }

  claim if solved.any(corner => corner.has_large_holes()) { result.contains(cautions.holes_text) }

  varied = drawn.tolerances.varied()
  var headings: List<Text> = ["#"], units: List<Text> = [""]
  for quantity in varied {
    headings.push(quantity.heading)
    units.push(quantity.unit)
  }

  headings.append(["pull-in", "margin", "capacitance", "sensitivity", "verdict"])
  units.append(["V", "", "pF", "mV/Pa"])
  alignments = List.filled(units.size, unicode.Align.right)
  var rows: List<List<Text>> = [headings, units]
  for i, corner in solved { rows.push(corner_row(drawn, i + 1, corner)) }

  worst = solved.find_min_by(corner => corner.trial.kept_percent(corner.pull_in))
    else panic("there's always a corner")
  passing = solved.count(corner => corner.passes())
  unicode.format_table(rows, alignments)
    + "\nCorners that keep a margin of {drawn.margin_percent}% at a gap of {drawn.gap_um} µm: "
    + "{passing} of {solved.size}.\n"
    + "The worst is number {worst + 1}, with {kept(solved[worst].trial, solved[worst].pull_in)}.\n"
    + cautions.of_corners(solved).in_full()
}

fn corner_row(drawn: Design, number: Int, corner: Corner) -> List<Text> {
  var row: List<Text> = ["{number}"]
  for i, quantity in drawn.tolerances.varied() {
    row.push(drawn.tolerances.offset_text(quantity, corner.extremes[i]))
  }

  row.append([figure_below(corner.pull_in), kept(corner.trial, corner.pull_in)])
  if corner.response is some(response) {
    row.append([figure(response.capacitance * 1e12), figure(response.sensitivity * 1e3)])
  } else {
    row.append(["-", "-"])
  }

  row.push(corner.verdict().label)
  row
}

pub fn candidate_list(tried: [Candidate], limits: Search) -> Text {
  var rows: List<List<Text>> = [
    ["#", "tension", "plate", "gap", "lowest", "highest", "spread", "resonance", "verdict"],
    ["", "N/m", "mm", "µm", "mV/Pa", "mV/Pa", "dB", "kHz"],
  ]
  alignments = List.filled(rows[1].size, unicode.Align.right)
  var refusals = ""
  for i, candidate in tried {
    rows.push(candidate_row(i + 1, candidate, limits))
    if candidate.outcome is :refused(reason) {
      refusals.add("Number {i + 1} is refused: {reason}\n")
    }
  }

  if not refusals.is_empty() { refusals.add("\n") }
  passing = tried.count(candidate => candidate.passing(limits) is not none)
  unicode.format_table(rows, alignments)
    + "\n{refusals}Candidates that pass: {passing} of {tried.size}.\n"
}

fn candidate_row(number: Int, candidate: Candidate, limits: Search) -> List<Text> {
  pair = candidate.pair
  var row: List<Text> = ["{number}", "{pair.tension_n_per_m}", "{pair.backplate_radius_mm}"]
  match candidate.outcome {
    :refused(_) => row.append(["-", "-", "-", "-", "-", "refused"])
    :no_gap => row.append(["-", "-", "-", "-", "-", "no gap"])
    :rated(figures) => row.append([
      gaps.in_microns(figures.gap).to_fixed(2),
      figure(figures.lowest_sensitivity * 1e3),
      figure(figures.highest_sensitivity * 1e3),
      rounded_up(figures.spread_db(), 2),
      rounded_down(figures.resonance_khz, 2),
      "{figures.verdict(limits).label}{figures.cautions.in_brief()}",
    ])
  }

  row
}

pub fn best_candidate(index: Size, chosen: Design) -> Text {
  "The best is number {index + 1}, with a tension of {chosen.foil.tension_n_per_m} N/m "
    + "and a backplate radius of {chosen.backplate.radius_mm} mm.\n\n"
}

pub fn shape_csv(trial: Trial, point: OperatingPoint) -> Text {
  var csv = "radius_mm,deflection_um\n"
  for row in outline(trial, point) { csv.add("{cell(row.radius_mm)},{cell(row.deflection_um)}\n") }
  csv
}

pub fn curve_csv(points: [branch.CurvePoint]) -> Text {
  var csv = "voltage_v,center_deflection_um,narrowest_gap_um,branch\n"
  for point in points {
    numbers = [point.voltage, point.center * 1e6, point.narrowest_gap * 1e6]
    side = if point.is_stable { "stable" } else { "unstable" }
    csv.add("{numbers.map(cell).join(",")},{side}\n")
  }

  csv
}

fn cell(value: F64) -> Text { value.to_fixed(places(value, digits: 8)) }

data OutlinePoint { radius_mm: F64, deflection_um: F64 }

// The center, the middle of each ring, and the clamp.
fn outline(trial: Trial, point: OperatingPoint) -> List<OutlinePoint> {
  var points: List<OutlinePoint> = [
    OutlinePoint { radius_mm: 0.0, deflection_um: point.shape.center() * 1e6 },
  ]
  for i, ring in point.rings {
    deflection_um = point.shape.deflections[i].value * 1e6
    points.push(OutlinePoint { radius_mm: ring.radius * 1e3, deflection_um })
  }

  points.push(OutlinePoint { radius_mm: trial.capsule.foil_radius_mm, deflection_um: 0.0 })
  points
}

// This rounds down, so that a near miss doesn't look like a pass.
fn kept(trial: Trial, pull_in: F64) -> Text { "{rounded_down(trial.kept_percent(pull_in), 2)}%" }

fn figure(value: F64) -> Text { value.to_fixed(places(value)) }

fn figure_below(value: F64) -> Text { rounded_down(value, places(value)) }

fn rounded_down(value: F64, decimals: Int) -> Text {
  scale = (10.0).powi(decimals)
  ((value * scale).floor() / scale).to_fixed(decimals)
}

fn rounded_up(value: F64, decimals: Int) -> Text {
  scale = (10.0).powi(decimals)
  ((value * scale).ceil() / scale).to_fixed(decimals)
}

// The decimal places that show this many significant digits.
fn places(value: F64, digits: Int = 5) -> Int {
  if value == 0.0 { return 0 }
  (F64(digits - 1) - value.abs().log10().floor()).to_int_clamped(0, 100)
}

expect [0.0, 0.00123456, 12.34567, 1234567.0].map(figure) == ["0", "0.0012346", "12.346", "1234567"]
expect figure_below(299.999) == "299.99"
