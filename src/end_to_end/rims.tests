// A raised rim on the backplate hides no caution that the rest of it earns.
import server/scenarios { CommandResult }
import ../main { with_tool }
import ./design_files { DesignFile }

// A half-inch capsule whose outer 50 µm is a rim that stands 18 µm above the face. Each of the
// face's points and each circle of holes is in JSON.
fn rimmed(tension: Int, face: [Text] = [], holes: [Text] = []) -> DesignFile {
  profile = face + [profile_point(4.4, 18), profile_point(4.4001, 0)]
  DesignFile("""
    \{
      "foil": \{ "radius_mm": 4.45, "tension_n_per_m": {tension}, "mass_g_per_m2": 44.5 },
      "gap_um": 2, "bias_v": 200, "margin_percent": 2, "search": \{ "min_resonance_khz": 20 },
      "backplate": \{
        "radius_mm": 4.45, "profile": [{profile.join(", ")}], "holes": [{holes.join(", ")}]
      }
    }
    """)
}

fn profile_point(radius_mm: F64, depth_um: Int) -> Text {
  "\{ \"radius_mm\": {radius_mm.to_fixed(4)}, \"depth_um\": {depth_um} }"
}

fn rimmed_grooves() -> DesignFile {
  var face = List<Text>()
  for groove in 0..13 {
    for (offset_mm, depth_um) in [(0.15, 18), (0.1501, 218), (0.3, 218), (0.3001, 18)] {
      face.push(profile_point(0.3 * F64(groove) + offset_mm, depth_um))
    }
  }

  rimmed(310, face)
}

test "grooves inside a raised rim get both edge cautions" with scenarios {
  stdout = """
    Gap                2 µm
    Bias               200 V
    Pull-in voltage    205.17 V
    Margin             2.58% (2% required)
    Verdict            passes, at nominal dimensions
    Center deflection  6.8233 µm
    Narrowest gap      1.6208 µm
    Capacitance        27.050 pF (23.095 pF with no bias)
    Sensitivity        106.04 mV/Pa (-19.49 dB re 1 V/Pa)

    radius mm  deflection µm
       0.0000         6.8233
       0.4450         6.7338
       0.8900         6.4913
       1.3350         6.1008
       1.7800         5.5658
       2.2250         4.9139
       2.6700         4.1469
       3.1150         3.2969
       3.5600         2.3623
       4.0050         1.3731
       4.4500         0.0000

    Caution: the field at the backplate's edges, steps and holes is left out.
    Here that may put the pull-in voltage roughly 5% too high.

    Caution: the margin is too small to cover the field at the edges, so the foil may collapse.

    """
  with_tool(() => {
    expect rimmed_grooves().run("solve") == CommandResult { stdout }
  })
}

test "a gap that's recommended over grooves and a rim gets both edge cautions" with scenarios {
  stdout = """
    #  pull-in  margin  capacitance  sensitivity  verdict
             V                   pF        mV/Pa
    1   204.08   2.04%       27.514       109.68  passes

    Corners that keep a margin of 2% at a gap of 1.95 µm: 1 of 1.
    The worst is number 1, with 2.04%.

    Caution: the field at the backplate's edges, steps and holes is left out.
    Here that may put the pull-in voltage roughly 5% too high.

    Caution: the margin is too small to cover the field at the edges, so the foil may collapse.

    Recommended gap: 1.95 µm

    """
  with_tool(() => {
    expect rimmed_grooves().run("gap") == CommandResult { stdout }
  })
}

test "a candidate with many small holes inside a rim names both edge cautions" with scenarios {
  holes = List.filled_by(13, i => {
    radius_mm = (0.3 * F64(i + 1)).to_fixed(1)
    "\{ \"circle_radius_mm\": {radius_mm}, \"count\": {6 * (i + 1)}, \"diameter_mm\": 0.2 }"
  })

  stdout = """
    #  tension  plate   gap  lowest  highest  spread  resonance  verdict
           N/m     mm    µm   mV/Pa    mV/Pa      dB        kHz
    1      400   4.45  1.99  94.573   94.573    0.00       8.15  resonance too low (caution: edges, margin)

    Candidates that pass: 0 of 1.

    """
  with_tool(() => {
    expect rimmed(400, holes: holes).run("search") == CommandResult { exit_code: 1, stdout }
  })
}

test "a rim on a plain face gets no caution" with scenarios {
  stdout = """
    #  pull-in  margin  capacitance  sensitivity  verdict
             V                   pF        mV/Pa
    1   204.06   2.03%       39.494       68.624  passes

    Corners that keep a margin of 2% at a gap of 1.99 µm: 1 of 1.
    The worst is number 1, with 2.03%.

    Recommended gap: 1.99 µm

    """
  with_tool(() => { expect rimmed(590).run("gap") == CommandResult { stdout } })
}
