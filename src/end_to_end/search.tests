// `search`: its candidates, their cautions and the best. Wider gaps are in widening.tests.
import server/scenarios { CommandResult }
import ../main { refusal, with_tool }
import ./design_files { DesignFile, example, two_large_holes }

test "search lists every pair, explains refusals, and recommends the best" with scenarios {
  drawn = example().with_search(
    `"tension_n_per_m": [2500, 2800, 3160], "backplate_radius_mm": [2.4, 2.8, 3.6], `
      + `"min_resonance_khz": 20`
  )
  stdout = """
    #  tension  plate    gap  lowest  highest  spread  resonance  verdict
           N/m     mm     µm   mV/Pa    mV/Pa      dB        kHz
    1     2500    2.4      -       -        -       -          -  refused
    2     2800    2.4      -       -        -       -          -  refused
    3     3160    2.4      -       -        -       -          -  refused
    4     2500    2.8  13.86  16.602   22.297    2.57      19.72  resonance too low
    5     2800    2.8  13.29  15.637   20.823    2.49      20.94  passes
    6     3160    2.8  12.72  14.626   19.326    2.43      22.33  passes
    7     2500    3.6  14.97  13.517   17.954    2.47      19.72  resonance too low
    8     2800    3.6  14.37  12.711   16.737    2.39      20.94  passes
    9     3160    3.6  13.76  11.880   15.521    2.33      22.33  passes

    Number 1 is refused: holes[0] reaches the backplate's edge
    Number 2 is refused: holes[0] reaches the backplate's edge
    Number 3 is refused: holes[0] reaches the backplate's edge

    Candidates that pass: 4 of 9.
    The best is number 5, with a tension of 2800 N/m and a backplate radius of 2.8 mm.

    #  tension   gap  bias  pull-in  margin  capacitance  sensitivity  verdict
           N/m    µm     V        V                   pF        mV/Pa
    1     -160    -1    -2   303.06  53.06%       13.936       20.306  passes
    2     +160    -1    -2   320.90  62.07%       13.810       17.995  passes
    3     -160  +0.5    -2   353.83  78.70%       12.280       17.569  passes
    4     +160  +0.5    -2   374.66  89.22%       12.207       15.637  passes
    5     -160    -1    +2   303.06  50.03%       13.986       20.823  passes
    6     +160    -1    +2   320.90  58.86%       13.852       18.437  passes
    7     -160  +0.5    +2   353.83  75.16%       12.308       17.984  passes
    8     +160  +0.5    +2   374.66  85.47%       12.231       15.999  passes

    Corners that keep a margin of 50% at a gap of 13.29 µm: 8 of 8.
    The worst is number 5, with 50.03%.

    Recommended gap: 13.29 µm

    """
  with_tool(() => { expect drawn.run("search") == CommandResult { stdout } })
}

test "search heeds --bias and --rings, but not --gap" with scenarios {
  drawn = DesignFile("""
    \{
      "foil": \{ "radius_mm": 4.45, "tension_n_per_m": 3160, "mass_g_per_m2": 44.5 }, "gap_um": 21,
      "backplate": \{
        "radius_mm": 3.6, "holes": [\{ "circle_radius_mm": 1.5, "count": 3, "diameter_mm": 1.6 }]
      },
      "bias_v": 200, "margin_percent": 50, "stray_capacitance_pf": 30, "back_volume_mm3": 130,
      "search": \{ "backplate_radius_mm": [2.4, 3.3], "max_spread_db": 0.5 }
    }
    """)
  stdout = """
    #  tension  plate    gap  lowest  highest  spread  resonance  verdict
           N/m     mm     µm   mV/Pa    mV/Pa      dB        kHz
    1     3160    2.4   9.41  7.0622   7.0622    0.00      22.91  passes (caution: holes)
    2     3160    3.3  10.64  7.8603   7.8603    0.00      22.91  passes

    Candidates that pass: 2 of 2.
    The best is number 2, with a tension of 3160 N/m and a backplate radius of 3.3 mm.

    #  pull-in  margin  capacitance  sensitivity  verdict
             V                   pF        mV/Pa
    1   225.28  50.18%       25.184       7.8603  passes

    Corners that keep a margin of 50% at a gap of 10.64 µm: 1 of 1.
    The worst is number 1, with 50.18%.

    Recommended gap: 10.64 µm

    """
  with_tool(() => {
    expect drawn.run("search --bias 150 --gap 5 --rings 100") == CommandResult { stdout }
  })
}

test "a design with no search is its own candidate, and exits with 1 if it has no gap"
    with scenarios {
  drawn = example().with_mass().set("margin_percent", "1000000")
  stdout = """
    #  tension  plate  gap  lowest  highest  spread  resonance  verdict
           N/m     mm   µm   mV/Pa    mV/Pa      dB        kHz
    1     3160    3.6    -       -        -       -          -  no gap

    Candidates that pass: 0 of 1.

    """
  with_tool(() => {
    expect drawn.run("search") == CommandResult { exit_code: 1, stdout }
  })
}

test "search exits with 1 if every candidate is refused" with scenarios {
  drawn = example().with_search(`"backplate_radius_mm": [0.000001, 1000000]`)
  stdout = """
    #  tension     plate  gap  lowest  highest  spread  resonance  verdict
           N/m        mm   µm   mV/Pa    mV/Pa      dB        kHz
    1     3160  0.000001    -       -        -       -          -  refused
    2     3160   1000000    -       -        -       -          -  refused

    Number 1 is refused: holes[0] reaches the backplate's edge
    Number 2 is refused: the backplate is wider than the foil

    Candidates that pass: 0 of 2.

    """
  with_tool(() => {
    expect drawn.run("search") == CommandResult { exit_code: 1, stdout }
  })
}

test "search refuses a design with no mass" with scenarios {
  drawn = example().set("search.tension_n_per_m", "[2800, 3160]")
  with_tool(() => {
    expect drawn.run("search") == refusal("search needs foil.mass_g_per_m2")
  })
}

test "search rates each candidate at its rounded gap" with scenarios {
  drawn = example().with_search(
    `"tension_n_per_m": [2650, 2800], "backplate_radius_mm": [2.4, 2.6], "min_resonance_khz": 20`
  )
  stdout = """
    #  tension  plate    gap  lowest  highest  spread  resonance  verdict
           N/m     mm     µm   mV/Pa    mV/Pa      dB        kHz
    1     2650    2.4      -       -        -       -          -  refused
    2     2800    2.4      -       -        -       -          -  refused
    3     2650    2.6  13.33  16.593   22.230    2.55      20.34  passes
    4     2800    2.6  12.90  16.347   21.892    2.54      20.94  passes

    Number 1 is refused: holes[0] reaches the backplate's edge
    Number 2 is refused: holes[0] reaches the backplate's edge

    Candidates that pass: 2 of 4.
    The best is number 3, with a tension of 2650 N/m and a backplate radius of 2.6 mm.

    #  tension   gap  bias  pull-in  margin  capacitance  sensitivity  verdict
           N/m    µm     V        V                   pF        mV/Pa
    1     -160    -1    -2   308.62  55.87%       11.403       21.682  passes
    2     +160    -1    -2   327.85  65.58%       11.299       19.097  passes
    3     -160  +0.5    -2   359.91  81.77%       10.069       18.757  passes
    4     +160  +0.5    -2   382.34  93.10%       10.009       16.593  passes
    5     -160    -1    +2   308.62  52.78%       11.442       22.230  passes
    6     +160    -1    +2   327.85  62.30%       11.331       19.564  passes
    7     -160  +0.5    +2   359.91  78.17%       10.092       19.199  passes
    8     +160  +0.5    +2   382.34  89.27%       10.028       16.976  passes

    Corners that keep a margin of 50% at a gap of 13.33 µm: 8 of 8.
    The worst is number 5, with 52.78%.

    Recommended gap: 13.33 µm

    """
  with_tool(() => {
    expect drawn.run("search --step 0.43") == CommandResult { stdout }
  })
}

// The slacker foil needs 14.37 µm. Its nearest multiple of 7 is 14, which would miss the margin.
test "the step can change which candidate is best" with scenarios {
  drawn = example().with_search(`"tension_n_per_m": [2800, 3160]`)
  with_tool(() => {
    expect drawn.run("search").stdout.contains("The best is number 1")
    stdout = drawn.run("search --step 7").stdout
    expect stdout.lines()[2].starts_with("1     2800    3.6  21.00")
    expect stdout.contains("The best is number 2")
    expect stdout.ends_with(drawn.run("gap --step 7").stdout)
  })
}

test "each candidate names its own cautions, and only the best's are in full" with scenarios {
  drawn = DesignFile("""
    \{
      "foil": \{ "radius_mm": 4.45, "tension_n_per_m": 3160, "mass_g_per_m2": 44.5 }, "gap_um": 21,
      "backplate": \{
        "radius_mm": 2.0, "holes": [\{ "circle_radius_mm": 1.5, "count": 3, "diameter_mm": 1.6 }]
      },
      "bias_v": 200, "margin_percent": 0, "stray_capacitance_pf": 1.5, "back_volume_mm3": 130,
      "tolerances": \{
        "foil_radius_mm": \{ "minus": 0.02, "plus": 0.05 },
        "backplate_radius_mm": \{ "minus": 0.1, "plus": 0.1 }
      },
      "search": \{ "backplate_radius_mm": [2.35, 3.25, 4] }
    }
    """)
  stdout = """
    #  tension  plate    gap  lowest  highest  spread  resonance  verdict
           N/m     mm     µm   mV/Pa    mV/Pa      dB        kHz
    1     3160   2.35      -       -        -       -          -  refused
    2     3160   3.25   9.93  28.374   35.090    1.85      22.66  passes (caution: margin, holes)
    3     3160      4  10.30  24.821   31.597    2.10      22.66  passes (caution: margin)

    Number 1 is refused: at the tolerances foil -0.02, plate -0.1: holes[0] reaches the backplate's edge

    Candidates that pass: 2 of 3.
    The best is number 2, with a tension of 3160 N/m and a backplate radius of 3.25 mm.

    #   foil  plate  pull-in  margin  capacitance  sensitivity  verdict
          mm     mm        V                   pF        mV/Pa
    1  -0.02   -0.1   207.94   3.97%       28.223       28.374  passes
    2  +0.05   -0.1   205.55   2.77%       28.741       30.339  passes
    3  -0.02   +0.1   202.64   1.32%       34.046       29.895  passes
    4  +0.05   +0.1   200.11   0.05%       35.927       35.090  passes

    Corners that keep a margin of 0% at a gap of 9.93 µm: 4 of 4.
    The worst is number 4, with 0.05%.

    Caution: the margin is too small to cover the field at the edges, so the foil may collapse.

    Caution: holes this large may put the pull-in voltage several percent too high.

    Recommended gap: 9.93 µm

    """
  with_tool(() => { expect drawn.run("search") == CommandResult { stdout } })
}

test "a row names its cautions in the order in which the best's are written" with scenarios {
  drawn = two_large_holes()
    .set("backplate.holes.0.diameter_mm", "2.1")
    .set("margin_percent", "1")
    .set("tolerances.gap_um", `{ "minus": 1, "plus": 1 }`)
    .with_search(`"backplate_radius_mm": [3.6, 4.3]`)
  stdout = """
    #  tension  plate    gap  lowest  highest  spread  resonance  verdict
           N/m     mm     µm   mV/Pa    mV/Pa      dB        kHz
    1     3160    3.6  69.32  69.413   82.233    1.48      22.91  passes (caution: edges, margin, holes)
    2     3160    4.3  70.82  57.886   72.102    1.91      22.91  passes (caution: margin)

    Candidates that pass: 2 of 2.
    The best is number 1, with a tension of 3160 N/m and a backplate radius of 3.6 mm.

    #  gap  pull-in  margin  capacitance  sensitivity  verdict
        µm        V                   pF        mV/Pa
    1   -1   3595.8   1.00%       5.6959       82.233  passes
    2   +1   3754.9   5.47%       5.1974       69.413  passes

    Corners that keep a margin of 1% at a gap of 69.32 µm: 2 of 2.
    The worst is number 1, with 1.00%.

    Caution: the field at the backplate's edges, steps and holes is left out.
    Here that may put the pull-in voltage roughly 2% too high.

    Caution: the margin is too small to cover the field at the edges, so the foil may collapse.

    Caution: holes this large may put the pull-in voltage several percent too high.

    Recommended gap: 69.32 µm

    """
  with_tool(() => {
    expect drawn.run("search --bias 3560") == CommandResult { stdout }
  })
}

test "a best with all three cautions passes, and is reported as gap reports it" with scenarios {
  drawn = two_large_holes().with_search("").set("margin_percent", "1")
  with_tool(() => {
    answer = drawn.run("search --bias 3560")
    expect answer.exit_code == 0 and answer.stdout.count("Caution") == 3
    expect answer.stdout.lines()[2].ends_with("  passes (caution: edges, margin, holes)")
    expect answer.stdout.ends_with(drawn.run("gap --bias 3560").stdout)
  })
}

test "a candidate that misses a limit still names its cautions" with scenarios {
  drawn = two_large_holes().with_search(`"min_resonance_khz": 23`)
  with_tool(() => {
    answer = drawn.run("search")
    expect answer.exit_code == 1 and not answer.stdout.contains("Caution")
    expect answer.stdout.lines()[2].ends_with("  resonance too low (caution: holes)")
  })
}
