// How `search` widens a gap to meet the spread limit.
import server/scenarios { CommandResult }
import ../main { with_tool }
import ./design_files { DesignFile, example, example_with_no_margin }

// With 3160 N/m, its spread is 1.21 dB at its first gap, 1.09 dB near 18 µm and 1.46 dB at 100 µm.
fn dipping() -> DesignFile {
  tenth = `{ "minus": 0.1, "plus": 0.1 }`
  example()
    .set("backplate.radius_mm", "3")
    .set("stray_capacitance_pf", "5")
    .set("tolerances.gap_um", tenth)
    .set("tolerances.backplate_radius_mm", tenth)
    .without("tolerances.bias_v")
}

test "search widens a gap to meet the spread limit, or else keeps the first" with scenarios {
  drawn = example().with_search(
    `"tension_n_per_m": [3160, 1500, 1750, 4000, 2800], "backplate_radius_mm": [3], `
      + `"min_resonance_khz": 15.5, "max_spread_db": 1.8`
  )
  stdout = """
    #  tension  plate    gap  lowest  highest  spread  resonance  verdict
           N/m     mm     µm   mV/Pa    mV/Pa      dB        kHz
    1     3160      3  19.54  8.9500   11.011    1.80      22.33  passes
    2     1500      3  17.20  20.252   28.755    3.05      14.92  resonance too low
    3     1750      3  16.23  18.900   26.248    2.86      16.25  spread too wide
    4     4000      3  16.03  8.8845   10.930    1.80      25.26  passes
    5     2800      3  22.50  8.5676   10.540    1.80      20.94  passes

    Candidates that pass: 3 of 5.
    The best is number 1, with a tension of 3160 N/m and a backplate radius of 3 mm.

    #  tension   gap  bias  pull-in   margin  capacitance  sensitivity  verdict
           N/m    µm     V        V                    pF        mV/Pa
    1     -160    -1    -2   546.50  176.01%       10.781       10.780  passes
    2     +160    -1    -2   574.91  190.35%       10.761       9.7633  passes
    3     -160  +0.5    -2   609.15  207.65%       9.9807       9.8761  passes
    4     +160  +0.5    -2   640.81  223.64%       9.9660       8.9500  passes
    5     -160    -1    +2   546.50  170.54%       10.789       11.011  passes
    6     +160    -1    +2   574.91  184.60%       10.768       9.9713  passes
    7     -160  +0.5    +2   609.15  201.56%       9.9870       10.085  passes
    8     +160  +0.5    +2   640.81  217.23%       9.9716       9.1387  passes

    Corners that keep a margin of 50% at a gap of 19.54 µm: 8 of 8.
    The worst is number 5, with 170.54%.

    Recommended gap: 19.54 µm

    """
  with_tool(() => { expect drawn.run("search") == CommandResult { stdout } })
}

test "search widens a gap in whole steps" with scenarios {
  drawn = example().with_search(
    `"tension_n_per_m": [2800, 3000, 3160], "backplate_radius_mm": [3.6], "max_spread_db": 2`
  )
  stdout = """
    #  tension  plate    gap  lowest  highest  spread  resonance  verdict
           N/m     mm     µm   mV/Pa    mV/Pa      dB        kHz
    1     2800    3.6  20.00  8.8430   10.989    1.89      20.94  passes
    2     3000    3.6  17.50  9.5788   12.005    1.97      21.72  passes
    3     3160    3.6  17.50  9.1242   11.366    1.91      22.33  passes

    Candidates that pass: 3 of 3.
    The best is number 2, with a tension of 3000 N/m and a backplate radius of 3.6 mm.

    #  tension   gap  bias  pull-in   margin  capacitance  sensitivity  verdict
           N/m    µm     V        V                    pF        mV/Pa
    1     -160    -1    -2   420.26  112.25%       18.964       11.742  passes
    2     +160    -1    -2   443.31  123.89%       18.900       10.559  passes
    3     -160  +0.5    -2   474.52  139.66%       17.328       10.639  passes
    4     +160  +0.5    -2   500.55  152.80%       17.284       9.5788  passes
    5     -160    -1    +2   420.26  108.05%       18.990       12.005  passes
    6     +160    -1    +2   443.31  119.46%       18.923       10.792  passes
    7     -160  +0.5    +2   474.52  134.91%       17.346       10.872  passes
    8     +160  +0.5    +2   500.55  147.79%       17.300       9.7863  passes

    Corners that keep a margin of 50% at a gap of 17.5 µm: 8 of 8.
    The worst is number 5, with 108.05%.

    Recommended gap: 17.50 µm

    """
  with_tool(() => {
    expect drawn.run("search --step 2.5") == CommandResult { stdout }
  })
}

test "a coarse step widens a gap as far as its last multiple within 100 µm" with scenarios {
  drawn = example_with_no_margin()
    .with_search(`"tension_n_per_m": [2400, 3160, 4000], "max_spread_db": 1.2`)
  stdout = """
    #  tension  plate    gap  lowest  highest  spread  resonance  verdict
           N/m     mm     µm   mV/Pa    mV/Pa      dB        kHz
    1     2400    3.6  30.00  6.5547   8.0292    1.77      19.29  spread too wide
    2     3160    3.6  90.00  1.4093   1.6174    1.20      22.33  passes (caution: edges)
    3     4000    3.6  60.00  1.8738   2.1278    1.11      25.26  passes (caution: edges)

    Candidates that pass: 2 of 3.
    The best is number 3, with a tension of 4000 N/m and a backplate radius of 3.6 mm.

    #  tension   gap  bias  pull-in    margin  capacitance  sensitivity  verdict
           N/m    µm     V        V                     pF        mV/Pa
    1     -160    -1    -2   3044.4  1437.62%       5.3312       2.0856  passes
    2     +160    -1    -2   3168.8  1500.40%       5.3310       1.9312  passes
    3     -160  +0.5    -2   3158.7  1495.30%       5.2007       2.0236  passes
    4     +160  +0.5    -2   3287.6  1560.45%       5.2005       1.8738  passes
    5     -160    -1    +2   3044.4  1407.17%       5.3314       2.1278  passes
    6     +160    -1    +2   3168.8  1468.71%       5.3311       1.9703  passes
    7     -160  +0.5    +2   3158.7  1463.71%       5.2008       2.0646  passes
    8     +160  +0.5    +2   3287.6  1527.57%       5.2006       1.9118  passes

    Corners that keep a margin of 0% at a gap of 60 µm: 8 of 8.
    The worst is number 5, with 1407.17%.

    Caution: the field at the backplate's edges, steps and holes is left out.
    Here that may put the pull-in voltage roughly 2% too high.

    Recommended gap: 60.00 µm

    """
  with_tool(() => {
    expect drawn.run("search --step 30") == CommandResult { stdout }
  })
}

test "a widened candidate has the cautions of its wider gap, and not of its first" with scenarios {
  with_tool(
    () => for (limit, caution) in [(9.0, "margin"), (1.2, "edges")] {
      drawn = example_with_no_margin().with_search("\"max_spread_db\": {limit}")
      stdout = drawn.run("search").stdout
      expect stdout.lines()[2].ends_with("  passes (caution: {caution})")
      expect stdout.count("Caution") == 1
    }
  )
}

test "search widens a gap into a dip in the spread, though 100 µm wouldn't do" with scenarios {
  drawn = dipping().with_search(`"tension_n_per_m": [3160, 6000], "max_spread_db": 1.15`)
  stdout = """
    #  tension  plate    gap  lowest  highest  spread  resonance  verdict
           N/m     mm     µm   mV/Pa    mV/Pa      dB        kHz
    1     3160      3  13.45  11.731   13.392    1.15      22.33  passes
    2     6000      3   9.52  9.7118   10.621    0.78      31.15  passes

    Candidates that pass: 2 of 2.
    The best is number 1, with a tension of 3160 N/m and a backplate radius of 3 mm.

    #  tension   gap  plate  pull-in  margin  capacitance  sensitivity  verdict
           N/m    µm     mm        V                   pF        mV/Pa
    1     -160  -0.1   -0.1   354.23  77.11%       13.852       13.324  passes
    2     +160  -0.1   -0.1   372.64  86.32%       13.777       11.977  passes
    3     -160  +0.1   -0.1   361.42  80.71%       13.634       13.044  passes
    4     +160  +0.1   -0.1   380.21  90.10%       13.564       11.731  passes
    5     -160  -0.1   +0.1   342.51  71.25%       16.441       13.392  passes
    6     +160  -0.1   +0.1   360.32  80.16%       16.346       12.032  passes
    7     -160  +0.1   +0.1   349.50  74.75%       16.177       13.112  passes
    8     +160  +0.1   +0.1   367.67  83.83%       16.088       11.786  passes

    Corners that keep a margin of 50% at a gap of 13.45 µm: 8 of 8.
    The worst is number 5, with 71.25%.

    Recommended gap: 13.45 µm

    """
  with_tool(() => { expect drawn.run("search") == CommandResult { stdout } })
}

test "search finds the first spacer in a narrow dip" with scenarios {
  drawn = dipping().with_search(`"max_spread_db": 1.093`)
  stdout = """
    #  tension  plate    gap  lowest  highest  spread  resonance  verdict
           N/m     mm     µm   mV/Pa    mV/Pa      dB        kHz
    1     3160      3  17.50  8.2250   9.3267    1.10      22.33  passes

    Candidates that pass: 1 of 1.
    The best is number 1, with a tension of 3160 N/m and a backplate radius of 3 mm.

    #  tension   gap  plate  pull-in   margin  capacitance  sensitivity  verdict
           N/m    µm     mm        V                    pF        mV/Pa
    1     -160  -0.1   -0.1   508.91  154.45%       10.548       9.2387  passes
    2     +160  -0.1   -0.1   535.37  167.68%       10.525       8.3522  passes
    3     -160  +0.1   -0.1   517.02  158.51%       10.429       9.0967  passes
    4     +160  +0.1   -0.1   543.90  171.95%       10.406       8.2250  passes
    5     -160  -0.1   +0.1   492.76  146.38%       12.472       9.3267  passes
    6     +160  -0.1   +0.1   518.37  159.18%       12.442       8.4307  passes
    7     -160  +0.1   +0.1   500.63  150.31%       12.329       9.1859  passes
    8     +160  +0.1   +0.1   526.66  163.33%       12.301       8.3047  passes

    Corners that keep a margin of 50% at a gap of 17.5 µm: 8 of 8.
    The worst is number 5, with 146.38%.

    Recommended gap: 17.50 µm

    """
  with_tool(() => {
    expect drawn.run("search --step 0.5") == CommandResult { stdout }
  })
}

test "a candidate keeps its first gap if the dip doesn't reach the limit" with scenarios {
  drawn = dipping().with_search(`"tension_n_per_m": [3160, 6000], "max_spread_db": 1.08`)
  stdout = """
    #  tension  plate    gap  lowest  highest  spread  resonance  verdict
           N/m     mm     µm   mV/Pa    mV/Pa      dB        kHz
    1     3160      3  12.21  13.442   15.457    1.22      22.33  spread too wide
    2     6000      3   9.52  9.7118   10.621    0.78      31.15  passes

    Candidates that pass: 1 of 2.
    The best is number 2, with a tension of 6000 N/m and a backplate radius of 3 mm.

    #  tension   gap  plate  pull-in  margin  capacitance  sensitivity  verdict
           N/m    µm     mm        V                   pF        mV/Pa
    1     -160  -0.1   -0.1   311.18  55.59%       19.318       10.610  passes
    2     +160  -0.1   -0.1   319.59  59.79%       19.237       9.9980  passes
    3     -160  +0.1   -0.1   319.81  59.90%       18.879       10.300  passes
    4     +160  +0.1   -0.1   328.45  64.22%       18.805       9.7118  passes
    5     -160  -0.1   +0.1   300.13  50.06%       23.051       10.621  passes
    6     +160  -0.1   +0.1   308.25  54.12%       22.944       10.003  passes
    7     -160  +0.1   +0.1   308.51  54.25%       22.511       10.308  passes
    8     +160  +0.1   +0.1   316.85  58.42%       22.414       9.7147  passes

    Corners that keep a margin of 50% at a gap of 9.52 µm: 8 of 8.
    The worst is number 5, with 50.06%.

    Recommended gap: 9.52 µm

    """
  with_tool(() => { expect drawn.run("search") == CommandResult { stdout } })
}
