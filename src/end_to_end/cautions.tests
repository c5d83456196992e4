// The cautions about the edges, the margin and the holes, and then all three together.
import server/scenarios { CommandResult, run_command }
import ../main { with_tool }
import ./design_files { DesignFile, disc, example_with_no_margin, two_large_holes }

test "a gap that's wide beside the holes gets a caution" with scenarios {
  with_tool(() => {
    for command in [
      "solve mic.json --gap 150",
      "solve mic.json --gap 150 --bias 20000",
      "corners mic.json --gap 150",
      "gap mic.json --bias 7000",
    ] {
      expect run_command(command).stdout.contains("pull-in voltage roughly 5% too high")
    }
  })
}

test "the caution comes as soon as any corner would get it by itself" with scenarios {
  with_tool(() => {
    expect not run_command("solve mic.json --gap 54.5").stdout.contains("Caution")
    expect not run_command("corners mic.json --gap 54").stdout.contains("Caution")
    expect run_command("solve mic.json --gap 55").stdout.contains("roughly 2% too high")
    expect run_command("corners mic.json --gap 54.5").stdout.contains("roughly 2% too high")
  })
}

test "the caution is the same however a small backplate is drawn" with scenarios {
  step = `[{"radius_mm": 1, "depth_um": 0}, {"radius_mm": 1.001, "depth_um": 5000}]`
  with_tool(
    () => for (radius, profile) in [("1", "[]"), ("4.5", step), ("1.01", step)] {
      drawn = disc().set("backplate.radius_mm", radius).set("backplate.profile", profile)
      for command in ["solve", "corners"] {
        expect drawn.run("{command} --gap 50").stdout.contains("roughly 3% too high")
      }
    }
  )
}

test "a recommended gap gets a caution if the field at the edges would collapse it" with scenarios {
  stdout = """
    #  tension   gap  bias  pull-in  margin  capacitance  sensitivity  verdict
           N/m    µm     V        V                   pF        mV/Pa
    1     -160    -1    -2   202.22   2.13%       39.903       27.425  passes
    2     +160    -1    -2   212.73   7.44%       37.595       22.266  passes
    3     -160  +0.5    -2   246.27  24.37%       30.363       18.874  passes
    4     +160  +0.5    -2   259.07  30.84%       29.898       16.735  passes
    5     -160    -1    +2   202.22   0.11%       42.474       32.296  passes
    6     +160    -1    +2   212.73   5.31%       38.299       23.484  passes
    7     -160  +0.5    +2   246.27  21.91%       30.578       19.473  passes
    8     +160  +0.5    +2   259.07  28.25%       30.070       17.226  passes

    Corners that keep a margin of 0% at a gap of 10.45 µm: 8 of 8.
    The worst is number 5, with 0.11%.

    Caution: the margin is too small to cover the field at the edges, so the foil may collapse.

    Recommended gap: 10.45 µm

    """
  with_tool(() => {
    expect example_with_no_margin().run("gap") == CommandResult { stdout }
  })
}

test "a small margin that covers the field at the edges gets no caution" with scenarios {
  stdout = """
    Gap                21 µm
    Bias               615 V
    Pull-in voltage    621.70 V
    Margin             1.09% (0% required)
    Verdict            passes, at nominal dimensions
    Center deflection  8.3316 µm
    Narrowest gap      14.637 µm
    Capacitance        18.963 pF (14.598 pF with no bias)
    Sensitivity        40.851 mV/Pa (-27.78 dB re 1 V/Pa)

    radius mm  deflection µm
       0.0000         8.3316
       0.4450         8.2091
       0.8900         7.8443
       1.3350         7.2493
       1.7800         6.4678
       2.2250         5.6402
       2.6700         4.7379
       3.1150         3.6556
       3.5600         2.4072
       4.0050         1.1371
       4.4500         0.0000

    """
  with_tool(() => {
    expect example_with_no_margin().run("solve --bias 615") == CommandResult { stdout }
  })
}

test "a corner that isn't the worst can earn the margin's caution" with scenarios {
  stdout = """
    #  tension   gap  bias  pull-in  margin  capacitance  sensitivity  verdict
           N/m    µm     V        V                   pF        mV/Pa
    1     -160    -1    -2   565.47   0.43%       20.286       43.501  passes
    2     +160    -1    -2   594.86   5.66%       18.668       32.187  passes
    3     -160  +0.5    -2   626.24  11.23%       16.754       30.492  passes
    4     +160  +0.5    -2   658.79  17.01%       16.328       26.362  passes
    5     -160    -1    +2   565.47  -0.27%            -            -  collapses
    6     +160    -1    +2   594.86   4.91%       18.800       32.912  passes
    7     -160  +0.5    +2   626.24  10.44%       16.826       30.974  passes
    8     +160  +0.5    +2   658.79  16.19%       16.379       26.708  passes

    Corners that keep a margin of 0% at a gap of 21 µm: 7 of 8.
    The worst is number 5, with -0.27%.

    Caution: the margin is too small to cover the field at the edges, so the foil may collapse.

    """
  with_tool(() => {
    expect example_with_no_margin().run("corners --bias 565")
      == CommandResult { exit_code: 1, stdout }
  })
}

test "a rounded gap has its own cautions, and not those of the smallest" with scenarios {
  with_tool(() => {
    expect example_with_no_margin().run("gap").stdout.contains("Caution: the margin")
    expect not example_with_no_margin().run("gap --step 2.5").stdout.contains("Caution")
    wide = example_with_no_margin().run("gap --step 60").stdout
    expect wide.count("Caution") == 1 and wide.contains("roughly 2% too high")
  })
}

test "a gap that's recommended over large holes gets a caution" with scenarios {
  stdout = """
    #  pull-in  margin  capacitance  sensitivity  verdict
             V                   pF        mV/Pa
    1   300.19  50.09%       22.106       18.008  passes

    Corners that keep a margin of 50% at a gap of 11.43 µm: 1 of 1.
    The worst is number 1, with 50.09%.

    Caution: holes this large may put the pull-in voltage several percent too high.

    Recommended gap: 11.43 µm

    """
  with_tool(() => {
    expect two_large_holes().run("gap") == CommandResult { stdout }
  })
}

test "large holes get their caution even if the foil collapses" with scenarios {
  stdout = """
    Gap              21 µm
    Bias             900 V
    Pull-in voltage  747.58 V
    Margin           -16.94% (50% required)
    Verdict          collapses, at nominal dimensions

    The foil snaps against the backplate at this bias, so there's no operating point.

    Caution: holes this large may put the pull-in voltage several percent too high.

    """
  with_tool(() => {
    expect two_large_holes().run("solve --bias 900") == CommandResult { exit_code: 1, stdout }
  })
}

test "holes of half the radius are large only where the backplate shrinks" with scenarios {
  drawn = DesignFile("""
    \{
      "foil": \{ "radius_mm": 4.45, "tension_n_per_m": 3160 }, "gap_um": 21,
      "backplate": \{
        "radius_mm": 3.6,
        "holes": [
          \{ "circle_radius_mm": 0, "count": 1, "diameter_mm": 2 },
          \{ "circle_radius_mm": 2.4, "count": 3, "diameter_mm": 1.8 }
        ]
      },
      "bias_v": 200, "margin_percent": 50,
      "tolerances": \{ "backplate_radius_mm": \{ "minus": 0.02, "plus": 0.02 } }
    }
    """)
  nominal = """
    Gap                21 µm
    Bias               200 V
    Pull-in voltage    652.39 V
    Margin             226.19% (50% required)
    Verdict            passes, at nominal dimensions
    Center deflection  0.37514 µm
    Narrowest gap      20.625 µm
    Capacitance        12.787 pF (12.631 pF with no bias)
    Sensitivity        9.6653 mV/Pa (-40.30 dB re 1 V/Pa)

    radius mm  deflection µm
       0.0000        0.37514
       0.4450        0.37514
       0.8900        0.37514
       1.3350        0.36841
       1.7800        0.34258
       2.2250        0.30568
       2.6700        0.26039
       3.1150        0.20579
       3.5600        0.13847
       4.0050        0.06543
       4.4500        0.00000

    """
  listed = """
    #  plate  pull-in   margin  capacitance  sensitivity  verdict
          mm        V                    pF        mV/Pa
    1  -0.02   653.68  226.84%       12.595       9.7308  passes
    2  +0.02   651.15  225.57%       12.981       9.5999  passes

    Corners that keep a margin of 50% at a gap of 21 µm: 2 of 2.
    The worst is number 2, with 225.57%.

    Caution: holes this large may put the pull-in voltage several percent too high.

    """
  with_tool(() => {
    expect drawn.run("solve") == CommandResult { stdout: nominal }
    expect drawn.run("corners") == CommandResult { stdout: listed }
  })
}

test "the cautions come in the order of edges, margin and holes" with scenarios {
  stdout = """
    Gap                60 µm
    Bias               3560 V
    Pull-in voltage    3610.4 V
    Margin             1.41% (50% required)
    Verdict            too little margin, at nominal dimensions
    Center deflection  21.785 µm
    Narrowest gap      38.215 µm
    Capacitance        5.1259 pF (3.9244 pF with no bias)
    Sensitivity        85.064 mV/Pa (-21.41 dB re 1 V/Pa)

    radius mm  deflection µm
       0.0000         21.785
       0.4450         21.479
       0.8900         20.979
       1.3350         20.203
       1.7800         19.024
       2.2250         17.324
       2.6700         15.002
       3.1150         11.948
       3.5600          8.001
       4.0050          3.780
       4.4500          0.000

    Caution: the field at the backplate's edges, steps and holes is left out.
    Here that may put the pull-in voltage roughly 3% too high.

    Caution: the margin is too small to cover the field at the edges, so the foil may collapse.

    Caution: holes this large may put the pull-in voltage several percent too high.

    """
  with_tool(() => {
    expect two_large_holes().run("solve --gap 60 --bias 3560")
      == CommandResult { exit_code: 1, stdout }
  })
}

test "a capsule that passes with all three cautions still exits with 0" with scenarios {
  drawn = two_large_holes().set("margin_percent", "1")
  with_tool(() => {
    for command in ["solve", "corners", "gap"] {
      answer = drawn.run("{command} --gap 60 --bias 3560")
      expect answer.exit_code == 0 and answer.stdout.count("Caution") == 3
    }
  })
}

test "CSV output and the answer that no gap will do carry no caution" with scenarios {
  options = "--gap 60 --bias 3560"
  drawn = two_large_holes().set("margin_percent", "1000000")
  with_tool(() => {
    expect drawn.run("corners {options}").stdout.count("Caution") == 3
    for (command, start) in [("shape", "radius_mm,"), ("curve", "voltage_v,"), ("gap", "No gap")] {
      stdout = drawn.run("{command} {options}").stdout
      expect stdout.starts_with(start) and not stdout.contains("Caution")
    }
  })
}
