// `gap`, without a step and then with one. Its cautions are in cautions.tests.
import server/scenarios { CommandResult, run_command }
import ../main { refusal, with_tool }
import ./design_files { DesignFile, example }

// With this step, the example gets this gap, with the figures and cautions that `corners` gives it.
fn expect_rounds_to(step: Str, gap: Str) {
  listed = run_command("corners mic.json --gap {gap}")
  expect listed.exit_code == 0
  expect run_command("gap mic.json --step {step}")
    == CommandResult { stdout: "{listed.stdout}\nRecommended gap: {gap} µm\n" }
}

test "gap shows the corners at the gap that it recommends" with scenarios {
  stdout = """
    #  tension   gap  bias  pull-in  margin  capacitance  sensitivity  verdict
           N/m    µm     V        V                   pF        mV/Pa
    1     -160    -1    -2   303.04  53.05%       25.052       15.136  passes
    2     +160    -1    -2   318.80  61.01%       24.862       13.590  passes
    3     -160  +0.5    -2   352.93  78.25%       22.109       13.179  passes
    4     +160  +0.5    -2   371.28  87.51%       21.999       11.880  passes
    5     -160    -1    +2   303.04  50.02%       25.135       15.521  passes
    6     +160    -1    +2   318.80  57.82%       24.934       13.926  passes
    7     -160  +0.5    +2   352.93  74.72%       22.157       13.490  passes
    8     +160  +0.5    +2   371.28  83.80%       22.041       12.155  passes

    Corners that keep a margin of 50% at a gap of 13.76 µm: 8 of 8.
    The worst is number 5, with 50.02%.

    Recommended gap: 13.76 µm

    """
  with_tool(() => {
    expect run_command("gap mic.json") == CommandResult { stdout }
  })
}

test "the recommended gap passes as it's printed, and the next one down doesn't" with scenarios {
  with_tool(() => {
    expect run_command("corners mic.json --gap 13.76").exit_code == 0
    expect run_command("corners mic.json --gap 13.75").exit_code == 1
  })
}

test "gap uses the same --rings to find its gap and to report on it" with scenarios {
  with_tool(
    () => for (count, gap) in [(10, "21.99"), (200, "21.94")] {
      options = "mic.json --bias 400 --rings {count}"
      listed = run_command("corners {options} --gap {gap}").stdout
      expect run_command("gap {options}")
        == CommandResult { stdout: "{listed}\nRecommended gap: {gap} µm\n" }
    }
  )
}

test "gap recommends nothing if nothing passes" with scenarios {
  stdout = "No gap up to the foil's radius keeps a margin of 1000000% at every corner.\n"
  with_tool(() => {
    expect example().set("margin_percent", "1000000").run("gap")
      == CommandResult { exit_code: 1, stdout }
  })
}

test "gap refuses a design whose holes run into each other at one corner" with scenarios {
  inner = `{ "circle_radius_mm": 1.5, "count": 6, "diameter_mm": 0.8 }`
  outer = `{ "circle_radius_mm": 2.35, "count": 6, "diameter_mm": 0.8 }`
  drawn = example()
    .set("backplate.holes", "[{inner}, {outer}]")
    .set("tolerances", `{ "gap_um": { "minus": 1, "plus": 0.5 } }`)
    .set("tolerances.hole_diameter_mm", `{ "minus": 0, "plus": 0.1 }`)
  with_tool(() => {
    expect drawn.run("gap") == refusal(
      "at the tolerances gap -1, holes +0.1: holes[1] runs into holes[0] "
        + "(first_hole_deg turns a circle of holes)"
    )
  })
}

test "gap shows the corners at the rounded gap" with scenarios {
  stdout = """
    #  tension   gap  bias  pull-in  margin  capacitance  sensitivity  verdict
           N/m    µm     V        V                   pF        mV/Pa
    1     -160    -1    -2   310.86  57.00%       24.518       14.777  passes
    2     +160    -1    -2   327.02  65.16%       24.346       13.279  passes
    3     -160  +0.5    -2   361.14  82.39%       21.711       12.919  passes
    4     +160  +0.5    -2   379.92  91.87%       21.610       11.650  passes
    5     -160    -1    +2   310.86  53.89%       24.594       15.147  passes
    6     +160    -1    +2   327.02  61.89%       24.411       13.602  passes
    7     -160  +0.5    +2   361.14  78.78%       21.755       13.221  passes
    8     +160  +0.5    +2   379.92  88.08%       21.648       11.918  passes

    Corners that keep a margin of 50% at a gap of 14 µm: 8 of 8.
    The worst is number 5, with 53.89%.

    Recommended gap: 14.00 µm

    """
  with_tool(() => {
    for step in ["0.5", "0.500", "5e-1"] {
      expect run_command("gap --step {step} mic.json") == CommandResult { stdout }
    }
  })
}

test "gap rounds up to 20 µm, though 10 µm is nearer" with scenarios {
  stdout = """
    #  tension   gap  bias  pull-in   margin  capacitance  sensitivity  verdict
           N/m    µm     V        V                    pF        mV/Pa
    1     -160    -1    -2   526.11  165.71%       16.377       9.4927  passes
    2     +160    -1    -2   553.46  179.52%       16.346       8.5961  passes
    3     -160  +0.5    -2   585.50  195.70%       15.167       8.7284  passes
    4     +160  +0.5    -2   615.93  211.08%       15.144       7.9088  passes
    5     -160    -1    +2   526.11  160.45%       16.391       9.6969  passes
    6     +160    -1    +2   553.46  173.99%       16.358       8.7799  passes
    7     -160  +0.5    +2   585.50  189.85%       15.177       8.9139  passes
    8     +160  +0.5    +2   615.93  204.92%       15.153       8.0760  passes

    Corners that keep a margin of 50% at a gap of 20 µm: 8 of 8.
    The worst is number 5, with 160.45%.

    Recommended gap: 20.00 µm

    """
  with_tool(() => {
    expect run_command("gap --step 10 mic.json") == CommandResult { stdout }
  })
}

test "a gap that's a multiple of the step is kept, and any other is rounded up" with scenarios {
  with_tool(() => {
    for step in ["0.01", "0.43", "13.76"] { expect_rounds_to(step, "13.76") }
    expect_rounds_to("0.64", "14.08")
    expect_rounds_to("38.1", "38.10")
    expect_rounds_to("100", "100.00")
  })
}

test "the nearest multiple is passed over if it misses the margin" with scenarios {
  (step, nearest, wider) =
    each(("0.25", "13.75", "14.00"), ("0.29", "13.63", "13.92"), ("10", "10", "20.00"))
  with_tool(() => {
    expect run_command("corners mic.json --gap {nearest}").exit_code == 1
    expect_rounds_to(step, wider)
  })
}

test "gap recommends nothing if rounding takes it past the foil's radius" with scenarios {
  tiny = DesignFile("""
    \{
      "foil": \{ "radius_mm": 0.09, "tension_n_per_m": 100 }, "gap_um": 5,
      "backplate": \{ "radius_mm": 0.08 }, "bias_v": 12, "margin_percent": 50
    }
    """)
  stdout = "No multiple of 100.00 µm up to the foil's radius will do.\n"
  with_tool(() => {
    expect tiny.run("gap --step 100") == CommandResult { exit_code: 1, stdout }
  })
}

test "if no gap will do, gap says so and doesn't blame the step" with scenarios {
  stdout = "No gap up to the foil's radius keeps a margin of 1000000% at every corner.\n"
  with_tool(() => {
    expect example().set("margin_percent", "1000000").run("gap --step 0.5")
      == CommandResult { exit_code: 1, stdout }
  })
}

test "a design that's refused, or has no gap, gets the same answer with a step" with scenarios {
  (path, value, exit_code) = each(("margin_percent", "1000000", 1), ("foil.radius_mm", "0.09", 2))
  drawn = example().set(path, value)
  with_tool(() => {
    answer = drawn.run("gap --step 100")
    expect answer.exit_code == exit_code and answer == drawn.run("gap")
  })
}
