// These tests run the real main on a simulated machine.
import server/scenarios { CommandResult, run_command }
import ./end_to_end/design_files {
  DesignFile, disc, example, example_with_no_margin, two_large_holes,
}
import ./samples { half_inch_json }

fn with_tool(scene: fn()) {
  scenarios.run(main, autostart: false, files: [("mic.json", half_inch_json.utf8_lossy())], scene)
}

fn refusal(message: Str) -> CommandResult {
  CommandResult { exit_code: 2, stderr: "pullin: {message}\n" }
}

test "a stable capsule with too little margin gets its figures, and exit code 1" with scenarios {
  with_tool(() => {
    answer = run_command("solve mic.json --bias 500")
    expect answer.exit_code == 1
    expect answer.stdout.contains("too little margin") and answer.stdout.contains("mV/Pa")
  })
}

test "solve reports the operating point" with scenarios {
  stdout = """
    Gap                21 µm
    Bias               200 V
    Pull-in voltage    621.70 V
    Margin             210.85% (50% required)
    Verdict            passes, at nominal dimensions
    Center deflection  0.47028 µm
    Narrowest gap      20.853 µm
    Capacitance        14.798 pF (14.598 pF with no bias)
    Sensitivity        8.1672 mV/Pa (-41.76 dB re 1 V/Pa)

    radius mm  deflection µm
       0.0000        0.47028
       0.4450        0.46478
       0.8900        0.44819
       1.3350        0.42038
       1.7800        0.38241
       2.2250        0.34073
       2.6700        0.29285
       3.1150        0.23101
       3.5600        0.15429
       4.0050        0.07290
       4.4500        0.00000

    """
  with_tool(() => {
    expect run_command("solve mic.json") == CommandResult { stdout }
  })
}

test "a bias beyond collapse gets no sensitivity" with scenarios {
  stdout = """
    Gap              21 µm
    Bias             700 V
    Pull-in voltage  621.70 V
    Margin           -11.19% (50% required)
    Verdict          collapses, at nominal dimensions

    The foil snaps against the backplate at this bias, so there's no operating point.

    """
  with_tool(() => {
    expect run_command("solve mic.json --bias 700") == CommandResult { exit_code: 1, stdout }
  })
}

test "a design that's mistyped or can't be built is refused" with scenarios {
  misspelled = """
    \{
      "foil": \{ "radius_mm": 4.45, "tension_n_per_m": 3160 }, "gap_um": 21,
      "backplate": \{ "radius_mm": 3.6, "hole": [] },
      "bias_v": 200, "margin_percent": 50
    }
    """
  with_tool(() => {
    expect run_command("solve x") == refusal(`"x": no such file or folder`)
    expect run_command("solve -", input: misspelled)
      == refusal(`"backplate": line 3: hole isn't allowed here. Did you mean holes?`)
    for tension in ["0", "-1", "1e300", `"NaN"`] {
      expect example().set("foil.tension_n_per_m", tension).run("solve")
        == refusal(`"foil.tension_n_per_m": must be from 0.000001 to 1000000`)
    }

    expect example().set("backplate.profile.1.radius_mm", "3.7").run("solve")
      == refusal(`"backplate.profile": must be in order of rising radius`)
    expect example().set("foil.radius_mm", "3").run("solve")
      == refusal("the backplate is wider than the foil")
    expect run_command("solve mic.json --gap 0")
      == refusal("--gap: must be from 0.000001 to 1000000 (see --help)")
  })
}

test "help goes to standard output, with exit code 0" with scenarios {
  stdout = """
    usage: pullin solve [options] DESIGN
    report pull-in, shape, capacitance and sensitivity
      --bias VOLTS    use this bias in place of the design's
      --gap MICRONS   use this gap in place of the design's
      --rings N       the fewest rings to lay over the backplate (10 to 100000) (200 by default)
      --step MICRONS  round recommended gaps up to a multiple of this (0.01 by default)
      -h, --help

    """
  with_tool(() => {
    expect run_command("solve --help") == CommandResult { stdout }
  })
}

test "a reader that goes away ends the tool with 141" with scenarios {
  command = each("solve mic.json", "--help", "solve --help")
  with_tool(() => {
    process = scenarios.start_command(command)
    process.close_output()
    expect process.wait_for_exit(1m) == 141
  })
}

test "shape runs from the center to the rim, and prints nothing beyond collapse" with scenarios {
  with_tool(() => {
    answer = run_command("shape mic.json")
    lines = answer.stdout.lines()
    expect answer.exit_code == 0 and lines.size > 200
    expect lines[0] == "radius_mm,deflection_um"
    expect lines[1].starts_with("0,0.4702") and lines.last() == "4.4500000,0"
    expect run_command("shape mic.json --bias 700") == CommandResult {
      exit_code: 1,
      stderr: "pullin: the foil snaps against the backplate at this bias\n",
    }
  })
}

test "curve labels every row after the pull-in voltage as unstable" with scenarios {
  with_tool(() => {
    answer = run_command("curve mic.json")
    lines = answer.stdout.lines()
    expect lines[..2]
      == ["voltage_v,center_deflection_um,narrowest_gap_um,branch", "0,0,21.000000,stable"]
    turn = lines.find_where(line => line.starts_with("621.70")) else panic("the turn is a row")
    expect lines[1..turn + 1].all(line => line.ends_with(",stable"))
    expect lines.size > turn + 10 and lines[turn + 1..].all(line => line.ends_with(",unstable"))
  })
}

test "corners gives no sensitivity for those that collapse" with scenarios {
  stdout = """
    #  tension   gap  bias  pull-in  margin  capacitance  sensitivity  verdict
           N/m    µm     V        V                   pF        mV/Pa
    1     -160    -1    -2   565.47  -2.17%            -            -  collapses
    2     +160    -1    -2   594.86   2.91%       19.241       35.363  too little margin
    3     -160  +0.5    -2   626.24   8.34%       17.047       32.418  too little margin
    4     +160  +0.5    -2   658.79  13.97%       16.531       27.709  too little margin
    5     -160    -1    +2   565.47  -2.84%            -            -  collapses
    6     +160    -1    +2   594.86   2.21%       19.447       36.527  too little margin
    7     -160  +0.5    +2   626.24   7.60%       17.136       32.997  too little margin
    8     +160  +0.5    +2   658.79  13.19%       16.590       28.094  too little margin

    Corners that keep a margin of 50% at a gap of 21 µm: 0 of 8.
    The worst is number 5, with -2.84%.

    """
  with_tool(() => {
    expect run_command("corners mic.json --bias 580") == CommandResult { exit_code: 1, stdout }
  })
}

test "corners exits with 0 only if all of them pass" with scenarios {
  with_tool(() => {
    expect run_command("corners mic.json").exit_code == 0
    one_short = run_command("corners mic.json --bias 377")
    expect one_short.exit_code == 1 and one_short.stdout.contains("7 of 8")
  })
}

test "gap shows the corners at the gap that it recommends" with scenarios {
  stdout = """
    #  tension   gap  bias  pull-in  margin  capacitance  sensitivity  verdict
           N/m    µm     V        V                   pF        mV/Pa
    1     -160    -1    -2   303.04  53.05%       25.052       15.136  passes
    2     +160    -1    -2   318.80  61.01%       24.862       13.590  passes
    3     -160  +0.5    -2   352.93  78.25%       22.109       13.179  passes
    4     +160  +0.5    -2   371.28  87.51%       21.999       11.880  passes
    5     -160    -1    +2   303.04  50.02%       25.135       15.521  passes
    6     +160    -1    +2   318.80  57.82%       24.934       13.926  passes
    7     -160  +0.5    +2   352.93  74.72%       22.157       13.490  passes
    8     +160  +0.5    +2   371.28  83.80%       22.041       12.155  passes

    Corners that keep a margin of 50% at a gap of 13.76 µm: 8 of 8.
    The worst is number 5, with 50.02%.

    Recommended gap: 13.76 µm

    """
  with_tool(() => {
    expect run_command("gap mic.json") == CommandResult { stdout }
  })
}

test "the recommended gap passes as it's printed, and the next one down doesn't" with scenarios {
  with_tool(() => {
    expect run_command("corners mic.json --gap 13.76").exit_code == 0
    expect run_command("corners mic.json --gap 13.75").exit_code == 1
  })
}

test "gap recommends nothing if nothing passes" with scenarios {
  stdout = "No gap up to the foil's radius keeps a margin of 1000000% at every corner.\n"
  with_tool(() => {
    expect example().set("margin_percent", "1000000").run("gap")
      == CommandResult { exit_code: 1, stdout }
  })
}

test "a gap that's wide beside the holes gets a caution" with scenarios {
  with_tool(() => {
    for command in [
      "solve mic.json --gap 150",
      "solve mic.json --gap 150 --bias 20000",
      "corners mic.json --gap 150",
      "gap mic.json --bias 7000",
    ] {
      expect run_command(command).stdout.contains("pull-in voltage roughly 5% too high")
    }
  })
}

test "the caution comes as soon as any corner would get it by itself" with scenarios {
  with_tool(() => {
    expect not run_command("solve mic.json --gap 54.5").stdout.contains("Caution")
    expect not run_command("corners mic.json --gap 54").stdout.contains("Caution")
    expect run_command("solve mic.json --gap 55").stdout.contains("roughly 2% too high")
    expect run_command("corners mic.json --gap 54.5").stdout.contains("roughly 2% too high")
  })
}

const commands: List<Text> = ["solve", "shape", "curve", "corners", "gap"]

test "--bias and --gap do for every command what editing the design does" with scenarios {
  with_tool(
    () => for command in commands {
      as_drawn = run_command("{command} mic.json")
      biased = run_command("{command} mic.json --bias 250")
      expect biased == example().set("bias_v", "250").run(command)
      expect biased.exit_code == 0 and (biased == as_drawn) == (command == "curve")

      widened = run_command("{command} mic.json --gap 25")
      expect widened == example().set("gap_um", "25").run(command)
      expect widened.exit_code == 0 and (widened == as_drawn) == (command == "gap")
    }
  )
}

test "every command heeds --rings, and takes 200 without it" with scenarios {
  with_tool(
    () => for command in commands {
      usual = run_command("{command} mic.json")
      coarse = run_command("{command} mic.json --rings 10")
      expect run_command("{command} mic.json --rings 200") == usual
      expect coarse.exit_code == 0 and coarse.stdout != usual.stdout
      for count in [9, 100_001] {
        expect run_command("{command} mic.json --rings {count}")
          == refusal("--rings must be 10 to 100000 (see --help)")
      }
    }
  )
}

test "gap searches with the rings that were asked for, and reports with them" with scenarios {
  with_tool(
    () => for (count, gap) in [(10, "21.99"), (200, "21.94")] {
      options = "mic.json --bias 400 --rings {count}"
      listed = run_command("corners {options} --gap {gap}").stdout
      expect run_command("gap {options}")
        == CommandResult { stdout: "{listed}\nRecommended gap: {gap} µm\n" }
    }
  )
}

test "no command gives figures for a design that can't be built" with scenarios {
  with_tool(() => {
    for command in commands {
      expect example().set("backplate.holes.0.count", "13").run(command)
        == refusal("the holes of holes[0] run into each other")
      expect example().set("backplate.profile.1.radius_mm", "3.6").run(command)
        == refusal(`"backplate.profile": must be in order of rising radius`)
    }
  })
}

// The numbers in each row of the CSV that a command prints for the disc.
fn rows_for_disc(command: Str) -> List<List<F64>> {
  answer = disc().run(command)
  lines = answer.stdout.lines()
  expect answer.exit_code == 0 and lines.size > 50
  lines[1..].map(line => line.split(',').filter_map(cell => cell.to_float()))
}

test "every row of a weakly pulled disc's shape lies on the textbook parabola" with scenarios {
  center_um = 8.8594e-12 / (2.0 * 20e-6 * 20e-6) * 4.5 * 4.5 / (4.0 * 3000.0)
  with_tool(() => {
    for row in rows_for_disc("shape") {
      [radius_mm, deflection_um] = row else panic("a row has two numbers")
      expect (deflection_um / center_um).is_near(1.0 - (radius_mm / 4.5).powi(2), 1e-4)
    }
  })
}

test "in every row of a disc's curve, the deflection and the gap left add up" with scenarios {
  with_tool(() => {
    for row in rows_for_disc("curve") {
      [_, center_um, narrowest_um] = row else panic("a row has three numbers")
      expect (center_um + narrowest_um).is_near(20.0, 2e-6)
    }
  })
}

test "solve rounds a near miss down, so that it doesn't look like a pass" with scenarios {
  with_tool(() => {
    // The pull-in voltage is 566.4166 V.
    answer = example().set("foil.tension_n_per_m", "3010").run("solve --gap 20 --bias 377.62")
    expect answer.exit_code == 1
    expect answer.stdout.lines()[2..4]
      == ["Pull-in voltage    566.41 V", "Margin             49.99% (50% required)"]
  })
}

test "the caution is the same however a small backplate is drawn" with scenarios {
  step = `[{"radius_mm": 1, "depth_um": 0}, {"radius_mm": 1.001, "depth_um": 5000}]`
  with_tool(
    () => for (radius, profile) in [("1", "[]"), ("4.5", step), ("1.01", step)] {
      drawn = disc().set("backplate.radius_mm", radius).set("backplate.profile", profile)
      for command in ["solve", "corners"] {
        expect drawn.run("{command} --gap 50").stdout.contains("roughly 3% too high")
      }
    }
  )
}

test "a recommended gap gets a caution if the field at the edges would collapse it" with scenarios {
  stdout = """
    #  tension   gap  bias  pull-in  margin  capacitance  sensitivity  verdict
           N/m    µm     V        V                   pF        mV/Pa
    1     -160    -1    -2   202.22   2.13%       39.903       27.425  passes
    2     +160    -1    -2   212.73   7.44%       37.595       22.266  passes
    3     -160  +0.5    -2   246.27  24.37%       30.363       18.874  passes
    4     +160  +0.5    -2   259.07  30.84%       29.898       16.735  passes
    5     -160    -1    +2   202.22   0.11%       42.474       32.296  passes
    6     +160    -1    +2   212.73   5.31%       38.299       23.484  passes
    7     -160  +0.5    +2   246.27  21.91%       30.578       19.473  passes
    8     +160  +0.5    +2   259.07  28.25%       30.070       17.226  passes

    Corners that keep a margin of 0% at a gap of 10.45 µm: 8 of 8.
    The worst is number 5, with 0.11%.

    Caution: the margin is too small to cover the field at the edges, so the foil may collapse.

    Recommended gap: 10.45 µm

    """
  with_tool(() => {
    expect example_with_no_margin().run("gap") == CommandResult { stdout }
  })
}

test "a small margin that covers the field at the edges gets no caution" with scenarios {
  stdout = """
    Gap                21 µm
    Bias               615 V
    Pull-in voltage    621.70 V
    Margin             1.09% (0% required)
    Verdict            passes, at nominal dimensions
    Center deflection  8.3316 µm
    Narrowest gap      14.637 µm
    Capacitance        18.963 pF (14.598 pF with no bias)
    Sensitivity        40.851 mV/Pa (-27.78 dB re 1 V/Pa)

    radius mm  deflection µm
       0.0000         8.3316
       0.4450         8.2091
       0.8900         7.8443
       1.3350         7.2493
       1.7800         6.4678
       2.2250         5.6402
       2.6700         4.7379
       3.1150         3.6556
       3.5600         2.4072
       4.0050         1.1371
       4.4500         0.0000

    """
  with_tool(() => {
    expect example_with_no_margin().run("solve --bias 615") == CommandResult { stdout }
  })
}

test "a corner that isn't the worst can earn the margin's caution" with scenarios {
  stdout = """
    #  tension   gap  bias  pull-in  margin  capacitance  sensitivity  verdict
           N/m    µm     V        V                   pF        mV/Pa
    1     -160    -1    -2   565.47   0.43%       20.286       43.501  passes
    2     +160    -1    -2   594.86   5.66%       18.668       32.187  passes
    3     -160  +0.5    -2   626.24  11.23%       16.754       30.492  passes
    4     +160  +0.5    -2   658.79  17.01%       16.328       26.362  passes
    5     -160    -1    +2   565.47  -0.27%            -            -  collapses
    6     +160    -1    +2   594.86   4.91%       18.800       32.912  passes
    7     -160  +0.5    +2   626.24  10.44%       16.826       30.974  passes
    8     +160  +0.5    +2   658.79  16.19%       16.379       26.708  passes

    Corners that keep a margin of 0% at a gap of 21 µm: 7 of 8.
    The worst is number 5, with -0.27%.

    Caution: the margin is too small to cover the field at the edges, so the foil may collapse.

    """
  with_tool(() => {
    expect example_with_no_margin().run("corners --bias 565")
      == CommandResult { exit_code: 1, stdout }
  })
}

test "a gap that's recommended over large holes gets a caution" with scenarios {
  stdout = """
    #  pull-in  margin  capacitance  sensitivity  verdict
             V                   pF        mV/Pa
    1   300.19  50.09%       22.106       18.008  passes

    Corners that keep a margin of 50% at a gap of 11.43 µm: 1 of 1.
    The worst is number 1, with 50.09%.

    Caution: holes this large may put the pull-in voltage several percent too high.

    Recommended gap: 11.43 µm

    """
  with_tool(() => {
    expect two_large_holes().run("gap") == CommandResult { stdout }
  })
}

test "large holes get their caution even if the foil collapses" with scenarios {
  stdout = """
    Gap              21 µm
    Bias             900 V
    Pull-in voltage  747.58 V
    Margin           -16.94% (50% required)
    Verdict          collapses, at nominal dimensions

    The foil snaps against the backplate at this bias, so there's no operating point.

    Caution: holes this large may put the pull-in voltage several percent too high.

    """
  with_tool(() => {
    expect two_large_holes().run("solve --bias 900") == CommandResult { exit_code: 1, stdout }
  })
}

test "the cautions come in the order of edges, margin and holes" with scenarios {
  stdout = """
    Gap                60 µm
    Bias               3560 V
    Pull-in voltage    3610.4 V
    Margin             1.41% (50% required)
    Verdict            too little margin, at nominal dimensions
    Center deflection  21.785 µm
    Narrowest gap      38.215 µm
    Capacitance        5.1259 pF (3.9244 pF with no bias)
    Sensitivity        85.064 mV/Pa (-21.41 dB re 1 V/Pa)

    radius mm  deflection µm
       0.0000         21.785
       0.4450         21.479
       0.8900         20.979
       1.3350         20.203
       1.7800         19.024
       2.2250         17.324
       2.6700         15.002
       3.1150         11.948
       3.5600          8.001
       4.0050          3.780
       4.4500          0.000

    Caution: the field at the backplate's edges, steps and holes is left out.
    Here that may put the pull-in voltage roughly 3% too high.

    Caution: the margin is too small to cover the field at the edges, so the foil may collapse.

    Caution: holes this large may put the pull-in voltage several percent too high.

    """
  with_tool(() => {
    expect two_large_holes().run("solve --gap 60 --bias 3560")
      == CommandResult { exit_code: 1, stdout }
  })
}

test "holes of half the radius are large only where the backplate shrinks" with scenarios {
  drawn = DesignFile("""
    \{
      "foil": \{ "radius_mm": 4.45, "tension_n_per_m": 3160 }, "gap_um": 21,
      "backplate": \{
        "radius_mm": 3.6,
        "holes": [
          \{ "circle_radius_mm": 0, "count": 1, "diameter_mm": 2 },
          \{ "circle_radius_mm": 2.4, "count": 3, "diameter_mm": 1.8 }
        ]
      },
      "bias_v": 200, "margin_percent": 50,
      "tolerances": \{ "backplate_radius_mm": \{ "minus": 0.02, "plus": 0.02 } }
    }
    """)
  nominal = """
    Gap                21 µm
    Bias               200 V
    Pull-in voltage    652.39 V
    Margin             226.19% (50% required)
    Verdict            passes, at nominal dimensions
    Center deflection  0.37514 µm
    Narrowest gap      20.625 µm
    Capacitance        12.787 pF (12.631 pF with no bias)
    Sensitivity        9.6653 mV/Pa (-40.30 dB re 1 V/Pa)

    radius mm  deflection µm
       0.0000        0.37514
       0.4450        0.37514
       0.8900        0.37514
       1.3350        0.36841
       1.7800        0.34258
       2.2250        0.30568
       2.6700        0.26039
       3.1150        0.20579
       3.5600        0.13847
       4.0050        0.06543
       4.4500        0.00000

    """
  listed = """
    #  plate  pull-in   margin  capacitance  sensitivity  verdict
          mm        V                    pF        mV/Pa
    1  -0.02   653.68  226.84%       12.595       9.7308  passes
    2  +0.02   651.15  225.57%       12.981       9.5999  passes

    Corners that keep a margin of 50% at a gap of 21 µm: 2 of 2.
    The worst is number 2, with 225.57%.

    Caution: holes this large may put the pull-in voltage several percent too high.

    """
  with_tool(() => {
    expect drawn.run("solve") == CommandResult { stdout: nominal }
    expect drawn.run("corners") == CommandResult { stdout: listed }
  })
}

test "CSV output and the answer that no gap will do carry no caution" with scenarios {
  options = "--gap 60 --bias 3560"
  drawn = two_large_holes().set("margin_percent", "1000000")
  with_tool(() => {
    expect drawn.run("corners {options}").stdout.count("Caution") == 3
    for (command, start) in [("shape", "radius_mm,"), ("curve", "voltage_v,"), ("gap", "No gap")] {
      stdout = drawn.run("{command} {options}").stdout
      expect stdout.starts_with(start) and not stdout.contains("Caution")
    }
  })
}

test "a capsule that passes with all three cautions still exits with 0" with scenarios {
  drawn = two_large_holes().set("margin_percent", "1")
  with_tool(() => {
    for command in ["solve", "corners", "gap"] {
      answer = drawn.run("{command} --gap 60 --bias 3560")
      expect answer.exit_code == 0 and answer.stdout.count("Caution") == 3
    }
  })
}

test "a tolerance too small to be read as above zero counts as zero" with scenarios {
  with_tool(
    () => for (plus, count) in [("1e-400", 4), ("5e-324", 8)] {
      drawn = example().set("tolerances.bias_v.minus", "0").set("tolerances.bias_v.plus", plus)
      expect drawn.run("corners").stdout.contains(": {count} of {count}.")
    }
  )
}

fn numbers_up_to(last: Size) -> Text { "{List.filled_by(last, i => i + 1)}" }

test "a mass and a search change nothing for the commands that don't search" with scenarios {
  drawn = example().with_search(
    each(
      `"tension_n_per_m": [2800], "min_resonance_khz": 30, "max_spread_db": 1.8`,
      "\"tension_n_per_m\": [0.000001, 1000000], \"backplate_radius_mm\": {numbers_up_to(20)}",
    )
  )
  with_tool(
    () => for command in commands {
      expect drawn.run(command) == run_command("{command} mic.json")
    }
  )
}

fn expect_all_refuse(drawn: DesignFile, message: Str) {
  for command in commands + ["search"] { expect drawn.run(command) == refusal(message) }
}

test "every command refuses a mass, a limit or a listed value that's out of range" with scenarios {
  bad = each("0", "-1", "0.0000009", "1000001", `"NaN"`)
  range = "must be from 0.000001 to 1000000"
  with_tool(() => {
    expect_all_refuse(example().set("foil.mass_g_per_m2", bad), "\"foil.mass_g_per_m2\": {range}")
    for limit in ["min_resonance_khz", "max_spread_db"] {
      expect_all_refuse(
        example().with_mass().set("search.{limit}", bad),
        "\"search.{limit}\": {range}",
      )
    }

    for list in ["tension_n_per_m", "backplate_radius_mm"] {
      expect_all_refuse(
        example().with_mass().set("search.{list}", "[3, {bad}]"),
        "\"search.{list}[1]\": {range}",
      )
    }
  })
}

test "every command refuses a list that's empty, too long or repeats a value" with scenarios {
  list = each("tension_n_per_m", "backplate_radius_mm")
  with_tool(
    () => for values in ["[]", "[3, 2.8, 3.0]", numbers_up_to(21)] {
      expect_all_refuse(
        example().with_mass().set("search.{list}", values),
        "\"search.{list}\": must have 1 to 20 different values",
      )
    }
  )
}

test "search lists every pair, explains refusals, and recommends the best" with scenarios {
  drawn = example().with_search(
    `"tension_n_per_m": [2500, 2800, 3160], "backplate_radius_mm": [2.4, 2.8, 3.6], `
      + `"min_resonance_khz": 20`
  )
  stdout = """
    #  tension  plate    gap  lowest  highest  spread  resonance  verdict
           N/m     mm     µm   mV/Pa    mV/Pa      dB        kHz
    1     2500    2.4      -       -        -       -          -  refused
    2     2800    2.4      -       -        -       -          -  refused
    3     3160    2.4      -       -        -       -          -  refused
    4     2500    2.8  13.86  16.602   22.297    2.57      19.72  resonance too low
    5     2800    2.8  13.29  15.637   20.823    2.49      20.94  passes
    6     3160    2.8  12.72  14.626   19.326    2.43      22.33  passes
    7     2500    3.6  14.97  13.517   17.954    2.47      19.72  resonance too low
    8     2800    3.6  14.37  12.711   16.737    2.39      20.94  passes
    9     3160    3.6  13.76  11.880   15.521    2.33      22.33  passes

    Number 1 is refused: holes[0] reaches the backplate's edge
    Number 2 is refused: holes[0] reaches the backplate's edge
    Number 3 is refused: holes[0] reaches the backplate's edge

    Candidates that pass: 4 of 9.
    The best is number 5, with a tension of 2800 N/m and a backplate radius of 2.8 mm.

    #  tension   gap  bias  pull-in  margin  capacitance  sensitivity  verdict
           N/m    µm     V        V                   pF        mV/Pa
    1     -160    -1    -2   303.06  53.06%       13.936       20.306  passes
    2     +160    -1    -2   320.90  62.07%       13.810       17.995  passes
    3     -160  +0.5    -2   353.83  78.70%       12.280       17.569  passes
    4     +160  +0.5    -2   374.66  89.22%       12.207       15.637  passes
    5     -160    -1    +2   303.06  50.03%       13.986       20.823  passes
    6     +160    -1    +2   320.90  58.86%       13.852       18.437  passes
    7     -160  +0.5    +2   353.83  75.16%       12.308       17.984  passes
    8     +160  +0.5    +2   374.66  85.47%       12.231       15.999  passes

    Corners that keep a margin of 50% at a gap of 13.29 µm: 8 of 8.
    The worst is number 5, with 50.03%.

    Recommended gap: 13.29 µm

    """
  with_tool(() => { expect drawn.run("search") == CommandResult { stdout } })
}

test "each candidate names its own cautions, and only the best's are in full" with scenarios {
  drawn = DesignFile("""
    \{
      "foil": \{ "radius_mm": 4.45, "tension_n_per_m": 3160, "mass_g_per_m2": 44.5 }, "gap_um": 21,
      "backplate": \{
        "radius_mm": 2.0, "holes": [\{ "circle_radius_mm": 1.5, "count": 3, "diameter_mm": 1.6 }]
      },
      "bias_v": 200, "margin_percent": 0, "stray_capacitance_pf": 1.5, "back_volume_mm3": 130,
      "tolerances": \{
        "foil_radius_mm": \{ "minus": 0.02, "plus": 0.05 },
        "backplate_radius_mm": \{ "minus": 0.1, "plus": 0.1 }
      },
      "search": \{ "backplate_radius_mm": [2.35, 3.25, 4] }
    }
    """)
  stdout = """
    #  tension  plate    gap  lowest  highest  spread  resonance  verdict
           N/m     mm     µm   mV/Pa    mV/Pa      dB        kHz
    1     3160   2.35      -       -        -       -          -  refused
    2     3160   3.25   9.93  28.374   35.090    1.85      22.66  passes (caution: margin, holes)
    3     3160      4  10.30  24.821   31.597    2.10      22.66  passes (caution: margin)

    Number 1 is refused: at the tolerances foil -0.02, plate -0.1: holes[0] reaches the backplate's edge

    Candidates that pass: 2 of 3.
    The best is number 2, with a tension of 3160 N/m and a backplate radius of 3.25 mm.

    #   foil  plate  pull-in  margin  capacitance  sensitivity  verdict
          mm     mm        V                   pF        mV/Pa
    1  -0.02   -0.1   207.94   3.97%       28.223       28.374  passes
    2  +0.05   -0.1   205.55   2.77%       28.741       30.339  passes
    3  -0.02   +0.1   202.64   1.32%       34.046       29.895  passes
    4  +0.05   +0.1   200.11   0.05%       35.927       35.090  passes

    Corners that keep a margin of 0% at a gap of 9.93 µm: 4 of 4.
    The worst is number 4, with 0.05%.

    Caution: the margin is too small to cover the field at the edges, so the foil may collapse.

    Caution: holes this large may put the pull-in voltage several percent too high.

    Recommended gap: 9.93 µm

    """
  with_tool(() => { expect drawn.run("search") == CommandResult { stdout } })
}

test "search heeds --bias and --rings, but not --gap" with scenarios {
  drawn = DesignFile("""
    \{
      "foil": \{ "radius_mm": 4.45, "tension_n_per_m": 3160, "mass_g_per_m2": 44.5 }, "gap_um": 21,
      "backplate": \{
        "radius_mm": 3.6, "holes": [\{ "circle_radius_mm": 1.5, "count": 3, "diameter_mm": 1.6 }]
      },
      "bias_v": 200, "margin_percent": 50, "stray_capacitance_pf": 30, "back_volume_mm3": 130,
      "search": \{ "backplate_radius_mm": [2.4, 3.3], "max_spread_db": 0.5 }
    }
    """)
  stdout = """
    #  tension  plate    gap  lowest  highest  spread  resonance  verdict
           N/m     mm     µm   mV/Pa    mV/Pa      dB        kHz
    1     3160    2.4   9.41  7.0622   7.0622    0.00      22.91  passes (caution: holes)
    2     3160    3.3  10.64  7.8603   7.8603    0.00      22.91  passes

    Candidates that pass: 2 of 2.
    The best is number 2, with a tension of 3160 N/m and a backplate radius of 3.3 mm.

    #  pull-in  margin  capacitance  sensitivity  verdict
             V                   pF        mV/Pa
    1   225.28  50.18%       25.184       7.8603  passes

    Corners that keep a margin of 50% at a gap of 10.64 µm: 1 of 1.
    The worst is number 1, with 50.18%.

    Recommended gap: 10.64 µm

    """
  with_tool(() => {
    expect drawn.run("search --bias 150 --gap 5 --rings 100") == CommandResult { stdout }
  })
}

test "a design with no search is its own candidate, and exits with 1 if it has no gap"
    with scenarios {
  drawn = example().with_mass().set("margin_percent", "1000000")
  stdout = """
    #  tension  plate  gap  lowest  highest  spread  resonance  verdict
           N/m     mm   µm   mV/Pa    mV/Pa      dB        kHz
    1     3160    3.6    -       -        -       -          -  no gap

    Candidates that pass: 0 of 1.

    """
  with_tool(() => {
    expect drawn.run("search") == CommandResult { exit_code: 1, stdout }
  })
}

test "search exits with 1 if every candidate is refused" with scenarios {
  drawn = example().with_search(`"backplate_radius_mm": [0.000001, 1000000]`)
  stdout = """
    #  tension     plate  gap  lowest  highest  spread  resonance  verdict
           N/m        mm   µm   mV/Pa    mV/Pa      dB        kHz
    1     3160  0.000001    -       -        -       -          -  refused
    2     3160   1000000    -       -        -       -          -  refused

    Number 1 is refused: holes[0] reaches the backplate's edge
    Number 2 is refused: the backplate is wider than the foil

    Candidates that pass: 0 of 2.

    """
  with_tool(() => {
    expect drawn.run("search") == CommandResult { exit_code: 1, stdout }
  })
}

test "search refuses a design with no mass" with scenarios {
  drawn = example().set("search.tension_n_per_m", "[2800, 3160]")
  with_tool(() => {
    expect drawn.run("search") == refusal("search needs foil.mass_g_per_m2")
  })
}

test "a best with all three cautions passes, and is reported as gap reports it" with scenarios {
  drawn = two_large_holes().with_search("").set("margin_percent", "1")
  with_tool(() => {
    answer = drawn.run("search --bias 3560")
    expect answer.exit_code == 0 and answer.stdout.count("Caution") == 3
    expect answer.stdout.lines()[2].ends_with("  passes (caution: edges, margin, holes)")
    expect answer.stdout.ends_with(drawn.run("gap --bias 3560").stdout)
  })
}

test "a candidate that misses a limit still names its cautions" with scenarios {
  drawn = two_large_holes().with_search(`"min_resonance_khz": 23`)
  with_tool(() => {
    answer = drawn.run("search")
    expect answer.exit_code == 1 and not answer.stdout.contains("Caution")
    expect answer.stdout.lines()[2].ends_with("  resonance too low (caution: holes)")
  })
}

test "search widens a gap to meet the spread limit, if one up to 100 µm would" with scenarios {
  drawn = example().with_search(
    `"tension_n_per_m": [3160, 1500, 1750, 4000, 2800], "backplate_radius_mm": [3], `
      + `"min_resonance_khz": 15.5, "max_spread_db": 1.8`
  )
  stdout = """
    #  tension  plate    gap  lowest  highest  spread  resonance  verdict
           N/m     mm     µm   mV/Pa    mV/Pa      dB        kHz
    1     3160      3  19.54  8.9500   11.011    1.80      22.33  passes
    2     1500      3  17.20  20.252   28.755    3.05      14.92  resonance too low
    3     1750      3  16.23  18.900   26.248    2.86      16.25  spread too wide
    4     4000      3  16.03  8.8845   10.930    1.80      25.26  passes
    5     2800      3  22.50  8.5676   10.540    1.80      20.94  passes

    Candidates that pass: 3 of 5.
    The best is number 1, with a tension of 3160 N/m and a backplate radius of 3 mm.

    #  tension   gap  bias  pull-in   margin  capacitance  sensitivity  verdict
           N/m    µm     V        V                    pF        mV/Pa
    1     -160    -1    -2   546.50  176.01%       10.781       10.780  passes
    2     +160    -1    -2   574.91  190.35%       10.761       9.7633  passes
    3     -160  +0.5    -2   609.15  207.65%       9.9807       9.8761  passes
    4     +160  +0.5    -2   640.81  223.64%       9.9660       8.9500  passes
    5     -160    -1    +2   546.50  170.54%       10.789       11.011  passes
    6     +160    -1    +2   574.91  184.60%       10.768       9.9713  passes
    7     -160  +0.5    +2   609.15  201.56%       9.9870       10.085  passes
    8     +160  +0.5    +2   640.81  217.23%       9.9716       9.1387  passes

    Corners that keep a margin of 50% at a gap of 19.54 µm: 8 of 8.
    The worst is number 5, with 170.54%.

    Recommended gap: 19.54 µm

    """
  with_tool(() => { expect drawn.run("search") == CommandResult { stdout } })
}

test "a widened candidate has the cautions of its wider gap, and not of its first" with scenarios {
  with_tool(
    () => for (limit, caution) in [(9.0, "margin"), (1.2, "edges")] {
      drawn = example_with_no_margin().with_search("\"max_spread_db\": {limit}")
      stdout = drawn.run("search").stdout
      expect stdout.lines()[2].ends_with("  passes (caution: {caution})")
      expect stdout.count("Caution") == 1
    }
  )
}

test "gap shows the corners at the rounded gap" with scenarios {
  stdout = """
    #  tension   gap  bias  pull-in  margin  capacitance  sensitivity  verdict
           N/m    µm     V        V                   pF        mV/Pa
    1     -160    -1    -2   310.86  57.00%       24.518       14.777  passes
    2     +160    -1    -2   327.02  65.16%       24.346       13.279  passes
    3     -160  +0.5    -2   361.14  82.39%       21.711       12.919  passes
    4     +160  +0.5    -2   379.92  91.87%       21.610       11.650  passes
    5     -160    -1    +2   310.86  53.89%       24.594       15.147  passes
    6     +160    -1    +2   327.02  61.89%       24.411       13.602  passes
    7     -160  +0.5    +2   361.14  78.78%       21.755       13.221  passes
    8     +160  +0.5    +2   379.92  88.08%       21.648       11.918  passes

    Corners that keep a margin of 50% at a gap of 14 µm: 8 of 8.
    The worst is number 5, with 53.89%.

    Recommended gap: 14.00 µm

    """
  with_tool(() => {
    for step in ["0.5", "0.500", "5e-1"] {
      expect run_command("gap --step {step} mic.json") == CommandResult { stdout }
    }
  })
}

// With this step, the example gets this gap, with the figures and cautions that `corners` gives it.
fn expect_rounds_to(step: Str, gap: Str) {
  listed = run_command("corners mic.json --gap {gap}")
  expect listed.exit_code == 0
  expect run_command("gap mic.json --step {step}")
    == CommandResult { stdout: "{listed.stdout}\nRecommended gap: {gap} µm\n" }
}

test "a multiple is kept, a tie goes to the wider one, and zero isn't one" with scenarios {
  with_tool(() => {
    for step in ["0.01", "0.43", "13.76"] { expect_rounds_to(step, "13.76") }
    expect_rounds_to("0.64", "14.08")
    expect_rounds_to("38.1", "38.10")
    expect_rounds_to("100", "100.00")
  })
}

test "the nearest multiple is passed over if it misses the margin" with scenarios {
  (step, nearest, wider) =
    each(("0.25", "13.75", "14.00"), ("0.29", "13.63", "13.92"), ("10", "10", "20.00"))
  with_tool(() => {
    expect run_command("corners mic.json --gap {nearest}").exit_code == 1
    expect_rounds_to(step, wider)
  })
}

test "a rounded gap has its own cautions, and not those of the smallest" with scenarios {
  with_tool(() => {
    expect example_with_no_margin().run("gap").stdout.contains("Caution: the margin")
    expect not example_with_no_margin().run("gap --step 2.5").stdout.contains("Caution")
    wide = example_with_no_margin().run("gap --step 60").stdout
    expect wide.count("Caution") == 1 and wide.contains("roughly 2% too high")
  })
}

test "gap recommends nothing if rounding takes it past the foil's radius" with scenarios {
  tiny = DesignFile("""
    \{
      "foil": \{ "radius_mm": 0.09, "tension_n_per_m": 100 }, "gap_um": 5,
      "backplate": \{ "radius_mm": 0.08 }, "bias_v": 12, "margin_percent": 50
    }
    """)
  stdout = "No multiple of 100.00 µm up to the foil's radius will do.\n"
  with_tool(() => {
    expect tiny.run("gap --step 100") == CommandResult { exit_code: 1, stdout }
  })
}

test "a design that's refused, or has no gap, gets the same answer with a step" with scenarios {
  (path, value, exit_code) = each(("margin_percent", "1000000", 1), ("foil.radius_mm", "0.09", 2))
  drawn = example().set(path, value)
  with_tool(() => {
    answer = drawn.run("gap --step 100")
    expect answer.exit_code == exit_code and answer == drawn.run("gap")
  })
}

test "the commands that recommend no gap ignore --step" with scenarios {
  with_tool(
    () => for command in ["solve", "shape", "curve", "corners"] {
      expect run_command("{command} --step 2.5 mic.json") == run_command("{command} mic.json")
    }
  )
}

test "every command refuses a step that's out of range, or not in hundredths" with scenarios {
  with_tool(
    () => for command in commands + ["search"] {
      for step in ["0", "-0.5", "100.01"] {
        expect run_command("{command} --step {step} mic.json")
          == refusal("--step: must be from 0.01 to 100 (see --help)")
      }

      for step in ["0.125", "0.009", "0.50000000000000000001", "NaN", "thin"] {
        expect run_command("{command} --step {step} mic.json")
          == refusal("--step has to be a number with at most 2 decimal places (see --help)")
      }
    }
  )
}

test "search rates each candidate at its rounded gap" with scenarios {
  drawn = example().with_search(
    `"tension_n_per_m": [2650, 2800], "backplate_radius_mm": [2.4, 2.6], "min_resonance_khz": 20`
  )
  stdout = """
    #  tension  plate    gap  lowest  highest  spread  resonance  verdict
           N/m     mm     µm   mV/Pa    mV/Pa      dB        kHz
    1     2650    2.4      -       -        -       -          -  refused
    2     2800    2.4      -       -        -       -          -  refused
    3     2650    2.6  13.33  16.593   22.230    2.55      20.34  passes
    4     2800    2.6  12.90  16.347   21.892    2.54      20.94  passes

    Number 1 is refused: holes[0] reaches the backplate's edge
    Number 2 is refused: holes[0] reaches the backplate's edge

    Candidates that pass: 2 of 4.
    The best is number 3, with a tension of 2650 N/m and a backplate radius of 2.6 mm.

    #  tension   gap  bias  pull-in  margin  capacitance  sensitivity  verdict
           N/m    µm     V        V                   pF        mV/Pa
    1     -160    -1    -2   308.62  55.87%       11.403       21.682  passes
    2     +160    -1    -2   327.85  65.58%       11.299       19.097  passes
    3     -160  +0.5    -2   359.91  81.77%       10.069       18.757  passes
    4     +160  +0.5    -2   382.34  93.10%       10.009       16.593  passes
    5     -160    -1    +2   308.62  52.78%       11.442       22.230  passes
    6     +160    -1    +2   327.85  62.30%       11.331       19.564  passes
    7     -160  +0.5    +2   359.91  78.17%       10.092       19.199  passes
    8     +160  +0.5    +2   382.34  89.27%       10.028       16.976  passes

    Corners that keep a margin of 50% at a gap of 13.33 µm: 8 of 8.
    The worst is number 5, with 52.78%.

    Recommended gap: 13.33 µm

    """
  with_tool(() => {
    expect drawn.run("search --step 0.43") == CommandResult { stdout }
  })
}

test "search widens a gap in whole steps" with scenarios {
  drawn = example().with_search(
    `"tension_n_per_m": [2800, 3000, 3160], "backplate_radius_mm": [3.6], "max_spread_db": 2`
  )
  stdout = """
    #  tension  plate    gap  lowest  highest  spread  resonance  verdict
           N/m     mm     µm   mV/Pa    mV/Pa      dB        kHz
    1     2800    3.6  20.00  8.8430   10.989    1.89      20.94  passes
    2     3000    3.6  17.50  9.5788   12.005    1.97      21.72  passes
    3     3160    3.6  17.50  9.1242   11.366    1.91      22.33  passes

    Candidates that pass: 3 of 3.
    The best is number 2, with a tension of 3000 N/m and a backplate radius of 3.6 mm.

    #  tension   gap  bias  pull-in   margin  capacitance  sensitivity  verdict
           N/m    µm     V        V                    pF        mV/Pa
    1     -160    -1    -2   420.26  112.25%       18.964       11.742  passes
    2     +160    -1    -2   443.31  123.89%       18.900       10.559  passes
    3     -160  +0.5    -2   474.52  139.66%       17.328       10.639  passes
    4     +160  +0.5    -2   500.55  152.80%       17.284       9.5788  passes
    5     -160    -1    +2   420.26  108.05%       18.990       12.005  passes
    6     +160    -1    +2   443.31  119.46%       18.923       10.792  passes
    7     -160  +0.5    +2   474.52  134.91%       17.346       10.872  passes
    8     +160  +0.5    +2   500.55  147.79%       17.300       9.7863  passes

    Corners that keep a margin of 50% at a gap of 17.5 µm: 8 of 8.
    The worst is number 5, with 108.05%.

    Recommended gap: 17.50 µm

    """
  with_tool(() => {
    expect drawn.run("search --step 2.5") == CommandResult { stdout }
  })
}

// The slacker foil needs 14.37 µm. Its nearest multiple of 7 is 14, which would miss the margin.
test "the step can change which candidate is best" with scenarios {
  drawn = example().with_search(`"tension_n_per_m": [2800, 3160]`)
  with_tool(() => {
    expect drawn.run("search").stdout.contains("The best is number 1")
    stdout = drawn.run("search --step 7").stdout
    expect stdout.lines()[2].starts_with("1     2800    3.6  21.00")
    expect stdout.contains("The best is number 2")
    expect stdout.ends_with(drawn.run("gap --step 7").stdout)
  })
}

// A half-inch capsule whose outer 50 µm is a rim that stands 18 µm above the face. Each of the
// face's points and each circle of holes is in JSON.
fn rimmed(tension: Int, face: [Text] = [], holes: [Text] = []) -> DesignFile {
  profile = face + [profile_point(4.4, 18), profile_point(4.4001, 0)]
  DesignFile("""
    \{
      "foil": \{ "radius_mm": 4.45, "tension_n_per_m": {tension}, "mass_g_per_m2": 44.5 },
      "gap_um": 2, "bias_v": 200, "margin_percent": 2, "search": \{ "min_resonance_khz": 20 },
      "backplate": \{
        "radius_mm": 4.45, "profile": [{profile.join(", ")}], "holes": [{holes.join(", ")}]
      }
    }
    """)
}

fn profile_point(radius_mm: F64, depth_um: Int) -> Text {
  "\{ \"radius_mm\": {radius_mm.to_fixed(4)}, \"depth_um\": {depth_um} }"
}

fn rimmed_grooves() -> DesignFile {
  var face = List<Text>()
  for groove in 0..13 {
    for (offset_mm, depth_um) in [(0.15, 18), (0.1501, 218), (0.3, 218), (0.3001, 18)] {
      face.push(profile_point(0.3 * F64(groove) + offset_mm, depth_um))
    }
  }

  rimmed(310, face)
}

test "grooves inside a raised rim get both edge cautions" with scenarios {
  stdout = """
    Gap                2 µm
    Bias               200 V
    Pull-in voltage    205.17 V
    Margin             2.58% (2% required)
    Verdict            passes, at nominal dimensions
    Center deflection  6.8233 µm
    Narrowest gap      1.6208 µm
    Capacitance        27.050 pF (23.095 pF with no bias)
    Sensitivity        106.04 mV/Pa (-19.49 dB re 1 V/Pa)

    radius mm  deflection µm
       0.0000         6.8233
       0.4450         6.7338
       0.8900         6.4913
       1.3350         6.1008
       1.7800         5.5658
       2.2250         4.9139
       2.6700         4.1469
       3.1150         3.2969
       3.5600         2.3623
       4.0050         1.3731
       4.4500         0.0000

    Caution: the field at the backplate's edges, steps and holes is left out.
    Here that may put the pull-in voltage roughly 5% too high.

    Caution: the margin is too small to cover the field at the edges, so the foil may collapse.

    """
  with_tool(() => {
    expect rimmed_grooves().run("solve") == CommandResult { stdout }
  })
}

test "a gap that's recommended over grooves and a rim gets both edge cautions" with scenarios {
  stdout = """
    #  pull-in  margin  capacitance  sensitivity  verdict
             V                   pF        mV/Pa
    1   204.08   2.04%       27.514       109.68  passes

    Corners that keep a margin of 2% at a gap of 1.95 µm: 1 of 1.
    The worst is number 1, with 2.04%.

    Caution: the field at the backplate's edges, steps and holes is left out.
    Here that may put the pull-in voltage roughly 5% too high.

    Caution: the margin is too small to cover the field at the edges, so the foil may collapse.

    Recommended gap: 1.95 µm

    """
  with_tool(() => {
    expect rimmed_grooves().run("gap") == CommandResult { stdout }
  })
}

test "a candidate with many small holes inside a rim names both edge cautions" with scenarios {
  holes = List.filled_by(13, i => {
    radius_mm = (0.3 * F64(i + 1)).to_fixed(1)
    "\{ \"circle_radius_mm\": {radius_mm}, \"count\": {6 * (i + 1)}, \"diameter_mm\": 0.2 }"
  })

  stdout = """
    #  tension  plate   gap  lowest  highest  spread  resonance  verdict
           N/m     mm    µm   mV/Pa    mV/Pa      dB        kHz
    1      400   4.45  1.99  94.573   94.573    0.00       8.15  resonance too low (caution: edges, margin)

    Candidates that pass: 0 of 1.

    """
  with_tool(() => {
    expect rimmed(400, holes: holes).run("search") == CommandResult { exit_code: 1, stdout }
  })
}

test "a rim on a plain face gets no caution" with scenarios {
  stdout = """
    #  pull-in  margin  capacitance  sensitivity  verdict
             V                   pF        mV/Pa
    1   204.06   2.03%       39.494       68.624  passes

    Corners that keep a margin of 2% at a gap of 1.99 µm: 1 of 1.
    The worst is number 1, with 2.03%.

    Recommended gap: 1.99 µm

    """
  with_tool(() => { expect rimmed(590).run("gap") == CommandResult { stdout } })
}

// With 3160 N/m, its spread is 1.21 dB at its first gap, 1.09 dB near 18 µm and 1.46 dB at 100 µm.
fn dipping() -> DesignFile {
  tenth = `{ "minus": 0.1, "plus": 0.1 }`
  example()
    .set("backplate.radius_mm", "3")
    .set("stray_capacitance_pf", "5")
    .set("tolerances.gap_um", tenth)
    .set("tolerances.backplate_radius_mm", tenth)
    .without("tolerances.bias_v")
}

test "search widens a gap into a dip in the spread, though 100 µm wouldn't do" with scenarios {
  drawn = dipping().with_search(`"tension_n_per_m": [3160, 6000], "max_spread_db": 1.15`)
  stdout = """
    #  tension  plate    gap  lowest  highest  spread  resonance  verdict
           N/m     mm     µm   mV/Pa    mV/Pa      dB        kHz
    1     3160      3  13.45  11.731   13.392    1.15      22.33  passes
    2     6000      3   9.52  9.7118   10.621    0.78      31.15  passes

    Candidates that pass: 2 of 2.
    The best is number 1, with a tension of 3160 N/m and a backplate radius of 3 mm.

    #  tension   gap  plate  pull-in  margin  capacitance  sensitivity  verdict
           N/m    µm     mm        V                   pF        mV/Pa
    1     -160  -0.1   -0.1   354.23  77.11%       13.852       13.324  passes
    2     +160  -0.1   -0.1   372.64  86.32%       13.777       11.977  passes
    3     -160  +0.1   -0.1   361.42  80.71%       13.634       13.044  passes
    4     +160  +0.1   -0.1   380.21  90.10%       13.564       11.731  passes
    5     -160  -0.1   +0.1   342.51  71.25%       16.441       13.392  passes
    6     +160  -0.1   +0.1   360.32  80.16%       16.346       12.032  passes
    7     -160  +0.1   +0.1   349.50  74.75%       16.177       13.112  passes
    8     +160  +0.1   +0.1   367.67  83.83%       16.088       11.786  passes

    Corners that keep a margin of 50% at a gap of 13.45 µm: 8 of 8.
    The worst is number 5, with 71.25%.

    Recommended gap: 13.45 µm

    """
  with_tool(() => { expect drawn.run("search") == CommandResult { stdout } })
}

test "search finds the first spacer in a narrow dip" with scenarios {
  drawn = dipping().with_search(`"max_spread_db": 1.093`)
  stdout = """
    #  tension  plate    gap  lowest  highest  spread  resonance  verdict
           N/m     mm     µm   mV/Pa    mV/Pa      dB        kHz
    1     3160      3  17.50  8.2250   9.3267    1.10      22.33  passes

    Candidates that pass: 1 of 1.
    The best is number 1, with a tension of 3160 N/m and a backplate radius of 3 mm.

    #  tension   gap  plate  pull-in   margin  capacitance  sensitivity  verdict
           N/m    µm     mm        V                    pF        mV/Pa
    1     -160  -0.1   -0.1   508.91  154.45%       10.548       9.2387  passes
    2     +160  -0.1   -0.1   535.37  167.68%       10.525       8.3522  passes
    3     -160  +0.1   -0.1   517.02  158.51%       10.429       9.0967  passes
    4     +160  +0.1   -0.1   543.90  171.95%       10.406       8.2250  passes
    5     -160  -0.1   +0.1   492.76  146.38%       12.472       9.3267  passes
    6     +160  -0.1   +0.1   518.37  159.18%       12.442       8.4307  passes
    7     -160  +0.1   +0.1   500.63  150.31%       12.329       9.1859  passes
    8     +160  +0.1   +0.1   526.66  163.33%       12.301       8.3047  passes

    Corners that keep a margin of 50% at a gap of 17.5 µm: 8 of 8.
    The worst is number 5, with 146.38%.

    Recommended gap: 17.50 µm

    """
  with_tool(() => {
    expect drawn.run("search --step 0.5") == CommandResult { stdout }
  })
}

test "a candidate keeps its first gap if the dip doesn't reach the limit" with scenarios {
  drawn = dipping().with_search(`"tension_n_per_m": [3160, 6000], "max_spread_db": 1.08`)
  stdout = """
    #  tension  plate    gap  lowest  highest  spread  resonance  verdict
           N/m     mm     µm   mV/Pa    mV/Pa      dB        kHz
    1     3160      3  12.21  13.442   15.457    1.22      22.33  spread too wide
    2     6000      3   9.52  9.7118   10.621    0.78      31.15  passes

    Candidates that pass: 1 of 2.
    The best is number 2, with a tension of 6000 N/m and a backplate radius of 3 mm.

    #  tension   gap  plate  pull-in  margin  capacitance  sensitivity  verdict
           N/m    µm     mm        V                   pF        mV/Pa
    1     -160  -0.1   -0.1   311.18  55.59%       19.318       10.610  passes
    2     +160  -0.1   -0.1   319.59  59.79%       19.237       9.9980  passes
    3     -160  +0.1   -0.1   319.81  59.90%       18.879       10.300  passes
    4     +160  +0.1   -0.1   328.45  64.22%       18.805       9.7118  passes
    5     -160  -0.1   +0.1   300.13  50.06%       23.051       10.621  passes
    6     +160  -0.1   +0.1   308.25  54.12%       22.944       10.003  passes
    7     -160  +0.1   +0.1   308.51  54.25%       22.511       10.308  passes
    8     +160  +0.1   +0.1   316.85  58.42%       22.414       9.7147  passes

    Corners that keep a margin of 50% at a gap of 9.52 µm: 8 of 8.
    The worst is number 5, with 50.06%.

    Recommended gap: 9.52 µm

    """
  with_tool(() => { expect drawn.run("search") == CommandResult { stdout } })
}

test "gap rounds up to 20 µm, though 10 µm is nearer" with scenarios {
  stdout = """
    #  tension   gap  bias  pull-in   margin  capacitance  sensitivity  verdict
           N/m    µm     V        V                    pF        mV/Pa
    1     -160    -1    -2   526.11  165.71%       16.377       9.4927  passes
    2     +160    -1    -2   553.46  179.52%       16.346       8.5961  passes
    3     -160  +0.5    -2   585.50  195.70%       15.167       8.7284  passes
    4     +160  +0.5    -2   615.93  211.08%       15.144       7.9088  passes
    5     -160    -1    +2   526.11  160.45%       16.391       9.6969  passes
    6     +160    -1    +2   553.46  173.99%       16.358       8.7799  passes
    7     -160  +0.5    +2   585.50  189.85%       15.177       8.9139  passes
    8     +160  +0.5    +2   615.93  204.92%       15.153       8.0760  passes

    Corners that keep a margin of 50% at a gap of 20 µm: 8 of 8.
    The worst is number 5, with 160.45%.

    Recommended gap: 20.00 µm

    """
  with_tool(() => {
    expect run_command("gap --step 10 mic.json") == CommandResult { stdout }
  })
}
