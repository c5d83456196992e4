// `corners`, whose cautions are in cautions.tests.
import server/scenarios { CommandResult, run_command }
import ../main { with_tool }
import ./design_files { example }

test "corners gives no sensitivity for those that collapse" with scenarios {
  stdout = """
    #  tension   gap  bias  pull-in  margin  capacitance  sensitivity  verdict
           N/m    µm     V        V                   pF        mV/Pa
    1     -160    -1    -2   565.47  -2.17%            -            -  collapses
    2     +160    -1    -2   594.86   2.91%       19.241       35.363  too little margin
    3     -160  +0.5    -2   626.24   8.34%       17.047       32.418  too little margin
    4     +160  +0.5    -2   658.79  13.97%       16.531       27.709  too little margin
    5     -160    -1    +2   565.47  -2.84%            -            -  collapses
    6     +160    -1    +2   594.86   2.21%       19.447       36.527  too little margin
    7     -160  +0.5    +2   626.24   7.60%       17.136       32.997  too little margin
    8     +160  +0.5    +2   658.79  13.19%       16.590       28.094  too little margin

    Corners that keep a margin of 50% at a gap of 21 µm: 0 of 8.
    The worst is number 5, with -2.84%.

    """
  with_tool(() => {
    expect run_command("corners mic.json --bias 580") == CommandResult { exit_code: 1, stdout }
  })
}

test "corners varies the depths and the holes, which are large only where they grow"
    with scenarios {
  center = `{ "circle_radius_mm": 0, "count": 1, "diameter_mm": 0.8 }`
  around = `{ "circle_radius_mm": 2.2, "count": 3, "diameter_mm": 1.7, "first_hole_deg": 30 }`
  drawn = example()
    .set("gap_um", "10.9")
    .set("backplate.holes", "[{center}, {around}]")
    .without("tolerances")
    .set("tolerances.profile_depth_percent", `{ "minus": 50, "plus": 25 }`)
    .set("tolerances.hole_diameter_mm", `{ "minus": 0.1, "plus": 0.15 }`)
  stdout = """
    #  depth  holes  pull-in  margin  capacitance  sensitivity  verdict
           %     mm        V                   pF        mV/Pa
    1    -50   -0.1   237.37  18.68%       30.506       19.760  too little margin
    2    +25   -0.1   267.17  33.58%       27.991       17.185  too little margin
    3    -50  +0.15   248.52  24.26%       27.965       18.960  too little margin
    4    +25  +0.15   279.26  39.63%       25.855       16.708  too little margin

    Corners that keep a margin of 50% at a gap of 10.9 µm: 0 of 4.
    The worst is number 1, with 18.68%.

    Caution: holes this large may put the pull-in voltage several percent too high.

    """
  with_tool(() => {
    expect drawn.run("corners") == CommandResult { exit_code: 1, stdout }
  })
}

test "corners exits with 0 only if all of them pass" with scenarios {
  with_tool(() => {
    expect run_command("corners mic.json").exit_code == 0
    one_short = run_command("corners mic.json --bias 377")
    expect one_short.exit_code == 1 and one_short.stdout.contains("7 of 8")
  })
}

test "a tolerance too small to be read as above zero counts as zero" with scenarios {
  with_tool(
    () => for (plus, count) in [("1e-400", 4), ("5e-324", 8)] {
      drawn = example().set("tolerances.bias_v.minus", "0").set("tolerances.bias_v.plus", plus)
      expect drawn.run("corners").stdout.contains(": {count} of {count}.")
    }
  )
}
