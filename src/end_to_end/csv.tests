// `shape` and `curve`, which print CSV.
import server/scenarios { CommandResult, run_command }
import ../main { with_tool }
import ./design_files { disc }

const disc_curve: [u8] = embed "disc_curve.csv"

fn collapsed() -> CommandResult {
  CommandResult {
    exit_code: 1,
    stderr: "pullin: the foil snaps against the backplate at this bias\n",
  }
}

// The numbers in each row of the CSV that a command prints for the disc.
fn rows_for_disc(command: Str) -> List<List<F64>> {
  answer = disc().run(command)
  lines = answer.stdout.lines()
  expect answer.exit_code == 0 and lines.size > 50
  lines[1..].map(line => line.split(',').filter_map(cell => cell.to_float()))
}

test "shape runs from the center to the clamp, and prints nothing beyond collapse" with scenarios {
  with_tool(() => {
    answer = run_command("shape mic.json")
    lines = answer.stdout.lines()
    expect answer.exit_code == 0 and lines.size > 200
    expect lines[0] == "radius_mm,deflection_um"
    expect lines[1].starts_with("0,0.4702") and lines.last() == "4.4500000,0"
    expect run_command("shape mic.json --bias 700") == collapsed()
  })
}

test "shape has a row for the center, the middle of each ring, and the clamp" with scenarios {
  stdout = """
    radius_mm,deflection_um
    0,0.47104287
    0.090000000,0.47104287
    0.27000000,0.46907231
    0.45000000,0.46539551
    0.63000000,0.45993059
    0.81000000,0.45265403
    0.99000000,0.44355144
    1.1700000,0.43261152
    1.3500000,0.41982448
    1.5300000,0.40518154
    1.7100000,0.38924847
    1.8900000,0.37285534
    2.0700000,0.35609051
    2.2500000,0.33877762
    2.4300000,0.32053833
    2.6100000,0.30059174
    2.7900000,0.27818394
    2.9700000,0.25333213
    3.1500000,0.22604499
    3.3300000,0.19632465
    3.5100000,0.16416812
    3.7062500,0.12652825
    3.9187500,0.087956039
    4.1312500,0.051421226
    4.3437500,0.016719331
    4.4500000,0

    """
  with_tool(() => {
    expect run_command("shape --rings 20 mic.json") == CommandResult { stdout }
  })
}

test "shape prints nothing if a narrow gap collapses the foil" with scenarios {
  with_tool(() => { expect run_command("shape --gap 9 mic.json") == collapsed() })
}

test "every row of a weakly pulled disc's shape lies on the textbook parabola" with scenarios {
  center_um = 8.8594e-12 / (2.0 * 20e-6 * 20e-6) * 4.5 * 4.5 / (4.0 * 3000.0)
  with_tool(() => {
    for row in rows_for_disc("shape") {
      [radius_mm, deflection_um] = row else panic("a row has two numbers")
      expect (deflection_um / center_um).is_near(1.0 - (radius_mm / 4.5).powi(2), 1e-4)
    }
  })
}

test "curve labels every row after the pull-in voltage as unstable" with scenarios {
  with_tool(() => {
    answer = run_command("curve mic.json")
    lines = answer.stdout.lines()
    expect lines[..2]
      == ["voltage_v,center_deflection_um,narrowest_gap_um,branch", "0,0,21.000000,stable"]
    turn = lines.find_where(line => line.starts_with("621.70")) else panic("the turn is a row")
    expect lines[1..turn + 1].all(line => line.ends_with(",stable"))
    expect lines.size > turn + 10 and lines[turn + 1..].all(line => line.ends_with(",unstable"))
  })
}

test "a disc's curve runs through the turn, until a quarter of the gap there is left"
    with scenarios {
  drawn = disc().set("bias_v", "200").set("margin_percent", "25")
  with_tool(() => {
    expect drawn.run("curve") == CommandResult { stdout: disc_curve.utf8_lossy() }
  })
}

test "in every row of a disc's curve, the deflection and the gap left add up" with scenarios {
  with_tool(() => {
    for row in rows_for_disc("curve") {
      [_, center_um, narrowest_um] = row else panic("a row has three numbers")
      expect (center_um + narrowest_um).is_near(20.0, 2e-6)
    }
  })
}
