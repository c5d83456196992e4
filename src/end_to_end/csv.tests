// `shape` and `curve`, which print CSV.
import server/scenarios { CommandResult, run_command }
import ../main { with_tool }
import ./design_files { disc }

// The numbers in each row of the CSV that a command prints for the disc.
fn rows_for_disc(command: Str) -> List<List<F64>> {
  answer = disc().run(command)
  lines = answer.stdout.lines()
  expect answer.exit_code == 0 and lines.size > 50
  lines[1..].map(line => line.split(',').filter_map(cell => cell.to_float()))
}

test "shape runs from the center to the rim, and prints nothing beyond collapse" with scenarios {
  with_tool(() => {
    answer = run_command("shape mic.json")
    lines = answer.stdout.lines()
    expect answer.exit_code == 0 and lines.size > 200
    expect lines[0] == "radius_mm,deflection_um"
    expect lines[1].starts_with("0,0.4702") and lines.last() == "4.4500000,0"
    expect run_command("shape mic.json --bias 700") == CommandResult {
      exit_code: 1,
      stderr: "pullin: the foil snaps against the backplate at this bias\n",
    }
  })
}

test "every row of a weakly pulled disc's shape lies on the textbook parabola" with scenarios {
  center_um = 8.8594e-12 / (2.0 * 20e-6 * 20e-6) * 4.5 * 4.5 / (4.0 * 3000.0)
  with_tool(() => {
    for row in rows_for_disc("shape") {
      [radius_mm, deflection_um] = row else panic("a row has two numbers")
      expect (deflection_um / center_um).is_near(1.0 - (radius_mm / 4.5).powi(2), 1e-4)
    }
  })
}

test "curve labels every row after the pull-in voltage as unstable" with scenarios {
  with_tool(() => {
    answer = run_command("curve mic.json")
    lines = answer.stdout.lines()
    expect lines[..2]
      == ["voltage_v,center_deflection_um,narrowest_gap_um,branch", "0,0,21.000000,stable"]
    turn = lines.find_where(line => line.starts_with("621.70")) else panic("the turn is a row")
    expect lines[1..turn + 1].all(line => line.ends_with(",stable"))
    expect lines.size > turn + 10 and lines[turn + 1..].all(line => line.ends_with(",unstable"))
  })
}

test "in every row of a disc's curve, the deflection and the gap left add up" with scenarios {
  with_tool(() => {
    for row in rows_for_disc("curve") {
      [_, center_um, narrowest_um] = row else panic("a row has three numbers")
      expect (center_um + narrowest_um).is_near(20.0, 2e-6)
    }
  })
}
