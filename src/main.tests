// Runs the real main on a simulated machine. Each command's own tests are in end_to_end/.
import server/scenarios { CommandResult, run_command }
import ./samples { half_inch_json }

pub fn with_files(files: [(Str, [u8])], scene: fn()) {
  scenarios.run(main, autostart: false, files: files, scene)
}

// The machine has the example, as mic.json.
pub fn with_tool(scene: fn()) { with_files([("mic.json", half_inch_json)], scene) }

pub fn refusal(message: Str) -> CommandResult {
  CommandResult { exit_code: 2, stderr: "pullin: {message}\n" }
}

test "help goes to standard output, with exit code 0" with scenarios {
  stdout = """
    usage: pullin solve [options] DESIGN
    report pull-in, shape, capacitance and sensitivity
      --bias VOLTS    use this bias in place of the design's
      --gap MICRONS   use this gap in place of the design's
      --rings N       the fewest rings to lay over the backplate (10 to 100000) (200 by default)
      --step MICRONS  round recommended gaps up to a multiple of this (0.01 by default)
      -h, --help

    """
  with_tool(() => {
    expect run_command("solve --help") == CommandResult { stdout }
  })
}

test "a reader that goes away ends the tool with 141" with scenarios {
  command = each("solve mic.json", "--help", "solve --help")
  with_tool(() => {
    process = scenarios.start_command(command)
    process.close_output()
    expect process.wait_for_exit(1m) == 141
  })
}
