// The options and the design, which all of the commands read in the same way.
import server/scenarios { CommandResult, run_command }
import ../main { refusal, with_tool }
import ./design_files { DesignFile, example }

const commands: List<Text> = ["solve", "shape", "curve", "corners", "gap", "search"]

fn expect_all_refuse(drawn: DesignFile, message: Str) {
  for command in commands { expect drawn.run(command) == refusal(message) }
}

fn numbers_up_to(last: Size) -> Text { "{List.filled_by(last, i => i + 1)}" }

test "--bias and --gap do for every command what editing the design does" with scenarios {
  drawn = example().with_mass()
  with_tool(
    () => for command in commands {
      as_drawn = drawn.run(command)
      biased = drawn.run("{command} --bias 250")
      expect biased == drawn.set("bias_v", "250").run(command)
      expect biased.exit_code == 0 and (biased == as_drawn) == (command == "curve")

      widened = drawn.run("{command} --gap 25")
      chooses_its_gap = command == "gap" or command == "search"
      expect widened == drawn.set("gap_um", "25").run(command)
      expect widened.exit_code == 0 and (widened == as_drawn) == chooses_its_gap
    }
  )
}

test "every command heeds --rings, and takes 200 without it" with scenarios {
  drawn = example().with_mass()
  with_tool(
    () => for command in commands {
      usual = drawn.run(command)
      coarse = drawn.run("{command} --rings 10")
      expect drawn.run("{command} --rings 200") == usual
      expect coarse.exit_code == 0 and coarse.stdout != usual.stdout
      for count in [9, 100_001] {
        expect drawn.run("{command} --rings {count}")
          == refusal("--rings must be 10 to 100000 (see --help)")
      }
    }
  )
}

test "the commands that recommend no gap ignore --step" with scenarios {
  with_tool(
    () => for command in ["solve", "shape", "curve", "corners"] {
      expect run_command("{command} --step 2.5 mic.json") == run_command("{command} mic.json")
    }
  )
}

test "every command refuses a step that's out of range, or not in hundredths" with scenarios {
  with_tool(
    () => for command in commands {
      for step in ["0", "-0.5", "100.01"] {
        expect run_command("{command} --step {step} mic.json")
          == refusal("--step: must be from 0.01 to 100 (see --help)")
      }

      for step in ["0.125", "0.009", "0.50000000000000000001", "NaN", "thin"] {
        expect run_command("{command} --step {step} mic.json")
          == refusal("--step has to be a number with at most 2 decimal places (see --help)")
      }
    }
  )
}

test "a design that's mistyped or can't be built is refused" with scenarios {
  misspelled = """
    \{
      "foil": \{ "radius_mm": 4.45, "tension_n_per_m": 3160 }, "gap_um": 21,
      "backplate": \{ "radius_mm": 3.6, "hole": [] },
      "bias_v": 200, "margin_percent": 50
    }
    """
  with_tool(() => {
    expect run_command("solve x") == refusal(`"x": no such file or folder`)
    expect run_command("solve -", input: misspelled)
      == refusal(`"backplate": line 3: hole isn't allowed here. Did you mean holes?`)
    for tension in ["0", "-1", "1e300", `"NaN"`] {
      expect example().set("foil.tension_n_per_m", tension).run("solve")
        == refusal(`"foil.tension_n_per_m": must be from 0.000001 to 1000000`)
    }

    expect example().set("backplate.profile.1.radius_mm", "3.7").run("solve")
      == refusal(`"backplate.profile": must be in order of rising radius`)
    expect example().set("foil.radius_mm", "3").run("solve")
      == refusal("the backplate is wider than the foil")
    expect run_command("solve mic.json --gap 0")
      == refusal("--gap: must be from 0.000001 to 1000000 (see --help)")
  })
}

test "no command gives figures for a design that can't be built" with scenarios {
  crowded = example().with_mass().set("backplate.holes.0.count", "13")
  reason = "the holes of holes[0] run into each other"

  // `search` refuses the candidate, and not the whole design.
  stdout = """
    #  tension  plate  gap  lowest  highest  spread  resonance  verdict
           N/m     mm   µm   mV/Pa    mV/Pa      dB        kHz
    1     3160    3.6    -       -        -       -          -  refused

    Number 1 is refused: {reason}

    Candidates that pass: 0 of 1.

    """
  with_tool(() => {
    for command in commands {
      expect crowded.run(command)
        == if command == "search" {
          CommandResult { exit_code: 1, stdout }
        } else {
          refusal(reason)
        }
    }

    expect_all_refuse(
      example().with_mass().set("backplate.profile.1.radius_mm", "3.6"),
      `"backplate.profile": must be in order of rising radius`,
    )
  })
}

test "a mass and a search change nothing for the commands that don't search" with scenarios {
  drawn = example().with_search(
    each(
      `"tension_n_per_m": [2800], "min_resonance_khz": 30, "max_spread_db": 1.8`,
      "\"tension_n_per_m\": [0.000001, 1000000], \"backplate_radius_mm\": {numbers_up_to(20)}",
    )
  )
  with_tool(
    () => for command in commands.filter(name => name != "search") {
      expect drawn.run(command) == run_command("{command} mic.json")
    }
  )
}

test "every command refuses a mass, a limit or a listed value that's out of range" with scenarios {
  bad = each("0", "-1", "0.0000009", "1000001", `"NaN"`)
  range = "must be from 0.000001 to 1000000"
  with_tool(() => {
    expect_all_refuse(example().set("foil.mass_g_per_m2", bad), "\"foil.mass_g_per_m2\": {range}")
    for limit in ["min_resonance_khz", "max_spread_db"] {
      expect_all_refuse(
        example().with_mass().set("search.{limit}", bad),
        "\"search.{limit}\": {range}",
      )
    }

    for list in ["tension_n_per_m", "backplate_radius_mm"] {
      expect_all_refuse(
        example().with_mass().set("search.{list}", "[3, {bad}]"),
        "\"search.{list}[1]\": {range}",
      )
    }
  })
}

test "every command refuses a list that's empty, too long or repeats a value" with scenarios {
  list = each("tension_n_per_m", "backplate_radius_mm")
  with_tool(
    () => for values in ["[]", "[3, 2.8, 3.0]", numbers_up_to(21)] {
      expect_all_refuse(
        example().with_mass().set("search.{list}", values),
        "\"search.{list}\": must have 1 to 20 different values",
      )
    }
  )
}
