// `solve`, whose cautions are in cautions.tests.
import server/scenarios { CommandResult, run_command }
import ../main { with_tool }
import ./design_files { example }

test "solve reports the operating point" with scenarios {
  stdout = """
    Gap                21 µm
    Bias               200 V
    Pull-in voltage    621.70 V
    Margin             210.85% (50% required)
    Verdict            passes, at nominal dimensions
    Center deflection  0.47028 µm
    Narrowest gap      20.853 µm
    Capacitance        14.798 pF (14.598 pF with no bias)
    Sensitivity        8.1672 mV/Pa (-41.76 dB re 1 V/Pa)

    radius mm  deflection µm
       0.0000        0.47028
       0.4450        0.46478
       0.8900        0.44819
       1.3350        0.42038
       1.7800        0.38241
       2.2250        0.34073
       2.6700        0.29285
       3.1150        0.23101
       3.5600        0.15429
       4.0050        0.07290
       4.4500        0.00000

    """
  with_tool(() => {
    expect run_command("solve mic.json") == CommandResult { stdout }
  })
}

test "a stable capsule with too little margin gets its figures, and exit code 1" with scenarios {
  with_tool(() => {
    answer = run_command("solve mic.json --bias 500")
    expect answer.exit_code == 1
    expect answer.stdout.contains("too little margin") and answer.stdout.contains("mV/Pa")
  })
}

test "solve rounds a near miss down, so that it doesn't look like a pass" with scenarios {
  with_tool(() => {
    // The pull-in voltage is 566.4166 V.
    answer = example().set("foil.tension_n_per_m", "3010").run("solve --gap 20 --bias 377.62")
    expect answer.exit_code == 1
    expect answer.stdout.lines()[2..4]
      == ["Pull-in voltage    566.41 V", "Margin             49.99% (50% required)"]
  })
}

test "a bias beyond collapse gets no sensitivity" with scenarios {
  stdout = """
    Gap              21 µm
    Bias             700 V
    Pull-in voltage  621.70 V
    Margin           -11.19% (50% required)
    Verdict          collapses, at nominal dimensions

    The foil snaps against the backplate at this bias, so there's no operating point.

    """
  with_tool(() => {
    expect run_command("solve mic.json --bias 700") == CommandResult { exit_code: 1, stdout }
  })
}
