// pullin: reads the command line and the design, and prints the answer.
import cli
import io
import system
import ./amounts { Positive }
import ./branch { Unsolved }
import ./candidates
import ./capsule { RingCount }
import ./corners { Corner }
import ./design { BadDesign, Design }
import ./extremes { combinations }
import ./gap_search
import ./gaps { Step }
import ./operating
import ./ranking
import ./rating
import ./report

// The claims up here hold for every command. Each command's function then claims what's its own.

// A report has a sensitivity only for a bias below pull-in.
claim before report.solution(trial, solved) {
  solved.point is none or trial.bias_v < solved.pull_in
}

claim before report.corner_list(_, solved) {
  every corner in solved {
    corner.response is none or corner.trial.bias_v < corner.pull_in
  }
}

// A list of corners has every combination once.
claim before report.corner_list(drawn, solved) {
  solved.map(corner => corner.extremes) == combinations(drawn.tolerances.varied().size)
}

// A gap is recommended only with that design's own corners, and only if they all keep the margin.
claim before report.recommendation(chosen, solved) { is_safe_to_recommend(chosen, solved) }

spec fn is_safe_to_recommend(chosen: Design, solved: [Corner]) -> Bool {
  every corner in solved { corner.is_of(chosen) and corner.keeps_margin() }
}

// Solves how a charged microphone diaphragm bows, and finds the voltage at which it snaps in.
data Options {
  bias: Positive?,         // use this bias in place of the design's
  gap: Positive?,          // use this gap in place of the design's
  rings: RingCount = 200,  // the fewest rings to lay over the backplate
  step: Step = 0.01,       // round recommended gaps up to a multiple of this
  command: Command,
}

type Command =
  | solve(design: cli.FileOrDash)    // report pull-in, shape, capacitance and sensitivity
  | shape(design: cli.FileOrDash)    // print the bowed shape as CSV, ring by ring
  | curve(design: cli.FileOrDash)    // print deflection against voltage as CSV, through the turn
  | corners(design: cli.FileOrDash)  // solve every combination of tolerance extremes
  | gap(design: cli.FileOrDash)      // find the smallest gap at which all of those pass
  | search(design: cli.FileOrDash)   // find the most sensitive capsule that meets the limits

Options is cli.Cli {
  bias as "--bias VOLTS", gap as "--gap MICRONS", step as "--step MICRONS", command as "COMMAND"
}

table Exit     | code: u8 {
  ok           | 0
  design_fails | 1
  bad_input    | 2
  no_answer    | 3
}

data Answer { text: Text, is_good: Bool }

// There's no shape to print.
data Collapsed {}

fn read_design(file: cli.FileOrDash, options: Options) -> Design {
  written = design.parse(io.reader_or_stdin(file.path()).read_all())
  Design {
    ..written,
    bias_v: options.bias else written.bias_v,
    gap_um: options.gap else written.gap_um,
  }
}

fn run(options: Options) -> Answer {
  // Whatever the command, no foil is divided by any count but the one that was asked for.
  claim before capsule.Capsule.rings(_, count) { count == options.rings }

  // Gaps are rounded to the step that was asked for.
  claim before recommend_gap(_, step, _) { step == options.step }
  claim before search(_, step, _) { step == options.step }

  // An answer is always a command's own. Each of those claims that its figures are the design's.
  claim if succeeds {
    solve returned _
      or shape returned _
      or curve returned _
      or list_corners returned _
      or recommend_gap returned _
      or search returned _
  }

  match options.command {
    :solve(file) => solve(read_design(file, options), options.rings)
    :shape(file) => shape(read_design(file, options), options.rings)
    :curve(file) => curve(read_design(file, options), options.rings)
    :corners(file) => list_corners(read_design(file, options), options.rings)
    :gap(file) => recommend_gap(read_design(file, options), options.step, options.rings)
    :search(file) => search(read_design(file, options), options.step, options.rings)
  }
}

fn solve(drawn: Design, ring_count: RingCount) -> Answer {
  claim if succeeds { report.solution called }
  claim before report.solution(shown, figures) {
    identical(shown, drawn.nominal())
      and identical(figures, operating.solve(shown.capsule, shown.bias_v, ring_count))
  }

  claim if succeeds {
    every report.solution(shown, figures) returned _ {
      result.is_good == (shown.verdict(figures.pull_in) == :passes)
    }
  }

  trial = drawn.nominal()
  solved = operating.solve(trial.capsule, trial.bias_v, ring_count)
  Answer { text: report.solution(trial, solved), is_good: trial.verdict(solved.pull_in) == :passes }
}

fn shape(drawn: Design, ring_count: RingCount) -> Answer {
  claim if succeeds { report.shape_csv called }
  claim before report.shape_csv(shown, figures) {
    identical(shown, drawn.nominal())
      and operating.solve(shown.capsule, shown.bias_v, ring_count).point is some(solved)
      and identical(figures, solved)
  }

  trial = drawn.nominal()
  point = operating.solve(trial.capsule, trial.bias_v, ring_count).point else fail Collapsed {}
  Answer { text: report.shape_csv(trial, point), is_good: true }
}

fn curve(drawn: Design, ring_count: RingCount) -> Answer {
  claim if succeeds { report.curve_csv called }
  claim before report.curve_csv(figures) {
    identical(figures, branch.curve(drawn.nominal().capsule.rings(ring_count)))
  }

  rings = drawn.nominal().capsule.rings(ring_count)
  Answer { text: report.curve_csv(branch.curve(rings)), is_good: true }
}

fn list_corners(drawn: Design, ring_count: RingCount) -> Answer {
  claim if succeeds { report.corner_list called }
  claim before report.corner_list(shown, figures) {
    identical(shown, drawn) and identical(figures, corners.solve_all(drawn, ring_count))
  }

  claim if succeeds {
    result.is_good == every corner in corners.solve_all(drawn, ring_count) { corner.passes() }
  }

  solved = corners.solve_all(drawn, ring_count)
  Answer { text: report.corner_list(drawn, solved), is_good: solved.all(corner => corner.passes()) }
}

fn recommend_gap(drawn: Design, step: Step, ring_count: RingCount) -> Answer {
  // Each of the three answers is given only when it's the true one.
  claim if succeeds {
    report.recommendation called or report.no_gap called or report.no_multiple called
  }

  claim before report.no_gap(_) { gap_search.smallest(drawn, ring_count) returns none }
  claim before report.no_multiple(shown) {
    shown == step and gap_search.thinnest_spacer(drawn, step, ring_count) returns :no_multiple
  }

  claim before report.recommendation(shown, figures) {
    gap_search.thinnest_spacer(drawn, step, ring_count) returns :found(found)
      and found % step.units == 0
      and identical(shown, Design { ..drawn, gap_um: F64(found) / 100.0 })
      and identical(figures, corners.solve_all(shown, ring_count))
  }

  claim if succeeds {
    result.is_good == (gap_search.thinnest_spacer(drawn, step, ring_count) is :found(_))
  }

  // This is a step and not a new promise. The same claim at the top of the file is proved from it.
  claim before report.recommendation(chosen, solved) { is_safe_to_recommend(chosen, solved) }

  gap = match gap_search.thinnest_spacer(drawn, step, ring_count) {
    :found(multiple) => multiple
    :no_multiple => return Answer { text: report.no_multiple(step), is_good: false }
    :no_gap => return Answer { text: report.no_gap(drawn), is_good: false }
  }

  chosen = gaps.with_gap(drawn, gap)
  Answer {
    text: report.recommendation(chosen, corners.solve_all(chosen, ring_count)),
    is_good: true,
  }
}

fn search(drawn: Design, step: Step, ring_count: RingCount) -> Answer {
  // The rows are this design's candidates, judged by its own limits.
  claim if succeeds { report.candidate_list called }
  claim before report.candidate_list(shown, limits) {
    identical(shown, candidates.try_all(drawn, step, ring_count))
      and identical(limits, drawn.search)
  }

  // The answer is good, and has a recommendation, just when a candidate passes.
  claim if succeeds {
    result.is_good == (report.recommendation called)
      and result.is_good == any candidate in candidates.try_all(drawn, step, ring_count) {
        candidate.passing(drawn.search) is not none
      }
  }

  // What's recommended is the best candidate at its own gap, with the corners that it was rated by.
  claim before report.recommendation(shown, figures) {
    candidates.try_all(drawn, step, ring_count) returns all
      and ranking.best(all, drawn.search) is some(winner)
      and identical(shown, Design {
        ..candidates.with_pair(drawn, all[winner.index].pair),
        gap_um: F64(winner.figures.gap) / 100.0,
      })
      and identical(figures, corners.solve_all(shown, ring_count))
      and drawn.foil.mass_g_per_m2 is some(mass)
      and winner.figures.is_of(figures, mass)
      and winner.figures.verdict(drawn.search) == :passes
  }

  // None of those corners rings below the limit. The claim above implies this only if `is_of` and
  // `verdict` mean what they should, so this one does without them.
  claim before report.recommendation(_, figures) {
    if drawn.search.min_resonance_khz is some(least) and drawn.foil.mass_g_per_m2 is some(mass) {
      every corner in figures { rating.resonance_khz(corner.trial.capsule, mass) >= least }
    }
  }

  // This is a step and not a new promise. The same claim at the top of the file is proved from it.
  claim before report.recommendation(chosen, solved) { is_safe_to_recommend(chosen, solved) }

  tried = candidates.try_all(drawn, step, ring_count)
  listed = report.candidate_list(tried, drawn.search)
  best = ranking.best(tried, drawn.search) else return Answer { text: listed, is_good: false }
  chosen = gaps.with_gap(candidates.with_pair(drawn, tried[best.index].pair), best.figures.gap)
  solved = corners.solve_all(chosen, ring_count)

  // These steps promise nothing. They show the prover that the best was rated by these corners.
  prove tried[best.index].outcome is :rated(own) and identical(own, best.figures)
  prove drawn.foil.mass_g_per_m2 is some(mass) and best.figures.is_of(solved, mass)
  prove every corner in solved { corner.passes() }
  Answer {
    text: listed
      + report.best_candidate(best.index, chosen)
      + report.recommendation(chosen, solved),
    is_good: true,
  }
}

fn complain(exit: Exit, message: Str) -> u8 {
  io.report(exit.code, "pullin: {system.unquoted_line(message)}")
}

// Returns the code of `exit`, unless the output is lost.
fn print(text: Str, exit: Exit) -> u8 {
  io.with_stdout(add => add(text)) catch e {
    return complain(:no_answer, "the output is incomplete: {e}")
  }

  exit.code
}

fn main() -> u8 {
  // A design that can't be built or solved gets no figures. Only help is written without a run.
  claim before io.with_stdout(_) { run returned _ or (cli.read failed and run never called) }
  claim never uses Stdout except [io.with_stdout, cli.read, cli.report]
  claim if result != 3 { run never failed Unsolved }

  // Lost output exits with 3, whatever it was, so cli is never left to print the help.
  claim if result != 3 { io.with_stdout never failed }
  claim before cli.read(prints_help: prints) { not prints }
  claim before cli.report(stop) { stop.reason != :help }

  options = cli.read<Options>("pullin", prints_help: false) catch e {
    if e.reason != :help { return cli.report(e) }
    return print(e.help.map(line => "{line.unquoted()}\n").join(""), :ok)
  }

  answer = run(options) catch failure {
    return match failure {
      io.Error(e) => complain(:bad_input, "{e}")
      BadDesign(bad) => complain(:bad_input, bad.reason)
      Collapsed(_) => complain(:design_fails, "the foil snaps against the backplate at this bias")
      Unsolved(_) => complain(:no_answer, "the solver couldn't follow this capsule's solution")
    }
  }

  print(answer.text, if answer.is_good { :ok } else { :design_fails })
}
