// The voltage margin that a capsule has to keep.
import ./amounts { NonNegative, Positive }
import ./capsule { Capsule }
import ./operating

// A capsule, and what's asked of it.
pub data Trial { capsule: Capsule, bias_v: Positive, margin_percent: NonNegative }

pub table MarginVerdict | label: Str {
  passes                | "passes"
  short                 | "too little margin"
  collapses             | "collapses"
}

pub fn Trial.verdict(self, pull_in: F64) -> MarginVerdict {
  claim if result == :passes { pull_in >= @bias_v * (1.0 + @margin_percent / 100.0) }

  // Even if no margin is asked for, a foil that would snap doesn't pass.
  claim if result == :passes { @bias_v < pull_in }

  // Nor is a capsule failed without cause.
  claim if result == :short { not (pull_in >= @bias_v * (1.0 + @margin_percent / 100.0)) }
  claim (result == :collapses) == not operating.holds(pull_in, @bias_v)

  if not operating.holds(pull_in, @bias_v) { return :collapses }
  if pull_in >= @bias_v * (1.0 + @margin_percent / 100.0) { :passes } else { :short }
}

// How far the pull-in voltage is above the bias.
pub fn Trial.kept_percent(self, pull_in: F64) -> F64 { 100.0 * (pull_in / @bias_v - 1.0) }

// Whether the foil holds as solved, but by no more than the estimate for the field at the edges.
pub fn Trial.has_thin_margin(self, pull_in: F64, edge_estimate: F64) -> Bool {
  operating.holds(pull_in, @bias_v) and pull_in <= @bias_v * (1.0 + edge_estimate)
}
