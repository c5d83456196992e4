// Warnings that the pull-in voltage may be too high: what earns each one, and what it says.
import ./corners { Corner }
import ./margin { Trial }

// Reports give them in this order, and a candidate's row calls them by these names.
pub type Caution = edges | margin | holes

// What a capsule earns, or what any of a design's corners does.
pub data Cautions {
  earned: List<Caution>,
  edge_estimate: F64,  // The largest of those capsules' estimates.
}

const edge_estimate_limit = 0.02

pub const margin_text =
  "\nCaution: the margin is too small to cover the field at the edges, so the foil may collapse.\n"

pub const holes_text =
  "\nCaution: holes this large may put the pull-in voltage several percent too high.\n"

fn Caution.is_earned(self, trial: Trial, pull_in: F64, edge_estimate: F64) -> Bool {
  match self {
    :edges => not (edge_estimate < edge_estimate_limit)  // One that isn't a number earns it too.
    :margin => trial.has_thin_margin(pull_in, edge_estimate)
    :holes => trial.capsule.backplate.has_large_holes()
  }
}

fn Caution.paragraph(self, edge_estimate: F64) -> Text {
  match self {
    :edges => {
      percent = (100.0 * edge_estimate).to_fixed(0)
      "\nCaution: the field at the backplate's edges, steps and holes is left out.\n"
        + "Here that may put the pull-in voltage roughly {percent}% too high.\n"
    }
    :margin => margin_text
    :holes => holes_text
  }
}

pub fn of_capsule(trial: Trial, pull_in: F64, edge_estimate: F64) -> Cautions {
  earned = Caution.all.filter(caution => caution.is_earned(trial, pull_in, edge_estimate))
  Cautions { earned, edge_estimate }
}

// Each corner is judged by its own bias and its own estimate.
pub fn of_corners(solved: [Corner]) -> Cautions {
  earned = Caution.all.filter(
    caution => solved.any(
      corner => caution.is_earned(corner.trial, corner.pull_in, corner.edge_estimate)
    )
  )
  estimates = solved.map(corner => corner.edge_estimate)
  Cautions { earned, edge_estimate: estimates.max() else panic("there's always a corner") }
}

pub fn Cautions.in_full(self) -> Text {
  claim if @earned.has(:margin) { result.contains(margin_text) }
  claim if @earned.has(:holes) { result.contains(holes_text) }

  var text = ""
  for i, caution in @earned {
    invariant if @earned[..i].has(:margin) { text.contains(margin_text) }
    invariant if @earned[..i].has(:holes) { text.contains(holes_text) }

    text.add(caution.paragraph(@edge_estimate))
  }

  text
}

// What follows the verdict in a candidate's row.
pub fn Cautions.in_brief(self) -> Text {
  if @earned.is_empty() { return "" }
  " (caution: {@earned.map(caution => "{caution.name}").join(", ")})"
}
