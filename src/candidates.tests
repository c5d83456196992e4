import ./backplate { Backplate }
import ./samples { searching }

fn pairs_tried(search: Search) -> List<(F64, F64)> {
  try_all(searching(search), 0.01, 10)
    .map(candidate => (candidate.pair.tension_n_per_m, candidate.pair.backplate_radius_mm))
}

test "pairs come in the order written, with the tension changing fastest" {
  expect pairs_tried(Search {
    tension_n_per_m: [900.0, 700.0, 800.0],
    backplate_radius_mm: [4.0, 3.0],
  }) == [(900.0, 4.0), (700.0, 4.0), (800.0, 4.0), (900.0, 3.0), (700.0, 3.0), (800.0, 3.0)]
}

test "a missing list means the design's own value" {
  expect pairs_tried(Search {}) == [(3160.0, 3.6)]
  expect pairs_tried(Search { tension_n_per_m: [900.0] }) == [(900.0, 3.6)]
  expect pairs_tried(Search { backplate_radius_mm: [3.0] }) == [(3160.0, 3.0)]
}

test "the design's gap, and a value that a list replaces, play no part even if they can't be built" {
  sound = searching(Search { tension_n_per_m: [2800.0], backplate_radius_mm: [3.0] })
  var unsound = Design { ..sound, gap_um: 0.5 }
  (unsound.foil.tension_n_per_m, unsound.backplate.radius_mm) = (100.0, 5.0)
  expect try_all(sound, 0.01, 10)[0].outcome is :rated(_)
  expect try_all(unsound, 0.01, 10) == try_all(sound, 0.01, 10)
}

test "the search goes on past a candidate that's refused, and one with no gap" {
  drawn = searching(Search { tension_n_per_m: [160.0, 160.00001, 3160.0] })
  [refused, slack, sound] = try_all(drawn, 0.01, 10) else panic("there are three pairs")
  expect refused.outcome == :refused(
    "at the tolerances tension -160, gap -1, bias -2: the tolerance on tension_n_per_m takes it out of range"
  )
  expect slack.outcome == :no_gap and sound.outcome is :rated(_)
}

test "a candidate has no gap if no multiple will do" {
  var drawn = Design { ..searching(Search {}), backplate: Backplate { radius_mm: 0.08 } }
  drawn.foil.radius_mm = 0.09
  expect try_all(drawn, 90, 10)[0].outcome is :rated(_)
  expect try_all(drawn, 100, 10)[0].outcome == :no_gap
}
