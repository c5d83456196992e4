import ./samples { plain_disc }

fn at_200_volts(margin_percent: NonNegative) -> Trial {
  Trial { capsule: plain_disc(), bias_v: 200.0, margin_percent }
}

test "a margin that's exactly met passes, unless the foil would snap" {
  expect at_200_volts(25.0).verdict(250.0) == :passes
  expect at_200_volts(25.0).verdict(249.999) == :short
  expect at_200_volts(0.0).verdict(200.001) == :passes
  expect at_200_volts(0.0).verdict(each(200.0, 150.0, F64.nan())) == :collapses
  expect at_200_volts(0.0).kept_percent(250.0) == 25.0
}

test "a foil at the brink counts as collapsed, and not as having a thin margin" {
  expect not at_200_volts(0.0).has_thin_margin(200.000_000_1, 0.01)
  expect at_200_volts(0.0).has_thin_margin(200.000_001, 0.01)
}
