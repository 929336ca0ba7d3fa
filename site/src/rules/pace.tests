// At 40 units a second, a pair's gap is 8 units for each tenth of a second beyond the usual.
fn after_pairs(gaps: [Int]) -> Pace {
  var pace = Pace()
  for gap in gaps { pace.note_pair(100, 100 + gap, 40.0) }
  pace
}

test "a brisk player's lure keeps its speed, even after a late press" {
  cases: List<List<Int>> = [[], [66], [66, 0], [0, 66], [0, 66, 0, 66], [-12, -12], [11, 11]]
  pace = after_pairs(cases[each(0..cases.size)])
  expect pace.seconds() == 0.35 and pace.spoke_speed(40.0, 20.0) == 40.0
}

test "two slow pairs give the pace, up to a second, and an impossible pair doesn't count" {
  expect after_pairs([36, 36]).seconds().is_near(0.8, 0.001)
  expect after_pairs([36, -60, -60, 36]).seconds().is_near(0.8, 0.001)
  expect after_pairs([132, 132]).seconds() == 1.0
}

test "a slow player's lure puts their passes 34 units apart, or less at a near edge" {
  pace = after_pairs([52, 52])
  expect (1.3 * pace.spoke_speed(40.0, 200.0)).is_near(34.0, 0.001)
  expect (1.3 * pace.spoke_speed(40.0, 50.0)).is_near(17.0, 0.001)
  expect pace.spoke_speed(20.0, 200.0) == 20.0
}

test "the sweeps only slow after the second failed search" {
  var pace = Pace()
  pace.note_failed_search()
  expect pace.sweep_speed(100.0) == 100.0
  pace.note_failed_search()
  expect pace.sweep_speed(100.0).is_near(35.0, 0.001)
}
