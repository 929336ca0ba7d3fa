const passed = Check { shown: :left, answered: some(:left) }

test "two sweeps find the middle of the patch, allowing for late reports" {
  var survey = Survey(:left)

  // Six seconds at 85 units a second is 510 along a slope of one in ten.
  expect survey.record([5.35, 7.35], passed) == :crossed
  expect survey.center() == Point { x: 687, y: 69 }
  expect survey.probe()?.from == Point { x: 687, y: -308 }

  // Five seconds at an eighth of 687 is 429.
  expect survey.record([3.35, 7.35], passed) == :crossed
  expect survey.center() == Point { x: 687, y: 121 }
  expect survey.probe()?.heading == :inward
  expect survey.chart() is none
}

test "a sweep is discarded too if its check fails" {
  var survey = Survey(:left)
  expect survey.record([5.0, 7.0], Check { shown: :up, answered: none }) == :check_failed
  expect survey.center() is none
}

test "a downward sweep that finds nothing starts the search again" {
  var survey = Survey(:right)
  _ = survey.record([5.0, 7.0], passed)
  survey.miss(0)
  expect survey.stage is :across
}

test "a press counts where the lure was 0.35 seconds before, on every spoke and both ways" {
  var survey = Survey(:left)
  _ = survey.record([5.35, 7.35], passed)
  _ = survey.record([3.35, 7.35], passed)
  center = Point { x: 687, y: 121 }
  for _ in 0..2 * spoke_count {
    probe = survey.probe() else panic("the survey is over")
    reach = if probe.heading == :inward { 90.0 } else { 110.0 }
    drifted = (center.distance_to(probe.from) - reach).abs()
    _ = survey.record([drifted / probe.speed + 0.35], passed)
  }

  // The lure's place is rounded to whole units.
  for edge in survey.edges() {
    point = edge else panic("every spoke should have a point")
    expect 89 <= point.inward.reach <= 91 and 109 <= point.outward.reach <= 111
  }
}
