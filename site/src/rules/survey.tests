const passed = Check { shown: :left, answered: some(:left) }

test "two sweeps find the middle of the patch, allowing for late reports" {
  var survey = Survey(:left)

  // Six seconds at 85 units a second is 510 along a slope of one in ten.
  expect survey.record([5.35, 7.35], passed) == :crossed
  expect survey.center() == Point { x: 687, y: 69 }
  expect survey.probe()?.from == Point { x: 687, y: -308 }

  // Five seconds at an eighth of 687 is 429.
  expect survey.record([3.35, 7.35], passed) == :crossed
  expect survey.center() == Point { x: 687, y: 121 }
  expect survey.probe()?.heading == :inward
  expect survey.chart() is none
}

test "a sweep is discarded too if its check fails" {
  var survey = Survey(:left)
  expect survey.record([5.0, 7.0], Check { shown: :up, answered: none }) == :check_failed
  expect survey.center() is none
}

test "a downward sweep that finds nothing starts the search again" {
  var survey = Survey(:right)
  _ = survey.record([5.0, 7.0], passed)
  survey.miss()
  expect survey.stage is :across
}
