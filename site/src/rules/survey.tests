const passed = Quiz { shown: :left, answered: some(:left) }

test "two sweeps find the middle of the patch, allowing for late reports" {
  var survey = Survey(:left)

  // Six seconds at 85 units a second is 510 along a slope of one in ten.
  expect survey.record([5.35, 7.35], passed) == :crossed
  expect survey.center() == Point { x: 687, y: 69 }
  expect survey.probe()?.from == Point { x: 687, y: -308 }

  // Five seconds at an eighth of 687 is 429.
  expect survey.record([3.35, 7.35], passed) == :crossed
  expect survey.center() == Point { x: 687, y: 121 }
  expect survey.probe()?.heading == :inward
  expect survey.chart() is none
}

test "a sweep is discarded too if its arrow is missed" {
  var survey = Survey(:left)
  expect survey.record([5.0, 7.0], Quiz { shown: :up, answered: none }) == :arrow_missed
  expect survey.center() is none
}

test "a downward sweep that finds nothing starts the search again" {
  var survey = Survey(:right)
  _ = survey.record([5.0, 7.0], passed)
  survey.miss(0)
  expect survey.step is :across
}

test "a press counts where the lure was 0.35 seconds before, on every spoke and both ways" {
  var survey = Survey(:left)
  _ = survey.record([5.35, 7.35], passed)
  _ = survey.record([3.35, 7.35], passed)
  center = Point { x: 687, y: 121 }
  for _ in 0..2 * spoke_count {
    probe = survey.probe() else panic("the survey is over")
    reach = if probe.heading == :inward { 90.0 } else { 110.0 }
    drifted = (center.distance_to(probe.from) - reach).abs()
    _ = survey.record([drifted / probe.speed + 0.35], passed)
  }

  // The lure's place is rounded to whole units.
  for edge in survey.edges() {
    point = edge else panic("every spoke should have a point")
    expect 89 <= point.inward.reach <= 91 and 109 <= point.outward.reach <= 111
  }
}

// Makes both passes of a spoke as a player who takes a second would, if the edge is 100 units out.
fn probe_slowly(edit survey: Survey) {
  for _ in 0..2 {
    (some(probe), some(center)) = (survey.probe(), survey.center()) else panic("there's no spoke")
    drifted = (center.distance_to(probe.from) - 100.0).abs()
    _ = survey.record([drifted / probe.speed + 1.0], passed)
  }
}

test "a slow player loses the patch at one failed retry, and the next sweeps allow for their pace" {
  var survey = Survey(:left)
  for _ in 0..2 { _ = survey.record([4.5, 7.5], passed) }
  for _ in 0..2 { probe_slowly(edit survey) }
  for _ in 2..spoke_count { survey.miss(0) }
  expect not survey.is_lost()
  survey.miss(0)
  expect survey.is_lost()

  // These presses are each 0.65 seconds later than those in the first test.
  survey.start_again()
  _ = survey.record([6.0, 8.0], passed)
  expect survey.center()?.x is some(686..=688)
  _ = survey.record([4.0, 8.0], passed)
  for _ in 0..=spoke_count { survey.miss(0) }
  expect not survey.is_lost()
}
