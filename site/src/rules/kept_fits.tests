import ./pretend { begun_check, circle }
import ./samples { chart_of }

fn checked(eye: Eye, percent: Int, degrees: Int) -> SeatCheck {
  circle.at(percent, degrees).check_seat(begun_check(circle.map(eye))).check
}

// The scale of each eye's fit, left and then right.
fn percents(kept: KeptFits) -> List<Int?> {
  Eye.all.map(eye => kept.fit_for(circle.map(eye))?.seat.percent())
}

fn both_fits() -> KeptFits {
  var kept = KeptFits()
  kept.keep(checked(:right, 110, 4))
  kept.keep(checked(:left, 88, -3))
  kept
}

test "each eye holds its latest fit, until it's dropped" {
  var kept = both_fits()
  expect percents(kept) == [some(88), some(110)]
  kept.keep(checked(:right, 95, 2))
  expect percents(kept) == [some(88), some(95)]
  kept.drop(:right)
  expect percents(kept) == [some(88), none]
  expect kept.check_for(circle.map(:right)).outline() == circle.map(:right).outline()
}

test "a check that's left halfway ends that eye's fit, and isn't taken up again" {
  var kept = both_fits()
  var check = kept.check_for(circle.map(:right))
  check.begin()
  check = circle.at(110, 4).check_seat(check, patience: 40s).check
  expect check.places() == 2
  kept.keep(check)
  expect percents(kept) == [some(88), none]
  expect kept.check_for(circle.map(:right)).progress == :unchecked
}

test "a fit isn't used with another map of its eye" {
  remapped = chart_of(:right, samples.oval)
  expect both_fits().fit_for(remapped) is none
  expect both_fits().check_for(remapped).outline() == remapped.outline()
}

test "a fit that's set aside is kept, and is used again in a sea of its size" {
  var kept = KeptFits(), check = checked(:right, 110, 4)
  fitted = check.outline()
  check.resize(1200)
  kept.keep(check)
  expect percents(kept) == [none, some(110)]

  check = kept.check_for(check.saved)
  expect check.outline() == check.saved.outline()
  check.resize(1000)
  expect check.outline() == fitted
}
