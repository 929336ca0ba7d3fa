fn pass_at(reach: Reach, answered: Arrow? = some(:up)) -> Pass {
  Pass { reach, check: Check { shown: :up, answered } }
}

test "passes that roughly agree make a point halfway between them" {
  expect EdgePoint.from_passes(pass_at(130), pass_at(170))?.reach() == 150
  expect EdgePoint.from_passes(pass_at(90), pass_at(90))?.reach() == 90
}

test "the shorter pass has to be two thirds of the longer, whichever that is" {
  expect EdgePoint.from_passes(pass_at(100), pass_at(150)) is not none
  expect EdgePoint.from_passes(pass_at(100), pass_at(151)) is none
  expect EdgePoint.from_passes(pass_at(150), pass_at(100)) is not none
  expect EdgePoint.from_passes(pass_at(151), pass_at(100)) is none
}

test "a wrong or missing answer spoils either pass" {
  failed = pass_at(100, answered: each(some(Arrow.down), none))
  expect EdgePoint.from_passes(failed, pass_at(100)) is none
  expect EdgePoint.from_passes(pass_at(100), failed) is none
}
