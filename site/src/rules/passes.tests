fn inward(reach: Reach, answered: Arrow? = some(:up)) -> Pass {
  Pass { spoke: 5, heading: :inward, reach, quiz: Quiz { shown: :up, answered } }
}

fn outward(reach: Reach, answered: Arrow? = some(:up)) -> Pass {
  Pass { ..inward(reach, answered), heading: :outward }
}

test "passes that roughly agree make a point halfway between them" {
  expect EdgePoint.from_passes(inward(130), outward(170))?.reach() == 150
  expect EdgePoint.from_passes(inward(90), outward(90))?.reach() == 90
}

test "the shorter pass has to be two thirds of the longer, whichever that is" {
  expect EdgePoint.from_passes(inward(100), outward(150)) is not none
  expect EdgePoint.from_passes(inward(100), outward(151)) is none
  expect EdgePoint.from_passes(inward(150), outward(100)) is not none
  expect EdgePoint.from_passes(inward(151), outward(100)) is none
}

test "a wrong or missing answer spoils either pass" {
  answered = each(some(Arrow.down), none)
  expect EdgePoint.from_passes(inward(100, answered), outward(100)) is none
  expect EdgePoint.from_passes(inward(100), outward(100, answered)) is none
}

test "passes that agree make no point unless they went in and out along one spoke" {
  expect EdgePoint.from_passes(inward(100), inward(100)) is none
  expect EdgePoint.from_passes(outward(100), outward(100)) is none
  expect EdgePoint.from_passes(outward(100), inward(100)) is none
  expect EdgePoint.from_passes(inward(100), Pass { ..outward(100), spoke: 6 }) is none
}
