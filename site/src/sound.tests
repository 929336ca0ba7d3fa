// These check the pitches that are chosen. Nothing listens to them.

// Lets the lure drift for this long, and then presses.
fn press_after(edit dive: Dive, seconds: F64) -> List<F64> {
  if dive.phase is :approaching(_) { dive.advance(2.0) }
  dive.advance(seconds)
  dive.report(:up)
  tune_for(dive)
}

fn answer(edit dive: Dive) -> List<F64> {
  dive.answer(:up)
  tune_for(dive)
}

test "each press and each answer chimes to say how it went, and a pause is silent" {
  var dive = Dive(:right)
  dive.resume()
  expect tune_for(dive) == []
  for first_press in [5.0, 3.0] {
    expect press_after(edit dive, first_press) == [440.0]
    expect press_after(edit dive, 3.0) == [587.0]
    expect answer(edit dive) == [784.0]
  }

  // The first spoke's passes agree, and the second's outward press is far too early.
  pairs: List<(F64, List<F64>)> = [(3.0, [659.0, 784.0, 1047.0]), (0.5, [262.0, 196.0])]
  for (outward_press, verdict) in pairs {
    expect press_after(edit dive, 2.0) == [587.0]
    expect answer(edit dive) == [784.0]
    expect press_after(edit dive, outward_press) == [587.0]
    expect answer(edit dive) == verdict
  }

  dive.pause(:resting)
  expect tune_for(dive) == []
}
