import ./rules/pretend { circle }

test "a player who has held still isn't told to move away from the points that they've kept" {
  // These presses put the middle so near the edge that the resting lure's light shows.
  delays = [1.8s, 1.8s]
  (last_move, _) =
    circle.play(Dive(:right), delays).moves_before(:struggling).last() else panic("no moves")
  var dive = circle.play(Dive(:right), delays, patience: last_move + 1s).dive
  while dive.is_running() { dive.advance(pretend.tick) }
  expect dive.phase is :paused(:struggling)
  expect dive.survey.edges().count(edge => edge is not none) == 2
  expect circle.depth(dive.lure()) > 0.95
  expect not coaching(dive).detail.contains("Lean")
}
