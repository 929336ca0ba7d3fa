import ./rules/pretend { circle }
import ./rules/samples { chart_of }

test "a player who has held still isn't told to move away from the points that they've kept" {
  // These presses put the middle so near the edge that the resting lure's light shows.
  delays = [1.8s, 1.8s]
  (last_move, _) =
    circle.play(Dive(:right), delays).moves_before(:struggling).last() else panic("no moves")
  var dive = circle.play(Dive(:right), delays, patience: last_move + 1s).dive
  while dive.is_running() { dive.advance(pretend.tick) }
  expect dive.phase is :paused(:struggling)
  expect dive.survey.point_count() == 2
  expect circle.depth(dive.lure()) > 0.95
  expect not coaching(dive).detail.contains("Lean")
}

test "the question about a remap says how the new map is poorer, and gives both counts" {
  (diamond, tight) = (chart_of(:left, samples.diamond), chart_of(:left, samples.tight_diamond))
  no_room = "no room for “Line up” or “Close the shoal” or “Gild the jelly”"
  expect remap_question(tight, diamond).detail
    == "The new map has {no_room}. It has 4 points, and the old one has 4."
  expect remap_question(tight, chart_of(:left, samples.oval)).detail
    == "The new map has fewer points, and {no_room}. It has 4 points, and the old one has 12."
}
