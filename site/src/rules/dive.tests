import ./pretend { Patch, Pretender, Shape, SteadyTicks, between, circle, idle, oval, tick }
import ./props { Prop, hide }
import ./ruler
import ./thumbnail { sketch }

fn patch_at(x: Int, y: Int) -> Patch {
  Patch { center: Point { x, y }, half_width: 0.19 * F64(x), half_height: 0.25 * F64(x) }
}

// A dive in which this many passes have been made, unless it has paused or ended first.
fn after_passes(patch: Patch, passes: Int, delay: Duration = 350ms) -> Dive {
  var dive = Dive(:right), player = Pretender { patch, delay }
  dive.resume()
  player.make_passes(edit dive, most: passes)
  dive
}

test "26 passes find the true edge, and every prop then hides in the true patch" {
  (x, y) = each((400, 30), (750, 75), (750, -20), (700, 150), (1000, 100))
  patch = patch_at(x, y)
  dive = after_passes(patch, 26, delay: each(200ms, 550ms))
  expect dive.phase is :finished
  chart = dive.survey.chart() else panic("there's no chart")
  expect chart.outline().size == 12
  for corner in chart.outline() { expect patch.depth(Lure.at(corner)).is_near(1.0, 0.04) }

  for prop in Prop.all {
    hidden = hide(prop, chart.outline()) else panic("there should be room")
    expect hidden.footprint.all(corner => patch.depth(Lure.at(corner)) < 0.95)
  }
}

test "a player who presses as soon as the lure moves gets no points" {
  var dive = after_passes(patch_at(750, 75), 2)
  for _ in 0..3000 {
    dive.resume()
    dive.advance(tick)
    dive.report(:up)
    dive.answer(:up)
  }

  expect dive.survey.edges().all(edge => edge is none)
}

test "the arrow is brief, and a quiz that isn't answered fails" {
  var player = Pretender { patch: patch_at(750, 75) }
  var dive = after_passes(player.patch, 3)
  expect player.watch(edit dive) and dive.arrow() == :up
  idle(edit dive, 1s)
  expect dive.arrow() is none and dive.phase is :asking(_, _)
  idle(edit dive, 5s)
  expect dive.last_outcome == :arrow_missed
}

test "a double press doesn't end a sweep" {
  var dive = after_passes(patch_at(750, 75), 0)
  idle(edit dive, 5s)
  dive.report(:up)
  dive.advance(0.2)
  dive.report(:up)
  expect dive.phase is :drifting([_])
  idle(edit dive, 15s)
  expect dive.phase is :paused(:never_returned)
}

test "a pause between a spoke's two passes starts that spoke again" {
  var dive = after_passes(patch_at(750, 75), 3)
  expect dive.probe().heading == :outward
  dive.pause(:resting)
  expect dive.probe().heading == :inward
}

test "the dive stops by itself if the player walks away" {
  var dive = after_passes(each(patch_at(750, 75), circle), 4)
  idle(edit dive, 60s)
  expect dive.phase is :paused(:struggling)
  expect dive.survey.point_count() == 1
}

// Every point is within 8 units of the true edge, and every trick has its props.
fn expect_true_map(dive: Dive, patch: Patch) {
  expect dive.phase is :finished
  chart = dive.survey.chart() else panic("there's no chart")
  for corner in chart.outline() { expect patch.distance_to_edge(corner) <= 8.0 }
  for prop in Prop.all { expect hide(prop, chart.outline()) is not none }
}

test "one slow press in a sweep still leads to a true map within six minutes" {
  cases: List<(Patch, List<Duration>)> = [
    (circle, [1.8s]),
    (circle, [350ms, 350ms, 1.8s]),
    (oval, [1.4s]),
    (oval, [2.4s]),
  ]

  (patch, first_delays) = cases[each(0..cases.size)]
  played = patch.play(Dive(:right), first_delays)
  expect_true_map(played.dive, patch)
  expect played.dive.survey.chart()?.outline().size == 12
}

test "a patch that the first sweep only grazes is still traced all the way round" {
  patch = Patch { ..circle, center: Point { x: 700, y: 190 } }
  played = patch.play(Dive(:right))
  expect_true_map(played.dive, patch)
  expect played.dive.survey.chart()?.outline().size == 12
}

test "a first sweep so late that the second misses is made again after a pause" {
  played = circle.play(Dive(:right), [2.4s, 2.4s])
  expect played.pauses == [:briefing, :never_vanished]
  expect_true_map(played.dive, circle)
}

test "sweeps that put the middle outside the patch, or on its edge, lose it and start again" {
  cases: List<List<Duration>> = [[350ms, 350ms, 2.4s, 2.4s], [350ms, 3.2s]]
  played = circle.play(Dive(:left), cases[each(0..cases.size)])
  expect played.pauses.count(pause => pause == :lost) == 1
  expect_true_map(played.dive, circle)
  chart = played.dive.survey.chart() else panic("there's no chart")
  expect chart.eye == :left and chart.outline().size == 12
}

test "walking away at any time in a dive that began slowly costs no points" {
  var dive = circle.play(Dive(:right), [1.8s], patience: 5s * each(4..36)).dive
  edges = dive.survey.edges()
  idle(edit dive, 60s)
  expect not dive.is_running()
  dive.resume()
  expect dive.survey.edges() == edges
  expect_true_map(circle.play(dive).dive, circle)
}

test "a dive with no slips takes 26 passes and keeps 12 points" {
  played = circle.play(Dive(:right))
  expect played.passes == 26 and played.pauses == [:briefing]
  expect played.dive.survey.chart()?.outline().size == 12
  expect_true_map(played.dive, circle)
}

test "one outward press that takes two seconds keeps no false point" {
  played = circle.play(Dive(:right), List.filled(5, 350ms) + [2s])
  expect_true_map(played.dive, circle)
  expect played.passes == 28 and played.dive.survey.chart()?.outline().size == 12
}

test "a player whose every press is slow finishes within ten minutes" {
  (patch, delay) = each((circle, 800ms), (circle, 1s), (oval, 1s))
  played = patch.play(Dive(:right), delay: delay, patience: 10m)
  expect_true_map(played.dive, patch)
  expect not played.pauses.has(:lost) and played.dive.survey.chart()?.outline().size == 12
}

test "a slow player finishes even if their first sweeps miss the patch, or end too soon" {
  (x, y, radius) = each((450, -11, 63.0), (400, 40, 40.0), (700, 70, 70.0), (1050, 105, 210.0))
  patch = Patch { center: Point { x, y }, half_width: radius, half_height: radius }
  expect_true_map(patch.play(Dive(:right), delay: 1s, patience: 10m).dive, patch)
}

test "a player whose every outward press takes two seconds gets no point" {
  outward_late =
    List.filled_by(200, press => if press >= 4 and press % 2 == 1 { 2s } else { 350ms })
  played = circle.play(Dive(:right), outward_late, patience: 3m)
  expect played.passes > 26 and played.dive.survey.edges().all(edge => edge is none)
}

fn circle_dive_at(size: Size, patience: Duration = 40s) -> Dive {
  var dive = Dive(:right)
  dive.resize(size)
  circle.play(dive, patience: patience).dive
}

test "the sea has changed size once it's over 1% larger or smaller than at the first point" {
  (size, has_changed) = each((989, true), (990, false), (1010, false), (1011, true))
  var dive = circle_dive_at(1000)
  dive.resize(size)
  expect dive.phase is :paused(:resting) and dive.offers_choices() == not has_changed
  dive.resume()
  expect dive.is_running() == not has_changed
}

test "no two points are over 1% apart in size, even if each is within 1% of the first" {
  var dive = circle_dive_at(1000)
  dive.resize(990)
  dive = circle.play(dive, patience: 20s).dive
  for (size, has_changed) in [(1001, true), (1000, false), (989, true)] {
    dive.resize(size)
    expect dive.has_changed_size() == has_changed
  }
}

test "a resize before the first point is an ordinary pause, and sets the size to keep to" {
  var dive = circle_dive_at(1000, patience: 18s)
  expect dive.survey.step is :tracing(_) and dive.survey.edges().all(edge => edge is none)
  dive.resize(1200)
  expect dive.phase is :paused(:resting) and dive.offers_choices()
  dive = circle.play(dive, patience: 20s).dive
  dive.resize(1000)
  expect dive.has_changed_size()
}

test "a resize during any pause holds back Start again, and putting it back restores that pause" {
  var dive = circle_dive_at(1000)
  edges = dive.survey.edges()
  if each(true, false) { dive.pause(:resting) }
  idle(edit dive, 60s)
  phase = dive.phase
  for size in [1100, 1200] {
    dive.resize(size)
    dive.advance(1.9)
    dive.start_again()
  }

  dive.resize(1000)
  expect dive.phase == phase and dive.survey.edges() == edges and not dive.has_changed_size()
}

test "after starting again, a dive finishes at the new size" {
  var dive = circle_dive_at(1000)
  dive.resize(1200)
  idle(edit dive, 3s)
  dive.start_again()
  played = circle.play(dive)
  expect played.passes == 26 and played.pauses.is_empty()
  expect_true_map(played.dive, circle)
}

type UsualTicks = Int where 4 <= it <= 11
type SlowTicks = Int where 4 <= it <= 70

test "however late the sweeps' presses are, a steady player gets a true map" (
  shape: Shape,
  first_delays: [SlowTicks; 4],
  delay: UsualTicks,
) {
  set_time_limit(2m)
  patch = shape.patch()
  played = patch.play(Dive(:right), first_delays.map(ticks => 50ms * ticks), 50ms * delay, 10m)
  expect_true_map(played.dive, patch)
}

test "at any steady pace from 0.2 to 1 second, a player gets a true map within ten minutes" (
  shape: Shape,
  delay: SteadyTicks,
) {
  set_time_limit(2m)
  patch = shape.patch()
  for pace in [50ms * delay, 1s] {
    expect_true_map(patch.play(Dive(:right), delay: pace, patience: 10m).dive, patch)
  }
}

type SpokePress = Int where 4 <= it < 28

test "whichever press on a spoke is late, and however late, no point is off by more than the margin" (
  shape: Shape,
  press: SpokePress,
  delay: SlowTicks,
) {
  set_time_limit(2m)
  patch = shape.patch()
  dive = patch.play(Dive(:right), List.filled(press, 350ms) + [50ms * delay]).dive
  expect dive.phase is :finished
  chart = dive.survey.chart() else panic("there's no chart")

  // The player only looks once a tick, in which the lure drifts up to 3 units.
  for corner in chart.outline() { expect patch.distance_to_edge(corner) <= 20.0 + 3.0 }
}

fn width_of(corners: [Point]) -> F64 {
  (some(left), some(right)) =
    (corners.min_by(it => it.x), corners.max_by(it => it.x)) else panic("there are no corners")
  F64(right.x - left.x)
}

// The sweeps only say where to start the spokes, so nothing that's shown should follow them.
test "however late the sweeps' presses are, what's shown goes by where the patch really is" (
  shape: Shape,
  first_delays: [SlowTicks; 4],
) {
  set_time_limit(2m)
  patch = shape.patch()
  dive = patch.play(Dive(:right), first_delays.map(ticks => 50ms * ticks), patience: 10m).dive
  chart = dive.survey.chart() else panic("there's no chart")
  outline = chart.outline()
  distance = F64(patch.center.x)

  // The patch is 15 degrees out, where a moon covers this many square units of the screen.
  moon = 0.00099 * distance * distance
  moons = ruler.area(outline) / moon
  expect F64(chart.moons()).is_near(moons, 5.0 + 0.06 * moons)

  width = width_of(outline) * 300.0 / distance
  expect width_of(sketch(chart)).is_near(width, 2.0 + 0.03 * width)

  // The player lines up by these two, so they have to be deep inside the patch.
  expect patch.depth(dive.lure()) < 0.3
  lure = hide(:lure, chart.outline()) else panic("there should be room")
  expect patch.depth(Lure.at(lure.pose.center)) < 0.5
}

test "wherever the sweeps' presses fall, a steady player then gets a true map" (
  shape: Shape,
  sweeps: [(u8, u8); 2],
  delay: UsualTicks,
) {
  set_time_limit(2m)
  var dive = Dive(:right)
  dive.resume()
  for (gone, back) in sweeps {
    dive.advance(approach_seconds)
    latest = dive.probe().seconds() - 0.1
    first = between(0.0, latest - 0.6, gone)
    for seconds in [first, between(0.6, latest - first, back)] {
      dive.advance(seconds)
      dive.report(:up)
    }

    dive.answer(:up)
  }

  expect dive.survey.step is :tracing(_)
  patch = shape.patch()
  expect_true_map(patch.play(dive, delay: 50ms * delay, patience: 20m).dive, patch)
}

type Action = wait(u8) | report(Arrow) | answer(Arrow) | pass(u8) | pause | resume

test "whatever the player does, the lure stays in the sea" (actions: List<Action>, passes: u8) {
  // The first patch nearly touches the sea floor, and the second is too low to sweep through.
  var dive = after_passes(each(patch_at(1000, 150), patch_at(1050, 190)), 32 - Int(passes) % 33)
  for action in actions {
    match action {
      :wait(ticks) => dive.advance(F64(ticks) * tick)
      :report(arrow) => dive.report(arrow)
      :answer(arrow) => dive.answer(arrow)
      :pass(ticks) => {
        dive.advance(F64(ticks) * tick)
        dive.report(:up)
        dive.answer(:up)
      }
      :pause => dive.pause(:resting)
      :resume => dive.resume()
    }

    lure = dive.lure()
    expect -240.0 <= lure.x <= 1320.0 and -380.0 <= lure.y <= 480.0
    if dive.phase is :finished { expect dive.survey.chart() is not none }
  }
}

test "a dive with no slips starts its spokes at (702, 72), and finds these twelve corners" {
  chart = circle.map(:right)
  expect chart.center == Point { x: 702, y: 72 }
  expect chart.outline().map(corner => (corner.x, corner.y)) == [
    (830, 72),
    (812, 136),
    (766, 181),
    (702, 200),
    (637, 183),
    (590, 138),
    (571, 72),
    (588, 5),
    (635, -42),
    (702, -59),
    (768, -40),
    (813, 7),
  ]
}
