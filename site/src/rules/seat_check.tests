import ./dive { Lure }
import ./pretend { Patch, Shape, SteadyTicks, begun_check, circle, idle, late_dive, tick }
import ./props { Prop, hide }
import ./ruler { tightest_clearance }
import ./samples { chart_of }
import ./sea { Spoke }

// The seat is found to within 2 points and a degree, and every prop is staged and hidden.
fn expect_fit(check: SeatCheck, patch: Patch, percent: Int, degrees: Int) {
  seat = check.fit_in_use()?.seat else panic("there's no fit")
  expect (seat.percent() - percent).abs() <= 2 and (seat.degrees() - degrees).abs() <= 1
  expect patch.at(percent, degrees).shown_props(check.outline()).is_empty()
  for prop in Prop.all {
    hidden = hide(prop, check.outline()) else panic("there should be room")
    expect tightest_clearance(hidden.footprint, check.outline()) >= 19.999
  }
}

test "at 110% and 4 degrees the clownfish shows, until a check of ten passes finds the seat" {
  (saved, moved) = (circle.map(:right), circle.at(110, 4))
  expect moved.center == Point { x: 763, y: 131 }
  expect moved.shown_props(SeatCheck(saved).outline()).has(:clownfish)
  checked = moved.check_seat(begun_check(saved))
  expect checked.passes == 10 and checked.time <= 75s
  expect_fit(checked.check, circle, 110, 4)
}

test "at 88% and -3 degrees, the props are sized afresh" {
  saved = circle.map(:left)
  check = circle.at(88, -3).check_seat(begun_check(saved)).check
  expect_fit(check, circle, 88, -3)
  (some(before), some(after)) = (
    hide(:clownfish, saved.outline()),
    hide(:clownfish, check.outline()),
  ) else panic("there should be room")
  expect after.pose.size < before.pose.size
}

test "a player who takes a second over every press has a fit within six minutes" {
  checked = circle.at(110, 4).persist(begun_check(circle.map(:right)), 1s)
  expect checked.time <= 6m
  expect_fit(checked.check, circle, 110, 4)
}

// The patch's map, as if the dive had only kept these spokes.
fn map_with(patch: Patch, spokes: [Int]) -> Chart {
  whole = patch.map(:right)
  edges = List.filled_by(12, spoke => if spokes.has(spoke) { whole.edges[spoke] } else { none })
  Chart.from_edges(:right, whole.center, edges) else panic("the outline isn't closed")
}

test "a map of four points gets a fit too, at any pace" {
  (saved, delay) = (map_with(circle, [0, 3, 6, 9]), each(200ms, 350ms, 1s))
  expect_fit(circle.at(110, 4).persist(begun_check(saved), delay).check, circle, 110, 4)
}

test "a large patch isn't measured where its map's long sides cut across it" {
  patch = Patch { ..circle, half_width: 190.0, half_height: 190.0 }
  gaps: List<List<Int>> = [[1, 4, 7, 10], [2, 5, 8, 11], [1, 3, 6, 7, 9, 10]]
  checked = patch.at(120, 3).check_seat(begun_check(map_with(patch, gaps[each(0..3)])))
  expect checked.time <= 75s
  expect_fit(checked.check, patch, 120, 3)
}

test "the map of a late dive, whose longest side cuts off a third of the patch, gets a fit" {
  dive = late_dive().dive
  saved = dive.survey.chart() else panic("there's no chart")
  expect dive.phase is :finished and saved.outline().size == 10
  (percent, degrees) = each((110, 4), (100, 4), (120, 0))
  checked = circle.at(percent, degrees).persist(begun_check(saved), each(200ms, 350ms, 1s))
  expect_fit(checked.check, circle, percent, degrees)
}

fn places_of(check: SeatCheck) -> List<(Int, Int)> {
  measured = check.fit_in_use()?.measured else panic("there's no fit")
  measured.outline().map(place => (place.x, place.y))
}

test "a check at 110% and 4 degrees takes just these passes, and measures just these places" {
  moved = circle.at(110, 4)
  late_map = late_dive().dive.survey.chart() else panic("there's no chart")
  checks = [circle.map(:right), late_map].map(begun_check)
  usual = checks.map(check => moved.check_seat(check))
  expect usual.map(checked => (checked.passes, checked.time)) == [(10, 54.2s), (12, 82.05s)]
  expect places_of(usual[0].check) == [(905, 133), (763, 274), (620, 133), (763, -12)]
  expect places_of(usual[1].check) == [(899, 173), (750, 273), (627, 173), (625, 99), (844, 13)]

  slow = checks.map(check => moved.persist(check, 1s))
  expect slow.map(checked => checked.passes) == [30, 16]
  for checked in usual + slow {
    expect checked.check.fit_in_use().map(it => (it.seat.percent(), it.seat.degrees())) == (110, 4)
  }
}

test "a patch that ends six units short of the shore gets a fit" {
  patch = Patch { center: Point { x: 900, y: 90 }, half_width: 195.0, half_height: 195.0 }
  expect_fit(patch.at(120, 0).persist(begun_check(patch.map(:right)), 350ms).check, patch, 120, 0)
}

test "a first pass that's late and fails its arrow is discarded" {
  moved = circle.at(110, 4)
  var check = begun_check(circle.map(:right))
  while not (check.progress is :measuring(dive) and dive.phase is :asking(_, _)) {
    idle(edit check, 1.35s)
    check.report(:up)
  }

  check.answer(:down)
  checked = moved.check_seat(check)
  expect checked.passes == 10
  expect_fit(checked.check, circle, 110, 4)
}

test "a pair that disagrees gives no place, and other spokes stand in for it" {
  late = List.filled(5, 350ms) + [2s]
  checked = circle.at(110, 4).check_seat(begun_check(circle.map(:right)), late)
  expect checked.check.fit_in_use() is some(found) and found.measured.edges[6] is none
  expect_fit(checked.check, circle, 110, 4)
}

test "a patch of another size gets no fit, and leaves the saved outline in use" {
  (radius, misfit) = each((80.0, Misfit.place_inside), (190.0, Misfit.place_outside))
  saved = circle.map(:right)
  patch = Patch { ..circle, half_width: radius, half_height: radius }
  check = patch.check_seat(begun_check(saved)).check
  expect check.progress == :ended(:refused(misfit)) and check.outline() == saved.outline()
}

test "an edge right by the shore can be measured, but an outline that crosses it gets no fit" {
  patch = Patch { center: Point { x: 950, y: 95 }, half_width: 190.0, half_height: 190.0 }
  saved = patch.map(:right)
  delay = each(350ms, 1s)
  expect_fit(patch.at(115, 0).persist(begun_check(saved), delay).check, patch, 115, 0)
  expect patch.at(116, -5).persist(begun_check(saved), delay).check.fit_in_use() is none
  expect patch.at(116, -5).check_seat(begun_check(saved)).check.progress
    == :ended(:refused(:out_of_sea))
}

test "a second check ends the fit, and starts with no places after any break" {
  (saved, moved) = (circle.map(:right), circle.at(110, 4))
  var check = moved.check_seat(begun_check(saved)).check
  check.begin()
  check = moved.check_seat(check, patience: 40s).check
  expect check.places() == 2
  ending = each(Ending.stopped, Ending.sea_resized, Ending.paused(:struggling))
  match ending {
    :sea_resized => check.resize(1001)
    :paused(_) => while check.progress is :measuring(_) { check.advance(tick) }
    else => check.end(ending)
  }

  idle(edit check, 1.9s)
  check.try_again()
  expect check.progress == :ended(ending) and check.outline() == saved.outline()
  idle(edit check, 200ms)
  check.try_again()
  expect check.progress is :measuring(_) and check.places() == 0
  checked = moved.check_seat(check)
  expect checked.passes == 10
  expect_fit(checked.check, circle, 110, 4)
}

test "a fit is set aside while the sea is over 1% larger or smaller" {
  saved = circle.map(:right)
  var check = circle.at(110, 4).check_seat(begun_check(saved)).check
  fitted = check.outline()
  expect fitted != saved.outline()
  for (size, is_used) in [(1011, false), (1010, true), (989, false), (990, true)] {
    check.resize(size)
    expect check.outline() == if is_used { fitted } else { saved.outline() }
  }
}

test "a map that's been edited to lie round the pearl gets no fit" {
  edges = samples.edges_of(each([1600; 12], [1600, 0, 0, 1, 0, 0, 1600, 0, 0, 1, 0, 0]))
  saved = Chart.from_edges(:right, Point { x: 1, y: 0 }, edges) else panic("it's a chart")
  expect circle.check_seat(begun_check(saved)).check.progress is :ended(_)
}

type Percent = Int where 85 <= it <= 120
type Degrees = Int where -5 <= it <= 5

// Whether the lure has room to leave the patch on every side.
fn is_in_sea(patch: Patch) -> Bool {
  shore = List.filled_by(1561, i => [(i - 240, -380), (i - 240, 480), (1320, i - 380)])
  shore.flat_map(it => it).all(((x, y)) => patch.depth(Lure.at(Point { x, y })) > 1.0)
}

test "from any usual seat, at any steady pace, a player has a true fit within six minutes" (
  shape: Shape,
  percent: Percent,
  degrees: Degrees,
  delay: SteadyTicks,
) {
  set_time_limit(4m)
  (patch, moved) = (shape.patch(), shape.patch().at(percent, degrees))
  if not is_in_sea(moved) { return }
  saved = patch.map(:right)
  for pace in [350ms, 50ms * delay, 1s] {
    checked = moved.persist(begun_check(saved), pace)
    expect checked.time <= if pace == 350ms { 75s } else { 6m }
    expect_fit(checked.check, patch, percent, degrees)
  }
}

type LateTicks = Int where 7 <= it <= 70

// Late presses in the sweeps can start the spokes anywhere in the patch. After that, a spoke whose
// two tries both go wrong is given up, so long as the points still go all the way round.
test "whatever slips a dive had, a true map that it leaves gets a fit within six minutes" (
  shape: Shape,
  sweep_delays: [LateTicks; 4],
  given_up: [Spoke; 8],
  percent: Percent,
  degrees: Degrees,
  delay: SteadyTicks,
) {
  set_time_limit(4m)
  (patch, moved) = (shape.patch(), shape.patch().at(percent, degrees))
  if not is_in_sea(moved) { return }
  dive = patch.play(Dive(:right), sweep_delays.map(ticks => 50ms * ticks), patience: 10m).dive
  var saved = dive.survey.chart() else panic("there's no chart")
  for spoke in given_up {
    var edges = saved.edges
    edges[spoke] = none
    saved = Chart.from_edges(:right, saved.center, edges) else continue
  }

  for pace in [350ms, 50ms * delay] {
    check = moved.persist(begun_check(saved), pace).check
    seat = check.fit_in_use()?.seat else panic("there's no fit")
    expect (seat.percent() - percent).abs() <= 2 and (seat.degrees() - degrees).abs() <= 1
    expect moved.shown_props(check.outline()).is_empty()
  }
}

test "however near the shore a patch ends, a check finds its edge" {
  patch = Patch { center: Point { x: 900, y: 90 }, half_width: 195.0, half_height: 195.0 }
  moved = Patch { ..patch.at(120, 0), center: Point { x: each(1070..=1083), y: 108 } }
  expect moved.check_seat(begun_check(patch.map(:right))).check.progress is :fitted(_)
}

type Action = wait(u8) | pass(u8) | miss_arrow | stop | resize(u8) | begin | try_again

test "whatever the player does, with any map, the lure stays in the sea" (
  reaches: [u8; 12],
  actions: List<Action>,
) {
  var check = begun_check(chart_of(:left, reaches.map(reach => 1 + 6 * Int(reach))))
  for action in actions {
    match action {
      :wait(ticks) => check.advance(F64(ticks) * tick)
      :pass(ticks) => for _ in 0..3 {
        check.advance(F64(ticks) * tick)
        check.report(:up)
        check.answer(:up)
      }
      :miss_arrow => check.answer(:down)
      :stop => check.end(:stopped)
      :resize(size) => check.resize(size)
      :begin => check.begin()
      :try_again => check.try_again()
    }

    if check.progress is :measuring(dive) and dive.phase is :drifting(_) {
      expect -240.0 <= dive.lure().x <= 1320.0 and -380.0 <= dive.lure().y <= 480.0
    }
  }
}
