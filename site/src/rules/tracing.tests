import ./oval { Oval }
import ./passes { Arrow, Quiz }
import ./sea { Point }
import ./seat_route { SeatRoute }

const patch = Oval { middle: Point { x: 800, y: 80 }, half_width: 100.0, half_height: 200.0 }

fn begin() -> Tracing { Tracing(:mapping(patch)) }

fn begin_check(first: [Spoke], risky: [Spoke] = [], hub: Point = patch.middle) -> Tracing {
  Tracing(:seating(SeatRoute { patch, hub, first, risky }))
}

// Makes the pass that the tracing asks for.
fn pass_at(edit tracing: Tracing, reach: Int, answered: Arrow = :up) -> Outcome {
  spoke = tracing.spoke() else panic("the tracing is over")
  quiz = Quiz { shown: :up, answered }
  tracing.record(Pass { spoke, heading: tracing.heading(), reach, quiz })
}

fn probe_spoke(edit tracing: Tracing, inward: Int, outward: Int) -> Outcome {
  expect pass_at(edit tracing, inward) == :half_traced
  pass_at(edit tracing, outward)
}

test "a spoke is probed inward from beyond the oval, and then outward from well inside" {
  var tracing = begin()
  expect tracing.probe(Pace())
    is some(Probe { heading: :inward, from: Point { x: 640..=645, y: 80 }, .. })
  expect pass_at(edit tracing, 100) == :half_traced
  expect tracing.probe(Pace())
    is some(Probe { heading: :outward, from: Point { x: 775, y: 80 }, .. })
  expect pass_at(edit tracing, 120) == :kept
  expect tracing.edges[6]?.reach() == 110
  expect tracing.spoke() == 0
}

test "a pair is kept if it's at most 40 units apart, and the shorter is two thirds of the longer" {
  (shorter, longer, point) =
    each((150, 190, some(170)), (150, 191, none), (60, 90, some(75)), (60, 91, none))
  (inward, outward) = each((shorter, longer), (longer, shorter))
  var tracing = begin()
  expect probe_spoke(edit tracing, inward, outward)
    == if point is none { :disagreed } else { :kept }
  expect tracing.edges[6]?.reach() == point
}

test "a pass whose arrow was missed is run again, and leaves no trace" {
  var tracing = begin()
  expect pass_at(edit tracing, 90, answered: :left) == :arrow_missed
  expect pass_at(edit tracing, 100) == :half_traced
  expect pass_at(edit tracing, 100, answered: :down) == :arrow_missed
  expect pass_at(edit tracing, 140) == :kept
  expect tracing.edges[6]?.reach() == 120
}

test "a spoke whose passes disagree gets one more try at the end, and is then left empty" {
  var tracing = begin()
  expect probe_spoke(edit tracing, 50, 150) == :disagreed
  for _ in 0..11 { expect probe_spoke(edit tracing, 100, 100) == :kept }
  expect tracing.spoke() == 6
  expect probe_spoke(edit tracing, 150, 50) == :disagreed
  expect tracing.probe(Pace()) is none and tracing.edges[6] is none
}

test "the patch is lost at the fourth failed retry, unless the outline has closed" {
  kept = each(0, 3, 4)
  var tracing = begin()
  for _ in 0..kept { expect probe_spoke(edit tracing, 100, 100) == :kept }
  for _ in kept..spoke_count { tracing.postpone_spoke() }
  for _ in 0..3 { expect probe_spoke(edit tracing, 50, 150) == :disagreed }
  expect not tracing.is_lost()
  tracing.postpone_spoke()
  expect tracing.is_lost() == (kept < 4)
}

test "the tracing doesn't end while the outline is open" {
  var tracing = begin()
  for _ in 0..50 { expect probe_spoke(edit tracing, 50, 150) == :disagreed }
  expect tracing.probe(Pace()) is not none
}

test "a seat check retries its other spokes before it would try a risky one" {
  var tracing = begin_check([0, 3, 6, 9], risky: [1, 2, 4, 5, 7, 8, 10, 11])
  expect probe_spoke(edit tracing, 50, 150) == :disagreed
  for _ in 0..3 { expect probe_spoke(edit tracing, 100, 100) == :kept }
  expect tracing.spoke() == 6
}

test "a spoke that starts off the middle has as long a run-up as any, and is slower if it's short" {
  hub = Point { x: 860, y: 80 }
  [some(long), some(short)] =
    [6, 0].map(spoke => begin_check([spoke], hub: hub).probe(Pace())) else panic("each has a probe")
  expect 640 <= long.from.x <= 645 and long.speed == 43.0
  expect 944 <= short.from.x <= 945 and short.speed.is_near(0.4 * 43.0, 0.01)
}

test "a seat check keeps a point by the same rules, and is over once they go all the way round" {
  var tracing = begin_check([1, 4, 7, 10])
  expect tracing.spoke() == 7 and probe_spoke(edit tracing, 150, 191) == :disagreed
  var spokes = List<Int>()
  while tracing.spoke() is some(spoke) {
    spokes.push(spoke)
    expect probe_spoke(edit tracing, 150, 190) == :kept
  }

  expect spokes == [1, 10, 4, 6, 0, 9] and tracing.edges[7] is none
}
