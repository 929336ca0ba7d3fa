import ./props { Prop, fit }

const tick = 0.05

// A pretend player, whose blind patch is an ellipse and who reacts after a delay.
data Player { center: Point, half_width: F64, half_height: F64, delay: F64 }

fn player_at(x: Int, y: Int, delay: F64 = 0.35) -> Player {
  Player { center: Point { x, y }, half_width: 0.19 * F64(x), half_height: 0.25 * F64(x), delay }
}

// This is 1 on the patch's true edge, and less inside it.
fn Player.depth(self, lure: Lure) -> F64 {
  ((lure.x - F64(@center.x)) / @half_width).hypot((lure.y - F64(@center.y)) / @half_height)
}

// Plays until the shrimp asks, or the dive stops.
fn Player.watch(self, edit dive: Dive) {
  while dive.is_running() and dive.phase is not :checking(_, _) {
    could_see = @depth(dive.lure()) > 1.0
    dive.advance(tick)
    if dive.phase is :drifting(_) and could_see != (@depth(dive.lure()) > 1.0) {
      dive.advance(@delay)
      dive.report(:up)
    }
  }
}

fn Player.play(self, passes: Int) -> Dive {
  var dive = Dive(:right)
  dive.resume()
  for _ in 0..passes {
    @watch(edit dive)
    dive.answer(:up)
  }

  dive
}

fn idle(edit dive: Dive, seconds: Int) {
  for _ in 0..seconds * 20 { dive.advance(tick) }
}

test "26 passes find the true edge, and every prop then hides in the true patch" {
  (x, y) = each((400, 30), (750, 75), (750, -20), (700, 150), (1000, 100))
  player = player_at(x, y, delay: each(0.2, 0.55))
  dive = player.play(26)
  expect dive.phase is :finished
  chart = dive.survey.chart() else panic("there's no chart")
  expect chart.outline().size == 12
  for corner in chart.outline() { expect player.depth(Lure.at(corner)).is_near(1.0, 0.04) }
  for prop in Prop.all {
    fitted = fit(prop, chart) else panic("it should fit")
    expect fitted.footprint.all(corner => player.depth(Lure.at(corner)) < 0.95)
  }
}

test "a player who presses as soon as the lure moves gets no points" {
  var dive = player_at(750, 75).play(2)
  for _ in 0..3000 {
    dive.resume()
    dive.advance(tick)
    dive.report(:up)
    dive.answer(:up)
  }

  expect dive.survey.edges().all(edge => edge is none)
}

test "the arrow is brief, and a check that isn't answered fails" {
  player = player_at(750, 75)
  var dive = player.play(3)
  player.watch(edit dive)
  expect dive.arrow() == :up
  idle(edit dive, 1)
  expect dive.arrow() is none and dive.phase is :checking(_, _)
  idle(edit dive, 5)
  expect dive.last_outcome == :check_failed
}

test "a double press doesn't end a sweep" {
  var dive = player_at(750, 75).play(0)
  idle(edit dive, 5)
  dive.report(:up)
  dive.advance(0.2)
  dive.report(:up)
  expect dive.phase is :drifting([_])
  idle(edit dive, 15)
  expect dive.phase is :paused(:never_returned)
}

test "a pause between a spoke's two passes starts that spoke again" {
  var dive = player_at(750, 75).play(3)
  expect dive.probe().heading == :outward
  dive.pause(:resting)
  expect dive.probe().heading == :inward
}

test "the dive stops by itself if the player walks away" {
  var dive = player_at(750, 75).play(4)
  idle(edit dive, 60)
  expect dive.phase is :paused(:struggling)
  expect dive.survey.edges().count(edge => edge is not none) == 1
}

type Step = wait(u8) | report(Arrow) | answer(Arrow) | pass(u8) | pause | resume

test "whatever the player does, the lure stays in the sea" (steps: List<Step>, passes: u8) {
  // The first patch nearly touches the sea floor, and the second is too low to sweep through.
  var dive = each(player_at(1000, 150), player_at(1050, 190)).play(32 - Int(passes) % 33)
  for step in steps {
    match step {
      :wait(ticks) => dive.advance(F64(ticks) * tick)
      :report(arrow) => dive.report(arrow)
      :answer(arrow) => dive.answer(arrow)
      :pass(ticks) => {
        dive.advance(F64(ticks) * tick)
        dive.report(:up)
        dive.answer(:up)
      }
      :pause => dive.pause(:resting)
      :resume => dive.resume()
    }

    lure = dive.lure()
    expect -240.0 <= lure.x <= 1320.0 and -380.0 <= lure.y <= 480.0
    if dive.phase is :finished { expect dive.survey.chart() is not none }
  }
}
