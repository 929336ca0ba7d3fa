// A pretend player for tests that play a whole dive. They hold still, press whenever the lure goes
// or comes back, name every arrow correctly, and carry on at each pause.
import ./dive { Dive, Lure, Pause }
import ./sea { Point }

const tick_duration = 50ms
pub const tick = F64(tick_duration.ms()) / 1000.0

// Their blind patch is an ellipse.
pub data Patch { center: Point, half_width: F64, half_height: F64 }

pub const circle = Patch { center: Point { x: 700, y: 70 }, half_width: 130.0, half_height: 130.0 }
pub const oval = Patch { center: Point { x: 750, y: 75 }, half_width: 125.0, half_height: 170.0 }

// This is 1 on the patch's true edge, and less inside it.
pub fn Patch.depth(self, lure: Lure) -> F64 {
  ((lure.x - F64(@center.x)) / @half_width).hypot((lure.y - F64(@center.y)) / @half_height)
}

// It's measured along the line from the center, so it's never less than the shortest distance.
pub fn Patch.distance_to_edge(self, point: Point) -> F64 {
  @center.distance_to(point) * (1.0 - 1.0 / @depth(Lure.at(point))).abs()
}

pub type Move = carry_on | press | answer

pub data Played {
  dive: Dive,
  passes: Int = 0,
  pauses: List<Pause> = [],
  moves: List<(Duration, Move)> = [],
}

// The moves up to the first pause that had this reason.
pub fn Played.moves_before(self, reason: Pause) -> List<(Duration, Move)> {
  resumptions = @moves.filter(((_, move)) => move == :carry_on)
  (resumed_at, _) = resumptions[@pauses.find(reason) else panic("there was no such pause")]
  @moves.filter(((time, _)) => time < resumed_at)
}

// The moves up to the answer that ends this many passes.
pub fn Played.moves_through_pass(self, passes: Int) -> List<(Duration, Move)> {
  (answered_at, _) = @moves.filter(((_, move)) => move == :answer)[passes - 1]
  @moves.filter(((time, _)) => time <= answered_at)
}

// Plays until the dive finishes, or the player's patience runs out. Their first presses take
// `first_delays`, and all the rest take `delay`. Each has to be a whole number of ticks.
pub fn Patch.play(
  self,
  dive: Dive,
  first_delays: [Duration] = [],
  delay: Duration = 350ms,
  patience: Duration = 6m,
) -> Played {
  var played = Played { dive }
  var presses = List<Duration>()
  var now = 0s
  while now < patience and played.dive.phase is not :finished {
    // A dive that pauses or asks for the arrow has to wait a moment for the player.
    if played.dive.phase is :paused(reason) {
      now += if played.dive.offers_choices() { 500ms } else { 2500ms }
      played.pauses.push(reason)
      played.moves.push((now, :carry_on))
      played.dive.resume()
    } else if played.dive.phase is :checking(_, _) {
      now += 400ms
      played.moves.push((now, :answer))
      played.dive.answer(:up)
      continue
    }

    was_drifting = played.dive.phase is :drifting(_)
    could_see = @depth(played.dive.lure()) > 1.0
    played.dive.advance(tick)
    now += tick_duration
    if played.dive.phase is :drifting(_) {
      if not was_drifting { played.passes += 1 }
      if could_see != (@depth(played.dive.lure()) > 1.0) {
        presses.push(now + (first_delays.get(presses.size) else delay))
      }
    }

    if presses.has(now) {
      played.moves.push((now, :press))
      played.dive.report(:up)
    }
  }

  played
}
