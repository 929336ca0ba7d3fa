// A pretend player for tests that play a whole dive. They hold still, press whenever the lure goes
// or comes back, name every arrow correctly, and carry on at each pause.
import ./chart { Chart, Eye }
import ./dive { Dive, Lure, Pause }
import ./props { Prop }
import ./sea { Point }
import ./seat_check { SeatCheck }
import ./tricks { Trick }

const tick_duration = 50ms
pub const tick = F64(tick_duration.ms()) / 1000.0

// Their blind patch is an ellipse, which may be tilted by some radians.
pub data Patch { center: Point, half_width: F64, half_height: F64, tilt: F64 = 0.0 }

pub const circle = Patch { center: Point { x: 700, y: 70 }, half_width: 130.0, half_height: 130.0 }
pub const oval = Patch { center: Point { x: 750, y: 75 }, half_width: 125.0, half_height: 170.0 }

// This is 1 on the patch's true edge, and less inside it.
pub fn Patch.depth(self, lure: Lure) -> F64 {
  (x, y) = turned(lure.x - F64(@center.x), lure.y - F64(@center.y), -@tilt)
  (x / @half_width).hypot(y / @half_height)
}

fn turned(x: F64, y: F64, angle: F64) -> (F64, F64) {
  (x * angle.cos() - y * angle.sin(), x * angle.sin() + y * angle.cos())
}

// The patch from another seat. A positive turn moves it down.
pub fn Patch.at(self, percent: Int, degrees: Int) -> Patch {
  (scale, angle) = (F64(percent) / 100.0, F64(degrees).to_radians())
  (x, y) = turned(scale * F64(@center.x), scale * F64(@center.y), angle)
  Patch {
    center: Point { x: x.round().to_int_clamped(), y: y.round().to_int_clamped() },
    half_width: scale * @half_width,
    half_height: scale * @half_height,
    tilt: @tilt + angle,
  }
}

// It's measured along the line from the center, so it's never less than the shortest distance.
pub fn Patch.distance_to_edge(self, point: Point) -> F64 {
  @center.distance_to(point) * (1.0 - 1.0 / @depth(Lure.at(point))).abs()
}

pub fn between(low: F64, high: F64, share: u8) -> F64 { low + (high - low) * F64(share) / 255.0 }

// A patch that both sweeps can cross, though the first may only graze it.
pub data Shape { out: u8, down: u8, width: u8, height: u8 }

pub fn Shape.patch(self) -> Patch {
  x = between(450.0, 950.0, @out)
  half_width = x * between(0.14, 0.28, @width)
  half_height = x * between(0.14, 0.25, @height)
  y = min(x / 10.0 + half_height * between(-0.9, 0.9, @down), 400.0 - half_height)
  Patch { center: Point { x: x.to_int_clamped(), y: y.to_int_clamped() }, half_width, half_height }
}

pub type SteadyTicks = Int where 4 <= it <= 20

pub type Move = carry_on | press | answer

pub data Played {
  dive: Dive,
  passes: Int = 0,
  pauses: List<Pause> = [],
  moves: List<(Duration, Move)> = [],
}

// The moves up to the first pause that had this reason.
pub fn Played.moves_before(self, reason: Pause) -> List<(Duration, Move)> {
  resumptions = @moves.filter(((_, move)) => move == :carry_on)
  (resumed_at, _) = resumptions[@pauses.find(reason) else panic("there was no such pause")]
  @moves.filter(((time, _)) => time < resumed_at)
}

// The moves up to the answer that ends this many passes.
pub fn Played.moves_through_pass(self, passes: Int) -> List<(Duration, Move)> {
  (answered_at, _) = @moves.filter(((_, move)) => move == :answer)[passes - 1]
  @moves.filter(((time, _)) => time <= answered_at)
}

// Plays until the dive finishes, or the player's patience runs out. Their first presses take
// `first_delays`, and all the rest take `delay`. Each has to be a whole number of ticks.
pub fn Patch.play(
  self,
  dive: Dive,
  first_delays: [Duration] = [],
  delay: Duration = 350ms,
  patience: Duration = 6m,
) -> Played {
  var played = Played { dive }
  var presses = List<Duration>()
  var now = 0s
  while now < patience and played.dive.phase is not :finished {
    // A dive that pauses or asks for the arrow has to wait a moment for the player.
    if played.dive.phase is :paused(reason) {
      now += if played.dive.offers_choices() { 500ms } else { 2500ms }
      played.pauses.push(reason)
      played.moves.push((now, :carry_on))
      played.dive.resume()
    } else if played.dive.phase is :checking(_, _) {
      now += 400ms
      played.moves.push((now, :answer))
      played.dive.answer(:up)
      continue
    }

    was_drifting = played.dive.phase is :drifting(_)
    could_see = @depth(played.dive.lure()) > 1.0
    played.dive.advance(tick)
    now += tick_duration
    if played.dive.phase is :drifting(_) {
      if not was_drifting { played.passes += 1 }
      if could_see != (@depth(played.dive.lure()) > 1.0) {
        presses.push(now + (first_delays.get(presses.size) else delay))
      }
    }

    if presses.has(now) {
      played.moves.push((now, :press))
      played.dive.report(:up)
    }
  }

  played
}

// The 1st, 22nd and 26th presses take two seconds. The spokes then start far from the circle's
// middle, and two neighbors are given up, so the dive ends by itself with 10 true points.
pub fn late_dive() -> Played {
  circle.play(Dive(:right), List.filled_by(26, i => if i is 0 | 21 | 25 { 2s } else { 350ms }))
}

pub fn begun_check(saved: Chart) -> SeatCheck {
  var check = SeatCheck(saved)
  check.resize(1000)
  check.begin()
  check
}

pub data Checked {
  check: SeatCheck,
  time: Duration = 0s,
  passes: Int = 0,
  moves: List<(Duration, Move)> = [],
}

// Plays a seat check that has begun, until it's over or the player's patience runs out. The presses
// take as long as in `play`.
pub fn Patch.check_seat(
  self,
  check: SeatCheck,
  first_delays: [Duration] = [],
  delay: Duration = 350ms,
  patience: Duration = 6m,
) -> Checked {
  var checked = Checked { check }
  var presses = List<Duration>()
  while checked.time < patience {
    :measuring(before) = checked.check.stage else break
    if before.phase is :checking(_, _) {
      checked.time += 400ms
      checked.passes += 1
      checked.moves.push((checked.time, :answer))
      checked.check.answer(:up)
      continue
    }

    could_see = @depth(before.lure()) > 1.0
    checked.check.advance(tick)
    checked.time += tick_duration
    if checked.check.stage is :measuring(after) and after.phase is :drifting(_) {
      if could_see != (@depth(after.lure()) > 1.0) {
        presses.push(checked.time + (first_delays.get(presses.size) else delay))
      }
    }

    if presses.has(checked.time) {
      checked.moves.push((checked.time, :press))
      checked.check.report(:up)
    }
  }

  checked
}

// Plays a seat check, and chooses "Try again" whenever it's offered.
pub fn Patch.persist(self, check: SeatCheck, delay: Duration) -> Checked {
  var checked = @check_seat(check, delay: delay)
  while checked.check.stage is :ended(_) and checked.time < 6m {
    checked.check.advance(2.5)
    checked.check.try_again()
    start = checked.time + 2500ms
    again = @check_seat(checked.check, delay: delay, patience: 6m - start)
    moves = checked.moves + [(start, Move.carry_on)]
    checked = Checked {
      check: again.check,
      time: start + again.time,
      passes: checked.passes + again.passes,
      moves: moves + again.moves.map(((time, move)) => (start + time, move)),
    }
  }

  checked
}

// The props that this player could see, if the tricks used this outline.
pub fn Patch.shown_props(self, outline: [Point]) -> List<Prop> {
  cast = Trick.all.flat_map(trick => trick.cast(outline))
  shown = cast.filter(fitted => fitted.footprint.any(corner => @depth(Lure.at(corner)) >= 1.0))
  shown.map(fitted => fitted.prop)
}

// The map that a dive with no slips makes.
pub fn Patch.map(self, eye: Eye) -> Chart {
  @play(Dive(eye)).dive.survey.chart() else panic("there's no chart")
}
