// A pretend player for tests that play a dive or a seat check on the rules alone. They hold still,
// press whenever the lure goes or comes back, and name every arrow correctly.
import ./chart { Chart, Eye }
import ./dive { Dive, Lure, Pause }
import ./props { Prop }
import ./sea { Point }
import ./seat_check { SeatCheck }
import ./tricks { Trick }

const tick_duration = 50ms
pub const tick = F64(tick_duration.ms()) / 1000.0

// Their blind patch is an ellipse, which may be tilted by some radians.
pub data Patch { center: Point, half_width: F64, half_height: F64, tilt: F64 = 0.0 }

pub const circle = Patch { center: Point { x: 700, y: 70 }, half_width: 130.0, half_height: 130.0 }
pub const oval = Patch { center: Point { x: 750, y: 75 }, half_width: 125.0, half_height: 170.0 }

// This is 1 on the patch's true edge, and less inside it.
pub fn Patch.depth(self, lure: Lure) -> F64 {
  (x, y) = turned(lure.x - F64(@center.x), lure.y - F64(@center.y), -@tilt)
  (x / @half_width).hypot(y / @half_height)
}

fn Patch.shows(self, lure: Lure) -> Bool { @depth(lure) > 1.0 }

fn turned(x: F64, y: F64, angle: F64) -> (F64, F64) {
  (x * angle.cos() - y * angle.sin(), x * angle.sin() + y * angle.cos())
}

// The patch from another seat. A positive turn moves it down.
pub fn Patch.at(self, percent: Int, degrees: Int) -> Patch {
  (scale, angle) = (F64(percent) / 100.0, F64(degrees).to_radians())
  (x, y) = turned(scale * F64(@center.x), scale * F64(@center.y), angle)
  Patch {
    center: Point { x: x.round().to_int_clamped(), y: y.round().to_int_clamped() },
    half_width: scale * @half_width,
    half_height: scale * @half_height,
    tilt: @tilt + angle,
  }
}

// The spot on the edge at this angle from the middle, or some units beyond it.
pub fn Patch.edge_at(self, degrees: F64, beyond: F64 = 0.0) -> (F64, F64) {
  angle = degrees.to_radians()
  (x, y) =
    turned((@half_width + beyond) * angle.cos(), (@half_height + beyond) * angle.sin(), @tilt)
  (F64(@center.x) + x, F64(@center.y) + y)
}

// It's measured along the line from the center, so it's never less than the shortest distance.
pub fn Patch.distance_to_edge(self, point: Point) -> F64 {
  @center.distance_to(point) * (1.0 - 1.0 / @depth(Lure.at(point))).abs()
}

pub fn between(low: F64, high: F64, share: u8) -> F64 { low + (high - low) * F64(share) / 255.0 }

// A patch that both sweeps can cross, though the first may only graze it.
pub data Shape { out: u8, down: u8, width: u8, height: u8 }

pub fn Shape.patch(self) -> Patch {
  x = between(450.0, 950.0, @out)
  half_width = x * between(0.14, 0.28, @width)
  half_height = x * between(0.14, 0.25, @height)
  y = min(x / 10.0 + half_height * between(-0.9, 0.9, @down), 400.0 - half_height)
  Patch { center: Point { x: x.to_int_clamped(), y: y.to_int_clamped() }, half_width, half_height }
}

pub type SteadyTicks = Int where 4 <= it <= 20

// A dive or a seat check, as its player meets it.
trait Game {
  // The dive, for as long as its passes are under way.
  under_way(self) -> read Dive?
  wait(edit self, seconds: F64)
  press(edit self)
  name_arrow(edit self)
}

Dive is Game {
  fn under_way(self) -> read Dive? {
    if @is_running() { self } else { none }
  }

  fn wait(edit self, seconds: F64) { @advance(seconds) }
  fn press(edit self) { @report(:up) }
  fn name_arrow(edit self) { @answer(:up) }
}

SeatCheck is Game {
  fn under_way(self) -> read Dive? {
    if @progress is :measuring(dive) { dive } else { none }
  }

  fn wait(edit self, seconds: F64) { @advance(seconds) }
  fn press(edit self) { @report(:up) }
  fn name_arrow(edit self) { @answer(:up) }
}

// Lets time pass, with nobody playing.
pub fn idle<G: Game>(edit game: G, time: Duration) {
  for _ in 0..time.ms() / tick_duration.ms() { game.wait(tick) }
}

pub type Move = carry_on | press | answer

// The player's first presses take `first_delays`, and all the rest take `delay`. Each has to be a
// whole number of ticks. They stop playing once their patience has run out.
pub data Pretender {
  patch: Patch,
  first_delays: List<Duration> = [],
  delay: Duration = 350ms,
  patience: Duration = 6m,
  now: Duration = 0s,
  // When each press lands, including any that are still on their way.
  presses: List<Duration> = [],
  passes: Int = 0,
  moves: List<(Duration, Move)> = [],
}

fn Pretender.is_patient(self) -> Bool { @now < @patience }

fn Pretender.note(edit self, move: Move, after: Duration = 0s) {
  @now += after
  @moves.push((@now, move))
}

// Follows the lure until the shrimp asks for the arrow, and returns false if it never does.
pub fn Pretender.watch<G: Game>(edit self, edit game: G) -> Bool {
  while @is_patient() {
    before = game.under_way() else break
    if before.phase is :asking(_, _) { return true }
    was_drifting = before.phase is :drifting(_)
    could_see = @patch.shows(before.lure())
    game.wait(tick)
    @now += tick_duration
    if game.under_way() is some(after) and after.phase is :drifting(_) {
      if not was_drifting { @passes += 1 }
      if could_see != @patch.shows(after.lure()) {
        @presses.push(@now + (@first_delays.get(@presses.size) else @delay))
      }
    }

    if @presses.has(@now) {
      @note(:press)
      game.press()
    }
  }

  false
}

// Makes pass after pass, until the game pauses or ends, or this many have been made in all.
pub fn Pretender.make_passes<G: Game>(edit self, edit game: G, most: Int = Int.max_value()) {
  while @passes < most and @watch(edit game) {
    @note(:answer, after: 400ms)
    game.name_arrow()
  }
}

pub data Played { dive: Dive, passes: Int, pauses: List<Pause>, moves: List<(Duration, Move)> }

// Plays a dive until it finishes, and carries on at each pause.
pub fn Patch.play(
  self,
  dive: Dive,
  first_delays: [Duration] = [],
  delay: Duration = 350ms,
  patience: Duration = 6m,
) -> Played {
  var player = Pretender { patch: self, first_delays, delay, patience }
  var game = dive, pauses = List<Pause>()
  while player.is_patient() and game.phase is not :finished {
    if game.phase is :paused(reason) {
      pauses.push(reason)
      player.note(:carry_on, after: if game.offers_choices() { 500ms } else { 2500ms })
      game.resume()
    }

    player.make_passes(edit game)
  }

  Played { dive: game, passes: player.passes, pauses, moves: player.moves }
}

// The moves up to the first pause that had this reason.
pub fn Played.moves_before(self, reason: Pause) -> List<(Duration, Move)> {
  resumptions = @moves.filter(((_, move)) => move == :carry_on)
  (resumed_at, _) = resumptions[@pauses.find(reason) else panic("there was no such pause")]
  @moves.filter(((time, _)) => time < resumed_at)
}

// The moves of the two sweeps, and then of both passes on this many spokes.
pub fn Played.moves_through_spoke(self, spokes: Int) -> List<(Duration, Move)> {
  passes = 2 + 2 * spokes
  (answered_at, _) = @moves.filter(((_, move)) => move == :answer)[passes - 1]
  @moves.filter(((time, _)) => time <= answered_at)
}

// The 1st, 22nd and 26th presses take two seconds. The spokes then start far from the circle's
// middle, and two neighbors are given up, so the dive ends by itself with 10 true points.
pub fn late_dive() -> Played {
  circle.play(Dive(:right), List.filled_by(26, i => if i is 0 | 21 | 25 { 2s } else { 350ms }))
}

pub fn begun_check(saved: Chart) -> SeatCheck {
  var check = SeatCheck(saved)
  check.resize(1000)
  check.begin()
  check
}

pub data Checked { check: SeatCheck, time: Duration, passes: Int, moves: List<(Duration, Move)> }

// Plays a seat check that has begun, until it's over.
pub fn Patch.check_seat(
  self,
  check: SeatCheck,
  first_delays: [Duration] = [],
  delay: Duration = 350ms,
  patience: Duration = 6m,
  tries_again: Bool = false,
) -> Checked {
  var player = Pretender { patch: self, first_delays, delay, patience }
  var game = check
  player.make_passes(edit game)
  while tries_again and game.progress is :ended(_) and player.is_patient() {
    game.advance(2.5)
    player.note(:carry_on, after: 2500ms)
    game.try_again()
    player.make_passes(edit game)
  }

  Checked { check: game, time: player.now, passes: player.passes, moves: player.moves }
}

// Plays a seat check, and chooses "Try again" whenever it's offered.
pub fn Patch.persist(self, check: SeatCheck, delay: Duration) -> Checked {
  @check_seat(check, delay: delay, tries_again: true)
}

// The props that this player could see, if the tricks used this outline.
pub fn Patch.shown_props(self, outline: [Point]) -> List<Prop> {
  cast = Trick.all.flat_map(trick => trick.cast(outline))
  shown = cast.filter(hidden => hidden.footprint.any(corner => @depth(Lure.at(corner)) >= 1.0))
  shown.map(hidden => hidden.prop)
}

// The map that a dive with no slips makes.
pub fn Patch.map(self, eye: Eye) -> Chart {
  @play(Dive(eye)).dive.survey.chart() else panic("there's no chart")
}
