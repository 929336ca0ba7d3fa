// A dive plays a survey out in time. For each pass the lure swims dark to its start, lights up and
// drifts until the player has reported, and then the shrimp asks which arrow it showed.
import ./chart { Eye }
import ./pace { late_press }
import ./passes { Arrow, Quiz }
import ./probe { Probe }
import ./sea { Point }
import ./survey { Survey }
import ./tracing { Outcome }

const swim_seconds = 0.8
const approach_seconds = 1.3
const arrow_seconds = 0.5
const answer_seconds = 5.0

// No patch is crossed this quickly, so a second report so soon is a slip of the finger.
const double_press_seconds = 0.5

const setbacks_before_a_rest = 3

// Where most people's patch is, at a comfortable distance from the screen.
pub const usual_center = Point { x: 750, y: 75 }

// Why a dive is paused, and whether the shrimp then tells the player to lean in or out.
pub table Pause  | asks_to_lean: Bool {
  briefing       | true
  resting        | false
  never_vanished | true
  never_returned | true
  struggling     | false
  lost           | false
}

pub type Phase =
  | paused(Pause)
  | approaching(from: Point)
  | drifting(reports: List<F64>)
  | asking(reports: List<F64>, shown: Arrow)
  | finished

// `glow` runs from 0 for dark to 1 for lit.
pub data Lure { x: F64, y: F64, glow: F64 = 1.0 }

pub fn Lure.at(point: Point) -> Lure { Lure { x: F64(point.x), y: F64(point.y) } }

pub type Dive {
  pub readonly survey: Survey,
  pub readonly phase: Phase = :paused(:briefing),
  pub readonly last_outcome: Outcome? = none,
  // Seconds since the phase began.
  elapsed: F64 = 0.0,
  // How many passes have been wasted since the survey last gained anything.
  setbacks: Int = 0,
  // How large the sea is drawn, and how large it was as each point was kept.
  sea_size: Size = 0,
  point_sizes: List<Size> = [],
}
  claim @point_sizes.is_empty() == @survey.has_no_points()
  claim every one in @point_sizes {
    every other in @point_sizes { 100 * (one - other) <= @point_sizes[0] }
  }
  // The patch is somewhere else in a sea of another size, so no pass is made in one.
  claim if @phase is not :paused(_) | :finished {
    every size in @point_sizes { 100 * (@sea_size - size).abs() <= @point_sizes[0] }
  }
  // The player's head may move during a pause, so no pass waits through one to be paired.
  claim if @phase is :paused(_) { @survey.waiting() is none }
  // Nobody is sent away from their points, since those from two seats make no true outline. The
  // resting lure can't settle it: after a slow sweep, it may show to someone who hasn't moved.
  claim if @phase is :paused(reason) and reason.asks_to_lean { @survey.has_no_points() }

pub fn Dive.new(eye: Eye) -> Dive {
  claim result.survey.eye == eye

  Dive { survey: Survey(eye) }
}

// A dive with no briefing, whose lure swims from this place to the first sweep.
pub fn Dive.unbriefed(take survey: Survey, from: Point) -> Dive {
  proved require survey.step is :across
  claim identical(result.survey, survey) and result.is_running()

  Dive { survey, phase: :approaching(from) }
}

fn Dive.enter(edit self, take phase: Phase) {
  proved require if phase is :paused(_) { @survey.waiting() is none }
  proved require if phase is :paused(reason) and reason.asks_to_lean { @survey.has_no_points() }
  proved require phase is :paused(_) | :finished or not @has_changed_size()

  @phase = phase
  @elapsed = 0.0
}

fn Dive.probe(self) -> Probe {
  @survey.probe() else panic("only a finished dive has no probe")
}

fn Dive.pass_seconds(self) -> F64 { @survey.plan.seconds_for(@probe()) }

// During a pause the lure waits in the patch, so that the player can find their place again.
fn Dive.resting_place(self) -> Point {
  if @survey.chart() is some(chart) { chart.middle() } else { @survey.center() else usual_center }
}

pub fn Dive.is_running(self) -> Bool { not (@phase is :paused(_) | :finished) }

// Whether the sea is more than 1% larger or smaller than when any point was kept. It's always 1% of
// the first point's size, so that going back to that size is always enough.
pub fn Dive.has_changed_size(self) -> Bool {
  @point_sizes.any(size => 100 * (@sea_size - size).abs() > @point_sizes[0])
}

// Whether this phase began so lately that a press which was meant for a pass could still come.
pub fn Dive.may_get_late_press(self) -> Bool { @elapsed < late_press.float_seconds() }

// Whether to offer the ways out of a pause. One that the dive makes itself takes the player by
// surprise, as does a change of size, so it waits until a late press can't be taken for a choice.
pub fn Dive.offers_choices(self) -> Bool {
  match @phase {
    :paused(:briefing | :resting) if not @has_changed_size() => true
    :paused(_) => not @may_get_late_press()
    else => false
  }
}

pub fn Dive.resume(edit self) {
  // Only a survey that has lost the patch starts again, and it keeps only its eye and pace.
  claim identical(@survey, old @survey)
    or ((old @survey).is_lost() and @survey.step is :across and @survey.eye == old @survey.eye)

  claim @survey.has_no_points() or @point_sizes == old @point_sizes
  claim if old @phase is :paused(_) { @is_running() == not (old self).has_changed_size() }

  if @phase is not :paused(_) or @has_changed_size() { return }
  if @survey.is_lost() { @drop_points() }
  @setbacks = 0
  @last_outcome = none
  @enter(:approaching(@resting_place()))
}

// The way on from a sea that has changed size, for a player who would rather not put it back.
pub fn Dive.start_again(edit self) {
  claim if (old self).has_changed_size() and (old self).offers_choices() {
    @survey.step is :across and @survey.eye == old @survey.eye and @is_running()
  } else {
    identical(self, old self)
  }

  if not @has_changed_size() or not @offers_choices() { return }
  @drop_points()
  @resume()
}

fn Dive.drop_points(edit self) {
  @survey.start_again()
  @point_sizes.clear()
}

pub fn Dive.pause(edit self, reason: Pause) {
  proved require if reason.asks_to_lean { @survey.has_no_points() }
  claim @survey.edges() == (old @survey).edges() and @survey.eye == old @survey.eye

  if not @is_running() { return }
  @survey.interrupt()
  @enter(:paused(reason))
}

// The sea is now drawn at this size.
pub fn Dive.resize(edit self, size: Size) {
  claim @sea_size == size and @survey.edges() == (old @survey).edges()
  claim @survey.eye == old @survey.eye and @point_sizes == old @point_sizes

  // No pass, and no pair of them, spans a change.
  claim if size != old @sea_size { not @is_running() }

  if size == @sea_size { return }
  @pause(:resting)
  @sea_size = size
  if @has_changed_size() { @elapsed = 0.0 }
}

pub fn Dive.advance(edit self, seconds: F64) {
  // Waiting never earns a point, even if a quiz runs out of time.
  claim @survey.edges() == (old @survey).edges()
  claim @survey.eye == old @survey.eye
  claim @sea_size == old @sea_size and @point_sizes == old @point_sizes

  @elapsed += seconds
  match @phase {
    :approaching(_) if @elapsed >= approach_seconds => @enter(:drifting([]))
    :drifting(reports) if @elapsed >= @pass_seconds() => @miss(reports.size)
    :asking(_, _) if @elapsed >= answer_seconds => @answer(none)
    else => {}
  }
}

// The player says that the lure has just gone, or just come back. If that ends the pass, the pearl
// shows this arrow.
pub fn Dive.report(edit self, arrow: Arrow) {
  claim identical(@survey, old @survey)

  :drifting(earlier) = @phase else return
  if earlier.any(time => @elapsed - time < double_press_seconds) { return }
  reports = earlier + [@elapsed]
  if reports.size < @probe().heading.reports {
    @phase = :drifting(reports)
  } else {
    @enter(:asking(reports, arrow))
  }
}

pub fn Dive.answer(edit self, answered: Arrow?) {
  // Nothing but naming the arrow that was shown can change the outline.
  claim @survey.edges() == (old @survey).edges()
    or (old @phase is :asking(_, arrow) and answered == some(arrow))

  // Nor is a pass with any other answer kept for later, or a sweep taken in.
  claim if old @phase is :asking(_, arrow) and answered != some(arrow) {
    @survey.center() == (old @survey).center()
      and (@survey.waiting() == (old @survey).waiting() or @survey.waiting() is none)
  }

  // The size of each new point's sea is noted.
  claim @survey.edges() == (old @survey).edges() or @point_sizes == old @point_sizes + [@sea_size]
  claim @point_sizes == old @point_sizes or @point_sizes == old @point_sizes + [@sea_size]
  claim @sea_size == old @sea_size

  claim @survey.eye == old @survey.eye

  :asking(reports, shown) = @phase else return
  stop = @probe().point(reports[reports.size - 1])
  outcome = @survey.record(reports, Quiz { shown, answered })
  if outcome == :kept { @point_sizes.push(@sea_size) }
  @move_on(outcome, stop)
}

fn Dive.miss(edit self, report_count: Int) {
  proved require @is_running()

  probe = @probe()
  @survey.miss(report_count)
  if probe.heading == :sweep {
    @pause(if report_count == 0 { :never_vanished } else { :never_returned })
  } else {
    @move_on(:unreported, probe.to)
  }
}

fn Dive.move_on(edit self, outcome: Outcome, from: Point) {
  proved require not @has_changed_size()

  @last_outcome = outcome
  if outcome.is_setback { @setbacks += 1 } else if outcome != :half_traced { @setbacks = 0 }

  if @survey.probe() is none {
    @enter(:finished)
  } else if @survey.is_lost() {
    @pause(:lost)
  } else if @setbacks >= setbacks_before_a_rest {
    @pause(:struggling)
  } else {
    @enter(:approaching(from))
  }
}

// The arrow that's in the pearl at this moment.
pub fn Dive.arrow(self) -> Arrow? {
  if @phase is :asking(_, shown) and @elapsed < arrow_seconds { shown } else { none }
}

pub fn Dive.lure(self) -> Lure {
  match @phase {
    :paused(_) | :finished => Lure.at(@resting_place())
    :approaching(from) => swimming(Lure.at(from), Lure.at(@probe().from), @elapsed)
    :drifting(_) => {
      (x, y) = @probe().position(@elapsed)
      Lure { x, y }
    }
    :asking(reports, _) => {
      (x, y) = @probe().position(reports[reports.size - 1])
      Lure { x, y, glow: (1.0 - 2.0 * (@elapsed - arrow_seconds)).clamp(0.0, 1.0) }
    }
  }
}

fn swimming(from: Lure, to: Lure, seconds: F64) -> Lure {
  share = min(seconds / swim_seconds, 1.0)
  eased = share * share * (3.0 - 2.0 * share)
  Lure {
    x: from.x + eased * (to.x - from.x),
    y: from.y + eased * (to.y - from.y),
    glow: (5.0 * (seconds - swim_seconds)).clamp(0.0, 1.0),
  }
}
