// A seat check is a short dive that finds where a saved map's patch is from the player's seat now.
// Only the latest check's fit is held, and nothing here can change the map.
import ./chart { Chart }
import ./dive { Dive, Pause }
import ./pace { Pace, late_press }
import ./passes { Arrow }
import ./sea { Point }
import ./seat { Misfit, SeatFit }
import ./seat_plan { SeatPlan }
import ./seat_search { likeliest_seat }
import ./survey { Survey }

// Why a check gave no fit.
pub type Ending =
  | stopped
  | left_window
  // The browser said that the window was resized, which needn't have changed the sea's size.
  | window_resized
  // The sea was measured at another size, with no word from the browser. A pinch does that.
  | sea_resized
  | paused(Pause)
  | refused(Misfit)

pub type Progress = unchecked | measuring(Dive) | ended(Ending) | fitted(SeatFit)

pub type SeatCheck {
  pub readonly saved: Chart,
  pub readonly progress: Progress = :unchecked,
  // How large the sea is drawn now.
  pub readonly sea_size: Size = 0,
  // What the last try showed of the player's pace, and how many seconds ago it ended.
  pace: Pace = Pace(),
  waited: F64 = 0.0,
}
  // A dive is thrown away as soon as it pauses, so its places all come from one unbroken run.
  claim if @progress is :measuring(dive) { dive.is_running() and dive.survey.eye == @saved.eye }
  claim if @progress is :fitted(fit) { fit.saved == @saved }
  // Each place of a fit keeps the rule for a new edge point.
  claim if @progress is :fitted(fit) {
    every edge in fit.measured.edges {
      if edge is some(point) { (point.inward.reach - point.outward.reach).abs() <= 40 }
    }
  }
  claim every method { @saved == old @saved }
  // No place outlasts an ending, a fit or a change of size.
  claim every method {
    if @progress is :measuring(dive) and not dive.survey.has_no_points() {
      old @progress is :measuring(_) and @sea_size == old @sea_size
    }
  }
  // A fit only comes from the check that's under way, and notes the size of its sea.
  claim every method {
    if @progress is :fitted(fit) and @progress != old @progress {
      old @progress is :measuring(_) and fit.sea_size == old @sea_size
    }
  }

pub fn SeatCheck.new(saved: Chart) -> SeatCheck {
  claim result.saved == saved and result.progress is :unchecked

  SeatCheck { saved }
}

// plan.stet has all the ways in which this differs from a dive that maps an eye.
fn short_dive(saved: Chart, pace: Pace) -> Dive {
  claim result.survey.eye == saved.eye and result.survey.step is :across and result.is_running()

  Dive.unbriefed(Survey(saved.eye, plan: :seating(SeatPlan(saved)), pace: pace), saved.middle())
}

pub fn SeatCheck.begin(edit self) {
  claim @progress is :measuring(dive) and dive.survey.has_no_points()

  @progress = :measuring(short_dive(@saved, Pace()))
}

// An ending takes the player by surprise, so the choices wait until a late press can't be one.
pub fn SeatCheck.offers_choices(self) -> Bool {
  @progress is :ended(_) and @waited >= late_press.float_seconds()
}

pub fn SeatCheck.try_again(edit self) {
  claim if (old self).offers_choices() {
    @progress is :measuring(dive) and dive.survey.has_no_points()
  } else {
    identical(self, old self)
  }

  if @offers_choices() { @progress = :measuring(short_dive(@saved, @pace)) }
}

pub fn SeatCheck.end(edit self, ending: Ending) {
  claim if old @progress is :measuring(_) {
    @progress == :ended(ending)
  } else {
    identical(self, old self)
  }

  :measuring(dive) = @progress else return
  @pace = dive.survey.pace
  @waited = 0.0
  @progress = :ended(ending)
}

// The sea is now drawn at this size.
pub fn SeatCheck.resize(edit self, size: Size) {
  claim @sea_size == size
  claim if size != old @sea_size { @progress is not :measuring(_) }

  if size != @sea_size { @end(:sea_resized) }
  @sea_size = size
}

pub fn SeatCheck.advance(edit self, seconds: F64) {
  @waited += seconds
  :measuring(dive) = @progress else return
  var next = dive
  next.advance(seconds)
  @go_on(next)
}

pub fn SeatCheck.report(edit self, arrow: Arrow) {
  :measuring(dive) = @progress else return
  var next = dive
  next.report(arrow)
  @go_on(next)
}

pub fn SeatCheck.answer(edit self, answered: Arrow) {
  // A fit's places are those that its check had already kept, and the one that's just been made.
  claim if old @progress is :measuring(before) and @progress is :fitted(fit) {
    every spoke, edge in fit.measured.edges {
      edge == before.survey.edges()[spoke]
        or (edge is some(point) and before.survey.waiting() == some(point.inward))
    }
  }

  :measuring(dive) = @progress else return
  var next = dive
  next.answer(answered)
  @go_on(next)
}

fn SeatCheck.go_on(edit self, take dive: Dive) {
  proved require @progress is :measuring(_) and dive.survey.eye == @saved.eye

  @pace = dive.survey.pace
  @waited = 0.0
  @progress = match dive.phase {
    :paused(reason) => :ended(:paused(reason))
    :finished => @verdict(dive.survey.chart() else panic("a finished dive has a chart"))
    else => :measuring(dive)
  }
}

fn SeatCheck.verdict(self, measured: Chart) -> Progress {
  proved require measured.eye == @saved.eye

  seat = likeliest_seat(@saved.outline(), measured.outline())
  fit = SeatFit.accept(@saved, measured, seat, @sea_size) catch misfit {
    return :ended(:refused(misfit))
  }

  :fitted(fit)
}

// How many places the check that's under way has measured.
pub fn SeatCheck.places(self) -> Int {
  :measuring(dive) = @progress else return 0
  dive.survey.point_count()
}

pub fn SeatCheck.fit_in_use(self) -> SeatFit? {
  if @progress is :fitted(fit) and fit.suits(@sea_size) { fit } else { none }
}

// The outline that the tricks use.
pub fn SeatCheck.outline(self) -> List<Point> {
  claim result
    == if @progress is :fitted(fit) and 99 * fit.sea_size <= 100 * @sea_size <= 101 * fit.sea_size {
      fit.seat.outline(@saved)
    } else {
      @saved.outline()
    }

  @fit_in_use()?.outline() else @saved.outline()
}
