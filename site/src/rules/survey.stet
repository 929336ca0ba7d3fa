// A survey of one eye finds the patch with two sweeps, one across and one down, and then traces it.
import ./chart { Chart, Edges, Eye }
import ./pace { Pace, reaction_seconds }
import ./passes { Pass, Quiz, Reach }
import ./plan { Plan }
import ./probe { Heading, Probe }
import ./sea { Point, Spoke, spoke_count }
import ./sweeps { Crossing }
import ./tracing { Outcome, Tracing }

// Which sweep is next, or else the tracing. The sweep down goes through the first one's crossing.
pub type Step = across | down(Crossing) | tracing(Tracing)

pub type Survey {
  pub readonly eye: Eye,
  pub readonly step: Step = :across,
  pub readonly pace: Pace,
  // Whether the player was known to be slow when the sweeps were read.
  were_sweeps_paced: Bool = false,
  pub readonly plan: Plan,
}

pub fn Survey.new(eye: Eye, take plan: Plan = :mapping, take pace: Pace = Pace()) -> Survey {
  Survey { eye, pace, plan }
}

// The next pass, or none when the survey is over.
pub fn Survey.probe(self) -> Probe? {
  claim if @course() is some((heading, spoke)) {
    result is some(probe)
      and probe.heading == heading
      and @center() is some(center)
      and probe.runs_along(center, spoke)
  }

  match @step {
    :across => @plan.sweep_across(@pace)
    :down(across) => @plan.sweep_down(across, @pace)
    :tracing(tracing) => tracing.probe(@pace)
  }
}

// How far the lure was from the center when the player saw what they then reported.
fn reach_of(probe: Probe, report: F64, center: Point) -> Reach {
  center.distance_to(probe.point(report - reaction_seconds)).round().to_int_clamped(0, sea.width)
}

// The way that the lure is being sent, and the spoke. `probe` claims that its path is just that.
spec fn Survey.course(self) -> (Heading, Spoke)? {
  if @step is :tracing(tracing) and tracing.spoke() is some(spoke) {
    (tracing.heading(), spoke)
  } else {
    none
  }
}

// The inward pass that's waiting for its outward one, if there is one.
pub spec fn Survey.waiting(self) -> Pass? {
  if @step is :tracing(tracing) { tracing.inward } else { none }
}

// Takes the result of the current pass. Each report is a time in seconds since it began.
pub fn Survey.record(edit self, reports: [F64], quiz: Quiz) -> Outcome {
  claim if quiz.answered != some(quiz.shown) {
    result == :arrow_missed and identical(self, old self)
  }

  claim @eye == old @eye

  // The only pass that's taken in is the one that the lure has just made, with its own quiz.
  claim if @waiting() is some(pass) and @waiting() != (old self).waiting() {
    (old self).course() == some((Heading.inward, pass.spoke)) and pass.quiz == quiz
  }

  claim every spoke in 0..spoke_count {
    @edges()[spoke] == (old self).edges()[spoke]
      or (@edges()[spoke] is some(point)
        and (old self).waiting() == some(point.inward)
        and (old self).course() == some((Heading.outward, spoke))
        and point.outward.quiz == quiz)
  }

  claim if result == :kept { not @has_no_points() } else { @edges() == (old self).edges() }

  // The spokes stay where they are.
  claim if old @step is :tracing(_) { @center() == (old self).center() }

  if not quiz.is_passed() { return :arrow_missed }
  probe = @probe() else panic("the survey is over")
  match edit @step {
    :across => @step = :down(Crossing.of(probe, reports, @pace))
    :down(across) => {
      @were_sweeps_paced = @pace.is_slow()
      @step = :tracing(Tracing(@plan.route(across, Crossing.of(probe, reports, @pace), @pace)))
    }
    :tracing(tracing) => {
      spoke = tracing.spoke() else panic("a tracing that has a probe has a spoke")
      reach = reach_of(probe, reports[0], tracing.route.center())
      if tracing.inward is some(inward) { @pace.note_pair(inward.reach, reach, probe.speed) }
      return tracing.record(Pass { spoke, heading: probe.heading, reach, quiz })
    }
  }

  :crossed
}

// The lure got to the end of the pass without the reports that it needed. After a sweep the player
// is asked to shift their seat, so the search starts again.
pub fn Survey.miss(edit self, report_count: Int) {
  claim @edges() == (old self).edges() and @eye == old @eye and @waiting() is none
  claim if old @step is :tracing(_) { @center() == (old self).center() }

  // If the first sweep got no press at all, that's not down to a slow hand.
  if @step is :down(_) or (@step is :across and report_count > 0) { @pace.note_failed_search() }
  if edit @step is :tracing(tracing) { tracing.postpone_spoke() } else { @step = :across }
}

// Drops the sweeps and the points, but keeps what's known of the player's pace.
pub fn Survey.start_again(edit self) {
  claim @step is :across and @eye == old @eye

  if @is_lost() { @pace.note_failed_search() }
  @step = :across
}

pub fn Survey.interrupt(edit self) {
  claim @edges() == (old self).edges() and @eye == old @eye and @waiting() is none
  claim @center() == (old self).center()

  if edit @step is :tracing(tracing) { tracing.restart_spoke() }
}

// Whether the sweeps were so far off that the patch can't be traced from them.
pub fn Survey.is_lost(self) -> Bool {
  // Points that already make a map are never given up.
  claim if result { @chart() is none }

  :tracing(tracing) = @step else return false

  // Sweeps that didn't allow for a slow hand are known to be off, so they're given up sooner.
  tracing.is_lost() or (@pace.is_slow() and not @were_sweeps_paced and tracing.is_in_doubt())
}

// Where the spokes start, or until then the middle of the first sweep's crossing. It needn't be the
// middle of the patch: a late press can move it, and a route may move it on purpose.
pub fn Survey.center(self) -> Point? {
  match @step {
    :across => none
    :down(crossing) => crossing.middle
    :tracing(tracing) => tracing.route.center()
  }
}

pub fn Survey.edges(self) -> Edges {
  if @step is :tracing(tracing) { tracing.edges } else { List.filled(spoke_count, none) }
}

pub fn Survey.point_count(self) -> Int { @edges().count(edge => edge is not none) }

pub spec fn Survey.has_no_points(self) -> Bool {
  every edge in @edges() { edge is none }
}

// The chart that the points so far make, once they go all the way round.
pub fn Survey.chart(self) -> Chart? {
  claim if result is some(chart) {
    chart.eye == @eye and chart.edges == @edges() and some(chart.center) == @center()
  }

  // One bad press can't move a point of a new map by more than the margin from its other pass.
  claim if result is some(chart) {
    every edge in chart.edges {
      if edge is some(point) {
        (point.reach() - point.inward.reach).abs() <= 20
          and (point.reach() - point.outward.reach).abs() <= 20
      }
    }
  }

  Chart.from_edges(@eye, try @center(), @edges())
}
