// Once the patch has been found, its edge is traced a spoke at a time, inward and then outward.
import ./attempt { Attempt, spoke_order }
import ./chart { Edges, are_in_place, is_closed }
import ./pace { Pace }
import ./passes { EdgePoint, Pass }
import ./plan { Route }
import ./probe { Heading, Probe }
import ./sea { Spoke, spoke_count }

const tries_per_spoke = 2

// A dive pauses after three wasted passes, so walking away can't use all of these up.
const failed_retries_before_lost = 4

// What a pass led to.
pub table Outcome | is_setback: Bool {
  crossed         | false
  half_traced     | false
  kept            | false
  disagreed       | true
  arrow_missed    | true
  unreported      | true
}

pub type Tracing {
  pub readonly route: Route,
  pub readonly edges: Edges,
  // The current spoke's inward pass, while it waits for its outward one.
  pub readonly inward: Pass? = none,
  attempts: List<Attempt>,
  failed_retries: Int = 0,
}
  claim are_in_place(@edges)
  claim every edge in @edges {
    if edge is some(point) { (point.inward.reach - point.outward.reach).abs() <= 40 }
  }
  // No spoke is given up while the outline is open, so a tracing that's over has closed it.
  claim is_closed(@edges) or every spoke in 0..spoke_count {
    @edges[spoke] is not none or @attempts.any(attempt => attempt.spoke == spoke)
  }
  claim if @inward is some(pass) {
    pass.quiz.is_passed() and pass.heading == :inward and @attempts.first()?.spoke == pass.spoke
  }

// At most this many more tries of a spoke can come before the tracing is over or lost. Each try
// lowers it, however it goes, so no tracing can go on for ever.
spec fn Tracing.tries_left(self) -> Int {
  claim result >= 0

  retries_left = max(failed_retries_before_lost - @failed_retries, 0)
  @attempts.size + @attempts.count(attempt => attempt.failures == 0) + retries_left
}

pub fn Tracing.new(route: Route) -> Tracing {
  claim result.tries_left() <= 28

  var attempts = spoke_order.map(spoke => Attempt { spoke })
  attempts.sort_by(attempt => route.rank(attempt))
  Tracing { route, edges: List.filled(spoke_count, none), attempts }
}

pub fn Tracing.spoke(self) -> Spoke? { @attempts.first()?.spoke }

pub fn Tracing.heading(self) -> Heading {
  if @inward is none { :inward } else { :outward }
}

// Retries that keep failing mean that the spokes start outside the patch, or on its very edge.
pub fn Tracing.is_lost(self) -> Bool {
  @failed_retries >= failed_retries_before_lost and not is_closed(@edges)
}

// The first sign of that.
pub fn Tracing.is_in_doubt(self) -> Bool { @failed_retries > 0 and not is_closed(@edges) }

// The next pass, or none when the tracing is over.
pub fn Tracing.probe(self, pace: Pace) -> Probe? {
  claim (result is none) == (@spoke() is none)
  claim if result is none { is_closed(@edges) }
  claim if result is some(probe) and @spoke() is some(current) {
    probe.heading == @heading() and probe.runs_along(@route.center(), current)
  }

  attempt = try @attempts.first()
  run = @route.run(attempt, pace)
  if @inward is some(pass) {
    run.outward(@route.center(), attempt.spoke, pass.reach)
  } else {
    run.inward(@route.center(), attempt.spoke)
  }
}

pub fn Tracing.record(edit self, pass: Pass) -> Outcome {
  // The pass has to be the one that `probe` asked for.
  proved require @spoke() == some(pass.spoke) and @heading() == pass.heading

  claim if not pass.quiz.is_passed() { identical(self, old self) }
  claim @inward is none or @inward == old @inward or @inward == some(pass)

  // A spoke's second pass uses up a try, whether or not the two agree.
  claim @tries_left() <= (old self).tries_left()
  claim if pass.quiz.is_passed() and old @inward is not none and not (old self).is_lost() {
    @tries_left() < (old self).tries_left()
  }

  // Passes that agree are kept, so that refusing them all wouldn't do.
  claim if old @inward is some(first) and EdgePoint.from_new_passes(first, pass) is some(made) {
    result == :kept and @edges[pass.spoke] == some(made)
  }

  // The only point that can change is the current spoke's, to the one that its two passes make.
  claim every spoke in 0..spoke_count {
    @edges[spoke] == (old @edges)[spoke]
      or ((old self).spoke() == some(spoke)
        and old @inward is some(first)
        and @edges[spoke] == EdgePoint.from_new_passes(first, pass)
        and @edges[spoke] is some(made)
        and made.inward == first
        and made.outward == pass)
  }

  if not pass.quiz.is_passed() { return :arrow_missed }
  inward = @inward else {
    @inward = pass
    return :half_traced
  }

  point = EdgePoint.from_new_passes(inward, pass) else {
    halfway = F64(inward.reach + pass.reach) / 2.0
    @postpone_spoke(if inward.reach < pass.reach { halfway } else { none })
    return :disagreed
  }

  @inward = none
  attempt = @attempts.remove(0)
  @edges[attempt.spoke] = point
  if @route.has_enough(@edges) { @attempts.clear() }
  :kept
}

// A spoke that keeps failing is given up, but only if the outline can do without it.
pub fn Tracing.postpone_spoke(edit self, halfway: F64? = none) {
  claim @edges == old @edges and @inward is none
  claim if not (old self).is_lost() { @tries_left() < (old self).tries_left() }

  @inward = none
  attempt = @attempts.remove(0)
  if attempt.is_retry() { @failed_retries += 1 }
  failures = attempt.failures + 1
  if failures < tries_per_spoke or not is_closed(@edges) {
    @attempts.push(Attempt { ..attempt, failures, halfway })
    @attempts.sort_by(it => @route.rank(it))
  }
}

// The player's head may move during a break, so passes on either side of one are never paired.
pub fn Tracing.restart_spoke(edit self) {
  claim @tries_left() == (old self).tries_left()

  @inward = none
}
