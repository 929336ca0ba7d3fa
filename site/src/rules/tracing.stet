// Once the patch has been found, its edge is traced a spoke at a time, inward and then outward.
import ./chart { Edges, are_in_place, is_closed }
import ./pace { Pace }
import ./passes { EdgePoint, Pass }
import ./probe { Heading, Probe }
import ./sea { Point, Spoke, spoke_count }

// The first four spokes make a rough outline, so a player who tires can stop early. After that they
// jump about, so that the next pass is hard to foresee.
pub const spoke_order: List<Spoke> = [6, 0, 9, 3, 7, 1, 10, 4, 8, 2, 11, 5]

const tries_per_spoke = 2

// A dive pauses after three wasted passes, so walking away can't use all of these up.
const failed_retries_before_lost = 4

// A generous radius for a patch, as a share of its distance from the pearl.
const generous_radius = 0.3

// What a pass led to.
pub table Outcome | is_setback: Bool {
  crossed         | false
  half_traced     | false
  kept            | false
  disagreed       | true
  arrow_missed    | true
  unreported      | true
}

// A rough ellipse, which only decides where the passes start. It's no part of the outline. The
// spokes start at `center`, which only a seat check ever puts at an offset from the ellipse's
// middle.
pub data Guess {
  center: Point,
  half_width: F64,
  half_height: F64,
  offset: Point = Point { x: 0, y: 0 },
}

fn Guess.reach(self, spoke: Spoke) -> F64 {
  angle = F64(spoke * 360 / spoke_count).to_radians()
  1.0 / (angle.cos() / @half_width).hypot(angle.sin() / @half_height)
}

// How much longer the offset makes a spoke's way to the edge.
fn Guess.extra_reach(self, spoke: Spoke) -> F64 {
  angle = F64(spoke * 360 / spoke_count).to_radians()
  (x, y) = (F64(@offset.x) / @half_width, F64(@offset.y) / @half_height)
  ahead = @reach(spoke) * (x * angle.cos() / @half_width + y * angle.sin() / @half_height)
  @reach(spoke) * (max(ahead * ahead + 1.0 - x * x - y * y, 0.0).sqrt() - ahead - 1.0)
}

// `halfway` is where the last try put the edge, if its passes were apart as a slow hand's are.
data Attempt { spoke: Spoke, failures: Size = 0, halfway: F64? = none }

pub type Tracing {
  pub readonly guess: Guess,
  pub readonly edges: Edges,
  // The current spoke's inward pass, while it waits for its outward one.
  pub readonly inward: Pass? = none,
  attempts: List<Attempt>,
  failed_retries: Int = 0,
  // A brief tracing has shorter outward passes, and is over once its points go all the way round.
  is_brief: Bool = false,
  // These spokes wait behind all the others, and their retries too.
  last_resorts: List<Spoke> = [],
}
  claim are_in_place(@edges)
  claim every edge in @edges {
    if edge is some(point) { (point.inward.reach - point.outward.reach).abs() <= 40 }
  }
  // No spoke is given up while the outline is open, so a tracing that's over has closed it.
  claim is_closed(@edges) or every spoke in 0..spoke_count {
    @edges[spoke] is not none or @attempts.any(attempt => attempt.spoke == spoke)
  }
  claim if @inward is some(pass) {
    pass.quiz.is_passed() and pass.heading == :inward and @attempts.first()?.spoke == pass.spoke
  }

// At most this many more tries of a spoke can come before the tracing is over or lost. Each try
// lowers it, however it goes, so no tracing can go on for ever.
spec fn Tracing.tries_left(self) -> Int {
  claim result >= 0

  retries_left = max(failed_retries_before_lost - @failed_retries, 0)
  @attempts.size + @attempts.count(attempt => attempt.failures == 0) + retries_left
}

pub fn Tracing.new(guess: Guess) -> Tracing {
  claim result.tries_left() <= 28

  Tracing {
    guess,
    edges: List.filled(spoke_count, none),
    attempts: spoke_order.map(spoke => Attempt { spoke }),
  }
}

// A tracing for a seat check, which tries the `first` spokes before the rest.
pub fn Tracing.brief(guess: Guess, first: [Spoke], last_resorts: [Spoke] = []) -> Tracing {
  claim result.tries_left() <= 28

  var tracing = Tracing { ..Tracing(guess), is_brief: true, last_resorts }
  tracing.attempts.sort_by(
    attempt => (last_resorts.has(attempt.spoke), not first.has(attempt.spoke))
  )
  tracing
}

pub fn Tracing.spoke(self) -> Spoke? { @attempts.first()?.spoke }

pub fn Tracing.heading(self) -> Heading {
  if @inward is none { :inward } else { :outward }
}

// Retries that keep failing mean that the spokes start outside the patch, or on its very edge.
pub fn Tracing.is_lost(self) -> Bool {
  @failed_retries >= failed_retries_before_lost and not is_closed(@edges)
}

// The first sign of that.
pub fn Tracing.is_in_doubt(self) -> Bool { @failed_retries > 0 and not is_closed(@edges) }

// The next pass, or none when the tracing is over.
pub fn Tracing.probe(self, pace: Pace) -> Probe? {
  claim (result is none) == (@spoke() is none)
  claim if result is none { is_closed(@edges) }
  claim if result is some(probe) and @spoke() is some(current) {
    probe.heading == @heading() and probe.runs_along(@guess.center, current)
  }

  Attempt { spoke, failures, halfway } = try @attempts.first()
  center = @guess.center

  // The run-up differs by spoke, so that the lure doesn't always go at the same moment.
  var run_up = 1.45 + 0.06 * F64(spoke * 7 % 5)
  var reach = @guess.reach(spoke)

  // After a failure the lure may have begun inside the patch, and the guess may be far too small.
  // So a retry starts far enough out to clear a usual patch from anywhere within it.
  if failures > 0 {
    run_up += 0.3
    reach = max(reach, generous_radius * F64(center.x))
  }

  // A slow player's speed has to suit the edge, so it goes by the last try if that found one. If
  // not, the patch is taken to be round, in case a sweep only grazed it. A seat check knows its
  // shape.
  if pace.is_slow() {
    widest = max(@guess.half_width, @guess.half_height)
    reach = halfway else if @is_brief { reach } else { max(reach, widest) }
  }

  // A reach from the last try has the offset in it already.
  extra = if pace.is_slow() and halfway is not none { 0.0 } else { @guess.extra_reach(spoke) }
  far = (reach * run_up + extra).to_int_clamped(0, sea.width)

  // A patch that's farther out on the screen is larger too, so the lure crosses it faster. It's
  // slower on a spoke that the offset has shortened, whose passes are allowed less of a gap.
  shortening = (1.0 + extra / reach).clamp(0.2, 1.0)
  speed = shortening * pace.spoke_speed(F64(center.x) / 20.0, reach)
  if @inward is some(pass) {
    near = min(pass.reach, far) / if @is_brief { 2 } else { 4 }
    Probe.along(center, spoke, :outward, near, far * 5 / 4, speed)
  } else {
    Probe.along(center, spoke, :inward, 0, far, speed)
  }
}

pub fn Tracing.record(edit self, pass: Pass) -> Outcome {
  // The pass has to be the one that `probe` asked for.
  proved require @spoke() == some(pass.spoke) and @heading() == pass.heading

  claim if not pass.quiz.is_passed() { identical(self, old self) }
  claim @inward is none or @inward == old @inward or @inward == some(pass)

  // A spoke's second pass uses up a try, whether or not the two agree.
  claim @tries_left() <= (old self).tries_left()
  claim if pass.quiz.is_passed() and old @inward is not none and not (old self).is_lost() {
    @tries_left() < (old self).tries_left()
  }

  // Passes that agree are kept, so that refusing them all wouldn't do.
  claim if old @inward is some(first) and EdgePoint.from_new_passes(first, pass) is some(made) {
    result == :kept and @edges[pass.spoke] == some(made)
  }

  // The only point that can change is the current spoke's, to the one that its two passes make.
  claim every spoke in 0..spoke_count {
    @edges[spoke] == (old @edges)[spoke]
      or ((old self).spoke() == some(spoke)
        and old @inward is some(first)
        and @edges[spoke] == EdgePoint.from_new_passes(first, pass)
        and @edges[spoke] is some(made)
        and made.inward == first
        and made.outward == pass)
  }

  if not pass.quiz.is_passed() { return :arrow_missed }
  inward = @inward else {
    @inward = pass
    return :half_traced
  }

  point = EdgePoint.from_new_passes(inward, pass) else {
    halfway = F64(inward.reach + pass.reach) / 2.0
    @postpone_spoke(if inward.reach < pass.reach { halfway } else { none })
    return :disagreed
  }

  @inward = none
  attempt = @attempts.remove(0)
  @edges[attempt.spoke] = point
  if @is_brief and is_closed(@edges) { @attempts.clear() }
  :kept
}

// A spoke that keeps failing is given up, but only if the outline can do without it.
pub fn Tracing.postpone_spoke(edit self, halfway: F64? = none) {
  claim @edges == old @edges and @inward is none
  claim if not (old self).is_lost() { @tries_left() < (old self).tries_left() }

  @inward = none
  attempt = @attempts.remove(0)
  if attempt.failures > 0 { @failed_retries += 1 }
  failures = attempt.failures + 1
  if failures < tries_per_spoke or not is_closed(@edges) {
    @attempts.push(Attempt { ..attempt, failures, halfway })
    @attempts.sort_by(it => @last_resorts.has(it.spoke))
  }
}

// The player's head may move during a break, so passes on either side of one are never paired.
pub fn Tracing.restart_spoke(edit self) {
  claim @tries_left() == (old self).tries_left()

  @inward = none
}
