// An attempt is one try at a spoke. This file works out how far and how fast the lure runs for it.
import ./oval { Oval }
import ./pace { Pace }
import ./passes { Reach }
import ./probe { Probe }
import ./sea { Point, Spoke }

// The first four spokes make a rough outline, so a player who tires can stop early. After that they
// jump about, so that the next pass is hard to foresee.
pub const spoke_order: List<Spoke> = [6, 0, 9, 3, 7, 1, 10, 4, 8, 2, 11, 5]

// An inward pass starts some times farther out than the edge should be, and that's its run-up. It
// differs by spoke, so that the lure doesn't always go at the same moment.
const shortest_run_up = 1.45
const run_up_step = 0.06
const run_up_steps_by_spoke = [0, 2, 4, 1, 3, 0, 2, 4, 1, 3, 0, 2]

// After a failure the lure may have begun inside the patch, and the oval may be far too small. So a
// retry starts far enough out to clear a usual patch from anywhere within it. The radius is a share
// of the patch's distance from the pearl.
const extra_run_up_for_retry = 0.3
const generous_radius = 0.3

// A patch that's farther out on the screen is larger too, so the lure crosses it faster. At its
// usual speed, it would take this long to get there from the pearl.
const seconds_from_pearl = 20.0

// An outward pass starts at a percentage of the way to where the light went. It runs on past the
// inward pass's start, which leaves time for the press.
const usual_outward_start_percent = 25
const outward_end_percent = 125

// `halfway` is where the last try put the edge, if its passes were apart as a slow hand's are.
pub data Attempt { spoke: Spoke, failures: Size = 0, halfway: F64? = none }

pub fn Attempt.is_retry(self) -> Bool { @failures > 0 }

// How far along the spoke the edge should be, going by the oval.
pub fn Attempt.likely_reach(self, patch: Oval, center: Point) -> F64 {
  reach = patch.reach(@spoke)
  if @is_retry() { max(reach, generous_radius * F64(center.x)) } else { reach }
}

fn Attempt.run_up(self) -> F64 {
  usual = shortest_run_up + run_up_step * F64(run_up_steps_by_spoke[@spoke])
  if @is_retry() { usual + extra_run_up_for_retry } else { usual }
}

type Percent = Int where 0 <= it <= 100

// How the lure runs in an attempt's two passes. `far` is how far out the inward one starts.
pub data Run { far: F64, speed: F64, outward_start_percent: Percent = usual_outward_start_percent }

// The run for an edge that's this far from the center.
pub fn Attempt.run_for(self, reach: F64, center: Point, pace: Pace) -> Run {
  Run { far: reach * @run_up(), speed: pace.spoke_speed(F64(center.x) / seconds_from_pearl, reach) }
}

// The run in a dive, whose spokes start in the middle of the oval that its sweeps found.
pub fn Attempt.usual_run(self, patch: Oval, pace: Pace) -> Run {
  likely = @likely_reach(patch, patch.middle)
  if not pace.is_slow() { return @run_for(likely, patch.middle, pace) }

  // A slow player's speed has to suit the edge, so it goes by the last try if that found one. If
  // not, the patch is taken to be round, in case a sweep only grazed it.
  widest = max(patch.half_width, patch.half_height)
  @run_for(@halfway else max(likely, widest), patch.middle, pace)
}

fn Run.whole_far(self) -> Size { @far.to_int_clamped(0, sea.width) }

pub fn Run.inward(self, center: Point, spoke: Spoke) -> Probe {
  Probe.along(center, spoke, :inward, 0, @whole_far(), @speed)
}

pub fn Run.outward(self, center: Point, spoke: Spoke, vanished_at: Reach) -> Probe {
  near = min(vanished_at, @whole_far()) * @outward_start_percent / 100
  Probe.along(center, spoke, :outward, near, @whole_far() * outward_end_percent / 100, @speed)
}
