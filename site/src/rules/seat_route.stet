// How a seat check takes its spokes. Unlike a dive, it knows the patch's shape from the saved map,
// it only needs a few places, and its spokes may start off the middle.
import ./attempt { Attempt, Run }
import ./oval { Oval }
import ./pace { Pace }
import ./sea { Point, Spoke }

// This is later than in a dive, which keeps a check short.
const outward_start_percent = 50

// However short a spoke is, the lure keeps this share of its speed.
const least_share_of_speed = 0.2

// The spokes start at the hub. The `first` go all the way round, and a place on a `risky` one could
// get the fit refused.
pub data SeatRoute { patch: Oval, hub: Point, first: List<Spoke> = [], risky: List<Spoke> = [] }

// The order in which attempts are made.
type Turn = first | stand_in | retry | last_resort

pub fn SeatRoute.rank(self, attempt: Attempt) -> Int {
  Int(turn(@risky.has(attempt.spoke), attempt.is_retry(), @first.has(attempt.spoke)))
}

table turn(is_risky: Bool, is_retry: Bool, is_first: Bool) -> Turn {
  true  | _     | _     => :last_resort
  false | true  | _     => :retry
  false | false | true  => :first
  false | false | false => :stand_in
}

pub fn SeatRoute.run(self, attempt: Attempt, pace: Pace) -> Run {
  // A slow player's speed has to suit the edge, so it goes by the last try if that found one. That
  // was measured from the hub, where the oval's reach is from its middle.
  (reach, extra) = if pace.is_slow() and attempt.halfway is some(found) {
    (found, 0.0)
  } else {
    (attempt.likely_reach(@patch, @hub), @patch.extra_reach(@hub, attempt.spoke))
  }

  // The lure is slower on a spoke that the hub has shortened, whose passes are allowed less of a
  // gap.
  share_of_speed = (1.0 + extra / reach).clamp(least_share_of_speed, 1.0)
  usual = attempt.run_for(reach, @hub, pace)
  Run { far: usual.far + extra, speed: share_of_speed * usual.speed, outward_start_percent }
}
