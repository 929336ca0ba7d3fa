// A seat check is a short dive. The two keep their points by the same rules, and differ only in
// where the lure is sent and when they've measured enough. This file makes each such choice.
import ./attempt { Attempt, Run }
import ./chart { Edges, is_closed }
import ./oval { Oval }
import ./pace { Pace }
import ./sea { Point }
import ./seat_route { SeatRoute }

// How the spokes are taken, once the sweeps have found the patch.
pub type Route = mapping(Oval) | seating(SeatRoute)

// Where the spokes start.
pub fn Route.center(self) -> Point {
  match self {
    :mapping(patch) => patch.middle
    :seating(route) => route.hub
  }
}

// An attempt waits behind any of a lower rank. A dive just takes them as they come.
pub fn Route.rank(self, attempt: Attempt) -> Int {
  match self {
    :mapping(_) => 0
    :seating(route) => route.rank(attempt)
  }
}

pub fn Route.run(self, attempt: Attempt, pace: Pace) -> Run {
  match self {
    :mapping(patch) => attempt.usual_run(patch, pace)
    :seating(route) => route.run(attempt, pace)
  }
}

// Whether these points make the remaining spokes needless.
pub fn Route.has_enough(self, edges: Edges) -> Bool {
  match self {
    :mapping(_) => false
    :seating(_) => is_closed(edges)
  }
}
