// A seat check is a short dive. The two keep their points by the same rules, and differ only in
// where the lure is sent and when they've measured enough. This file makes each such choice.
import ./attempt { Attempt, Run }
import ./chart { Edges, is_closed }
import ./oval { Oval }
import ./pace { Pace, late_press }
import ./probe { Probe }
import ./sea { Point }
import ./seat_plan { SeatPlan }
import ./seat_route { SeatRoute }
import ./sweeps { Crossing, paced, swept_oval, usual_sweep_across, usual_sweep_down }

// What a survey is for, and what it knows before it starts.
pub type Plan = mapping | seating(SeatPlan)

pub fn Plan.sweep_across(self, pace: Pace) -> Probe {
  match self {
    :mapping => paced(usual_sweep_across, pace)
    :seating(plan) => plan.sweep_across()
  }
}

pub fn Plan.sweep_down(self, across: Crossing, pace: Pace) -> Probe {
  match self {
    :mapping => paced(usual_sweep_down(across.middle), pace)
    :seating(plan) => plan.sweep_down(across)
  }
}

// How long the player has to report in a pass. A new seat can put the patch's edge right by the
// shore, where a pass is cut short. So a check waits at the end for a press that's on its way.
pub fn Plan.seconds_for(self, probe: Probe) -> F64 {
  match self {
    :mapping => probe.seconds()
    :seating(_) => probe.seconds() + late_press.float_seconds()
  }
}

pub fn Plan.route(self, across: Crossing, down: Crossing, pace: Pace) -> Route {
  match self {
    :mapping => :mapping(swept_oval(across, down))
    :seating(plan) => :seating(plan.route(across, down, pace))
  }
}

// How the spokes are taken, once the sweeps have found the patch.
pub type Route = mapping(Oval) | seating(SeatRoute)

// Where the spokes start.
pub fn Route.center(self) -> Point {
  match self {
    :mapping(patch) => patch.middle
    :seating(route) => route.hub
  }
}

// An attempt waits behind any of a lower rank. A dive just takes them as they come.
pub fn Route.rank(self, attempt: Attempt) -> Int {
  match self {
    :mapping(_) => 0
    :seating(route) => route.rank(attempt)
  }
}

pub fn Route.run(self, attempt: Attempt, pace: Pace) -> Run {
  match self {
    :mapping(patch) => attempt.usual_run(patch, pace)
    :seating(route) => route.run(attempt, pace)
  }
}

// Whether these points make the remaining spokes needless.
pub fn Route.has_enough(self, edges: Edges) -> Bool {
  match self {
    :mapping(_) => false
    :seating(_) => is_closed(edges)
  }
}
