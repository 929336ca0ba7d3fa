// What a saved map tells a seat check about where to send the lure, and how fast. Like the sweeps,
// none of this is part of the fit.
import ./chart { Chart }
import ./hub { Hub }
import ./oval { Oval }
import ./pace { Pace }
import ./probe { Probe }
import ./rim { Rim }
import ./sea { Point }
import ./seat { Seat }
import ./seat_route { SeatRoute }
import ./seat_search { likeliest_seat }

// The smallest usual radius for a patch, as a share of its distance from the pearl.
const least_radius = 0.14

// The usual seat from which the patch is largest, and so its map's sides cut deepest.
const farthest_seat = Seat.of(1.2, 0.0)

pub type SeatPlan {
  rim: Rim,
  // How long a sweep takes over the patch's radius.
  radius_seconds: F64,
}

// At two seconds, even a press that takes a second leaves the patch's middle well inside, before
// anything is known of the player's pace. A hub that's nearer the edge has to be placed more
// exactly.
pub fn SeatPlan.new(saved: Chart) -> SeatPlan {
  rim = Rim.of(saved.outline())
  SeatPlan { rim, radius_seconds: if Hub.middle(rim, farthest_seat).is_safe() { 2.0 } else { 4.0 } }
}

fn SeatPlan.sweep_speed(self, radius: F64, distance: Int) -> F64 {
  max(radius / F64(max(@rim.oval.middle.x, 1)), least_radius) * F64(distance) / @radius_seconds
}

// Leaning moves the patch along the line from the pearl, so that's where the first sweep runs.
pub fn SeatPlan.sweep_out(self, usual: Probe) -> Probe {
  Oval { middle, half_width, .. } = @rim.oval

  // A map that's edited by hand can put the patch where no sweep could have found it.
  if middle.x < usual.from.x or not middle.is_in_sea() { return usual }
  Probe {
    heading: :sweep,
    from: middle.scaled_in_sea(450),
    to: middle.scaled_in_sea(1800),
    speed: @sweep_speed(half_width, middle.x),
  }
}

pub fn SeatPlan.sweep_down(self, usual: Probe) -> Probe {
  Probe { ..usual, speed: @sweep_speed(@rim.oval.half_height, usual.from.x) }
}

// `crossings` are the four places where the sweeps met the edge, which give the seat roughly.
pub fn SeatPlan.route(self, swept: Oval, crossings: [Point], pace: Pace) -> SeatRoute {
  seat = likeliest_seat(@rim.outline, crossings)

  // A slow hand that wasn't allowed for has moved them all, and could move a hub out of the patch.
  farthest_share = if pace.is_known() { 0.8 } else { 0.6 }
  hub = Hub.best(@rim, seat, farthest_share)
    else return SeatRoute { patch: swept, hub: swept.middle }

  // A sweep that only grazes the patch makes it look too small.
  patch = Oval {
    middle: seat.carry(@rim.oval.middle),
    half_width: max(swept.half_width, seat.scale() * @rim.oval.half_width),
    half_height: max(swept.half_height, seat.scale() * @rim.oval.half_height),
  }

  SeatRoute { patch, hub: hub.center, first: hub.first_spokes(), risky: hub.risky_spokes() }
}
