// What a saved map tells a seat check about where to send the lure, and how fast. Like the sweeps,
// none of this is part of the fit.
import ./chart { Chart }
import ./hub { Hub }
import ./oval { Oval }
import ./pace { Pace }
import ./probe { Probe }
import ./rim { Rim }
import ./seat { Seat }
import ./seat_route { SeatRoute }
import ./seat_search { likeliest_seat }
import ./sweeps { Crossing, swept_oval, usual_sweep_across, usual_sweep_down }

// The smallest usual radius for a patch, as a share of its distance from the pearl.
const least_radius = 0.14

// The usual seat from which the patch is largest, and so its map's sides cut deepest.
const farthest_seat = Seat.of(1.2, 0.0)

// Leaning moves the patch along the line from the pearl, so that's where the first sweep runs. It
// goes between these thousandths of the map's distance, to cross the patch from any usual seat.
const sweep_start_thousandths = 450
const sweep_end_thousandths = 1800

// How long a sweep takes over the patch's radius. At two seconds, even a press that takes a second
// leaves the patch's middle well inside, before anything is known of the player's pace. A hub
// that's nearer the edge has to be placed more exactly.
const usual_radius_seconds = 2.0
const careful_radius_seconds = 4.0

// How far a hub may be from the middle, as a share of the radius. A slow hand that wasn't allowed
// for has moved all that the sweeps found, and could move a far hub out of the patch.
const farthest_hub = 0.8
const farthest_hub_at_unknown_pace = 0.6

pub type SeatPlan { rim: Rim, radius_seconds: F64 }

pub fn SeatPlan.new(saved: Chart) -> SeatPlan {
  rim = Rim.of(saved.outline())
  can_stay_in_middle = Hub.middle(rim, farthest_seat).is_safe()
  radius_seconds = if can_stay_in_middle { usual_radius_seconds } else { careful_radius_seconds }
  SeatPlan { rim, radius_seconds }
}

fn SeatPlan.sweep_speed(self, radius: F64, distance: Int) -> F64 {
  max(radius / F64(max(@rim.oval.middle.x, 1)), least_radius) * F64(distance) / @radius_seconds
}

pub fn SeatPlan.sweep_across(self) -> Probe {
  Oval { middle, half_width, .. } = @rim.oval

  // A map that's edited by hand can put the patch where no sweep could have found it.
  if middle.x < usual_sweep_across.from.x or not middle.is_in_sea() { return usual_sweep_across }
  Probe {
    heading: :sweep,
    from: middle.scaled_in_sea(sweep_start_thousandths),
    to: middle.scaled_in_sea(sweep_end_thousandths),
    speed: @sweep_speed(half_width, middle.x),
  }
}

pub fn SeatPlan.sweep_down(self, across: Crossing) -> Probe {
  usual = usual_sweep_down(across.middle)
  Probe { ..usual, speed: @sweep_speed(@rim.oval.half_height, usual.from.x) }
}

pub fn SeatPlan.route(self, across: Crossing, down: Crossing, pace: Pace) -> SeatRoute {
  swept = swept_oval(across, down)

  // The four places where the sweeps met the edge give the seat roughly.
  seat = likeliest_seat(@rim.outline, across.ends + down.ends)
  farthest_share = if pace.is_known() { farthest_hub } else { farthest_hub_at_unknown_pace }
  hub = Hub.best(@rim, seat, farthest_share)
    else return SeatRoute { patch: swept, hub: swept.middle }

  // A sweep that only grazes the patch makes it look too small.
  patch = Oval {
    middle: seat.carry(@rim.oval.middle),
    half_width: max(swept.half_width, seat.scale() * @rim.oval.half_width),
    half_height: max(swept.half_height, seat.scale() * @rim.oval.half_height),
  }

  SeatRoute { patch, hub: hub.center, first: hub.first_spokes(), risky: hub.risky_spokes() }
}
