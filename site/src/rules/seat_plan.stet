// What a saved map tells a seat check about where to send the lure, and how fast. Like the sweeps,
// none of this is part of the fit.
import ./chart { Chart }
import ./probe { Probe }
import ./rim { Oval, Rim }
import ./sea { Spoke, spoke_count }
import ./seat { is_near }
import ./tracing { Guess, Tracing, spoke_order }

// The smallest usual radius for a patch, as a share of its distance from the pearl.
const least_radius = 0.14

// A side that cuts this far inside the true edge leaves too little of the 50 units that a place may
// lie outside it.
const deepest_cut = 30.0

// A sweep takes two seconds over the patch's radius. So even a press that takes a second leaves the
// spokes starting well inside, before anything is known of the player's pace.
fn sweep_speed(saved: Chart, radius: F64, distance: Int) -> F64 {
  max(radius / F64(saved.distance_out()), least_radius) * F64(distance) / 2.0
}

// Leaning moves the patch along the line from the pearl, so that's where the first sweep runs.
pub fn seat_sweep_out(saved: Chart, usual: Probe) -> Probe {
  Oval { middle, half_width, .. } = Oval.through(saved.outline())

  // A map that's edited by hand can put the patch where no sweep could have found it.
  if middle.x < usual.from.x or not middle.is_in_sea() { return usual }
  Probe {
    heading: :sweep,
    from: middle.scaled_in_sea(450),
    to: middle.scaled_in_sea(1800),
    speed: sweep_speed(saved, half_width, middle.x),
  }
}

pub fn seat_sweep_down(saved: Chart, usual: Probe) -> Probe {
  half_height = Oval.through(saved.outline()).half_height
  Probe { ..usual, speed: sweep_speed(saved, half_height, usual.from.x) }
}

pub fn seat_tracing(saved: Chart, swept: Guess) -> Tracing {
  oval = Oval.through(saved.outline())
  scale = F64(swept.center.x) / F64(saved.distance_out())

  // A sweep that only grazes the patch makes it look too small.
  guess = Guess {
    center: swept.center,
    half_width: max(swept.half_width, scale * oval.half_width),
    half_height: max(swept.half_height, scale * oval.half_height),
  }

  Tracing.brief(guess, first_spokes(saved, scale))
}

// As few spokes as go all the way round. They're the usual four, unless the map was finished early
// and one of those meets it in the middle of a long side.
fn first_spokes(saved: Chart, scale: F64) -> List<Spoke> {
  outline = saved.outline()
  rim = Rim.of(outline)
  slack = (deepest_cut / scale).to_int_clamped(0, sea.width)
  worst_first = spoke_order.reversed().sorted_by(spoke => is_near(rim.point(spoke), outline, slack))
  var spokes = spoke_order
  for spoke in worst_first {
    rest = spokes.filter(other => other != spoke)
    if go_round(rest) { spokes = rest }
  }

  spokes
}

fn go_round(spokes: [Spoke]) -> Bool {
  spoke_order.all(spoke => spokes.any(other => (other - spoke).floor_mod(spoke_count) < 3))
}
