// Two sweeps find the patch before it's traced. The first runs across it, and the second down.
import ./oval { Oval }
import ./pace { Pace }
import ./probe { Probe }
import ./sea { Point }

// This slopes a little, since the patch lies just below the line of sight.
pub const usual_sweep_across = Probe {
  heading: :sweep,
  from: Point { x: 180, y: 18 },
  to: Point { x: 1320, y: 132 },
  speed: 85.0,
}

const spoke_down = 3
const spoke_up = 9

// A patch that's farther out is larger too. So the sweep down reaches this percentage of its
// distance from the pearl each way, at a speed that would cover that distance in these seconds.
const sweep_down_percent = 55
const seconds_from_pearl = 8.0

pub fn usual_sweep_down(middle: Point) -> Probe {
  run_up = middle.x * sweep_down_percent / 100
  Probe {
    heading: :sweep,
    from: middle.along_in_sea(spoke_up, run_up),
    to: middle.along_in_sea(spoke_down, run_up),
    speed: F64(middle.x) / seconds_from_pearl,
  }
}

pub fn paced(sweep: Probe, pace: Pace) -> Probe {
  Probe { ..sweep, speed: pace.sweep_speed(sweep.speed) }
}

// The stretch of a sweep in which the lure was gone.
pub data Crossing { middle: Point, length: F64, ends: List<Point> }

pub fn Crossing.of(sweep: Probe, reports: [F64], pace: Pace) -> Crossing {
  (gone, back) = (reports[0], reports[1])
  Crossing {
    middle: sweep.point((gone + back) / 2.0 - pace.seconds()),
    length: (back - gone) * sweep.speed,
    ends: [gone, back].map(report => sweep.point(report - pace.seconds())),
  }
}

pub fn swept_oval(across: Crossing, down: Crossing) -> Oval {
  Oval { middle: down.middle, half_width: across.length / 2.0, half_height: down.length / 2.0 }
}
