// Finds the seat from which a saved outline lies best on the places of a check. It only proposes
// one, and seat.stet decides.
import ./chart { middle_of }
import ./rim { Rim }
import ./sea { Point }
import ./seat { Seat }

// The angle is in radians.
data Trial { scale: F64, angle: F64 }

// Carries each place back to the map's seat, and says how uneven their gaps are. A gap that they
// all share is left out, since a patch that's only smaller or larger than its map hasn't moved.
fn Trial.error(self, rim: Rim, places: [Point]) -> F64 {
  (cos, sin) = (@angle.cos() / @scale, @angle.sin() / @scale)
  gaps = places.map(place => {
    (x, y) = (F64(place.x), F64(place.y))
    @scale * rim.gap(x * cos + y * sin, y * cos - x * sin)
  })

  shared = gaps.sum() / F64(gaps.size)
  gaps.sum(gap => (gap - shared).powi(2))
}

fn distance_from_pearl(point: Point) -> F64 { max(F64(point.x).hypot(F64(point.y)), 1.0) }

fn angle_from_pearl(point: Point) -> F64 { F64(point.y).atan2(F64(point.x)) }

// Starts by putting one middle on the other, and then tries ever smaller moves from there. It goes
// by the rim, since straight sides would be pulled toward any place that lies between two corners.
pub fn likeliest_seat(outline: [Point], places: [Point]) -> Seat {
  rim = Rim.of(outline)
  (from, to) = (middle_of(outline), middle_of(places))
  var best = Trial {
    scale: distance_from_pearl(to) / distance_from_pearl(from),
    angle: angle_from_pearl(to) - angle_from_pearl(from),
  }

  var step = 0.03
  for _ in 0..20 {
    trials = [0.0, -step, step].flat_map(growth => [0.0, -step, step].map(turn => Trial {
      scale: best.scale * (1.0 + growth),
      angle: best.angle + turn,
    }))

    best = trials.min_by(trial => trial.error(rim, places)) else panic("there are nine trials")
    step *= 0.75
  }

  Seat.of(best.scale, best.angle)
}
