// Finds the seat from which a saved outline lies best on the places of a check. It only proposes
// one, and seat.stet decides.
import math { tau }
import ./chart { middle_of, range_of }
import ./sea { Point }
import ./seat { Seat }

// A direction from an oval's middle, and how far out something is, as a share of the oval.
data Bearing { angle: F64, share: F64 }

data Oval { middle: Point, half_width: F64, half_height: F64 }

fn Oval.around(outline: [Point]) -> Oval {
  (left, right) = range_of(outline.map(corner => corner.x))
  (top, bottom) = range_of(outline.map(corner => corner.y))

  // A map that's edited by hand can have no width.
  Oval {
    middle: middle_of(outline),
    half_width: F64(max(right - left, 1)) / 2.0,
    half_height: F64(max(bottom - top, 1)) / 2.0,
  }
}

fn Oval.bearing(self, x: F64, y: F64) -> Bearing {
  (across, down) = ((x - F64(@middle.x)) / @half_width, (y - F64(@middle.y)) / @half_height)
  Bearing { angle: down.atan2(across), share: across.hypot(down) }
}

// A smooth curve through an outline's corners. The true edge bulges past the straight sides, so a
// fit to those would be pulled toward any place that lies between two corners.
data Rim { oval: Oval, corners: List<Bearing> }

fn Rim.of(outline: [Point]) -> Rim {
  oval = Oval.around(outline)
  corners = outline.map(corner => oval.bearing(F64(corner.x), F64(corner.y)))
  Rim { oval, corners }
}

fn Rim.share_at(self, angle: F64) -> F64 {
  turns = @corners.map(corner => ((corner.angle - angle).floor_mod(tau), corner.share))
  (some((ahead, next)), some((behind, last))) =
    (turns.min_by(it => it.0), turns.max_by(it => it.0)) else panic("an outline has corners")
  next + (last - next) * ahead / (ahead + tau - behind)
}

// How far outside the rim a place is, along the line from the middle.
fn Rim.gap(self, x: F64, y: F64) -> F64 {
  Bearing { angle, share } = @oval.bearing(x, y)
  radius = (@oval.half_width * angle.cos()).hypot(@oval.half_height * angle.sin())
  (share - @share_at(angle)) * radius
}

// The angle is in radians.
data Trial { scale: F64, angle: F64 }

// Carries each place back to the map's seat, and says how uneven their gaps are. A gap that they
// all share is left out, since a patch that's only smaller or larger than its map hasn't moved.
fn Trial.error(self, rim: Rim, places: [Point]) -> F64 {
  (cos, sin) = (@angle.cos() / @scale, @angle.sin() / @scale)
  gaps = places.map(place => {
    (x, y) = (F64(place.x), F64(place.y))
    @scale * rim.gap(x * cos + y * sin, y * cos - x * sin)
  })

  shared = gaps.sum() / F64(gaps.size)
  gaps.sum(gap => (gap - shared).powi(2))
}

fn distance_from_pearl(point: Point) -> F64 { max(F64(point.x).hypot(F64(point.y)), 1.0) }

fn angle_from_pearl(point: Point) -> F64 { F64(point.y).atan2(F64(point.x)) }

// Starts by putting one middle on the other, and then tries ever smaller moves from there.
pub fn likeliest_seat(outline: [Point], places: [Point]) -> Seat {
  rim = Rim.of(outline)
  (from, to) = (middle_of(outline), middle_of(places))
  var best = Trial {
    scale: distance_from_pearl(to) / distance_from_pearl(from),
    angle: angle_from_pearl(to) - angle_from_pearl(from),
  }

  var step = 0.03
  for _ in 0..20 {
    trials = [0.0, -step, step].flat_map(growth => [0.0, -step, step].map(turn => Trial {
      scale: best.scale * (1.0 + growth),
      angle: best.angle + turn,
    }))

    best = trials.min_by(trial => trial.error(rim, places)) else panic("there are nine trials")
    step *= 0.75
  }

  Seat.of(best.scale, best.angle)
}
