// A rim is a smooth curve through an outline's corners. It's a guess at the true edge, which bulges
// past the straight sides, and no prop is ever sized by it.
import math { tau }
import ./oval { Bearing, Oval }
import ./sea { Point }

pub type Rim { pub readonly outline: List<Point>, pub readonly oval: Oval, corners: List<Bearing> }

pub fn Rim.of(outline: [Point]) -> Rim {
  oval = Oval.through(outline)
  corners = outline.map(corner => oval.bearing(F64(corner.x), F64(corner.y)))
  Rim { outline, oval, corners }
}

fn Rim.share_at(self, angle: F64) -> F64 {
  turns = @corners.map(corner => ((corner.angle - angle).floor_mod(tau), corner.share))
  (some((ahead, next)), some((behind, last))) =
    (turns.min_by(it => it.0), turns.max_by(it => it.0)) else panic("an outline has corners")
  next + (last - next) * ahead / (ahead + tau - behind)
}

// How far outside the rim a place is, along the line from the middle.
pub fn Rim.gap(self, x: F64, y: F64) -> F64 {
  Bearing { angle, share } = @oval.bearing(x, y)
  (share - @share_at(angle)) * @oval.radius_at(angle)
}

// Where a ray from inside the rim meets it. The angle is in radians.
pub fn Rim.point(self, from: Point, angle: F64) -> Point {
  var x = F64(from.x), y = F64(from.y)
  var step = 512.0
  while step >= 1.0 {
    (next_x, next_y) = (x + step * angle.cos(), y + step * angle.sin())
    if @gap(next_x, next_y) < 0.0 {
      x = next_x
      y = next_y
    }

    step /= 2.0
  }

  Point { x: x.round().to_int_clamped(), y: y.round().to_int_clamped() }
}
