// A rim is a smooth curve through an outline's corners. It's a guess at the true edge, which bulges
// past the straight sides, and no prop is ever fitted to it.
import math { tau }
import ./chart { middle_of, range_of }
import ./sea { Point, Spoke }

// A direction from an oval's middle, and how far out something is, as a share of the oval.
data Bearing { angle: F64, share: F64 }

// The upright oval that's as wide and as tall as an outline.
pub data Oval { middle: Point, half_width: F64, half_height: F64 }

pub fn Oval.around(outline: [Point]) -> Oval {
  (left, right) = range_of(outline.map(corner => corner.x))
  (top, bottom) = range_of(outline.map(corner => corner.y))

  // A map that's edited by hand can have no width.
  Oval {
    middle: middle_of(outline),
    half_width: F64(max(right - left, 1)) / 2.0,
    half_height: F64(max(bottom - top, 1)) / 2.0,
  }
}

fn Oval.bearing(self, x: F64, y: F64) -> Bearing {
  (across, down) = ((x - F64(@middle.x)) / @half_width, (y - F64(@middle.y)) / @half_height)
  Bearing { angle: down.atan2(across), share: across.hypot(down) }
}

pub type Rim { oval: Oval, corners: List<Bearing> }

pub fn Rim.of(outline: [Point]) -> Rim {
  oval = Oval.around(outline)
  corners = outline.map(corner => oval.bearing(F64(corner.x), F64(corner.y)))
  Rim { oval, corners }
}

fn Rim.share_at(self, angle: F64) -> F64 {
  turns = @corners.map(corner => ((corner.angle - angle).floor_mod(tau), corner.share))
  (some((ahead, next)), some((behind, last))) =
    (turns.min_by(it => it.0), turns.max_by(it => it.0)) else panic("an outline has corners")
  next + (last - next) * ahead / (ahead + tau - behind)
}

// How far outside the rim a place is, along the line from the middle.
pub fn Rim.gap(self, x: F64, y: F64) -> F64 {
  Bearing { angle, share } = @oval.bearing(x, y)
  radius = (@oval.half_width * angle.cos()).hypot(@oval.half_height * angle.sin())
  (share - @share_at(angle)) * radius
}

// Where a spoke from the outline's middle meets the rim.
pub fn Rim.point(self, spoke: Spoke) -> Point {
  far = @oval.middle.along(spoke, sea.width)
  reach = F64(sea.width) - @gap(F64(far.x), F64(far.y))
  @oval.middle.along(spoke, reach.round().to_int_clamped())
}
