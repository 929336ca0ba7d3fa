// An upright oval is a rough shape for a patch. It guides the lure, and is no part of an outline.
import ./chart { middle_of }
import ./sea { Point, Spoke, spoke_count }

// A direction from an oval's middle, and how far out something is, as a share of the oval.
pub data Bearing { angle: F64, share: F64 }

pub data Oval { middle: Point, half_width: F64, half_height: F64 }

// Four corners that are a little off can suit ovals of many shapes, and then the rounder is
// likelier. So each doubling of an oval's height or width counts as missing a corner by this many
// units.
const cost_of_stretch = 3.5

// The one that comes nearest to an outline's corners. A box round them wouldn't do, since a long
// side can cut off half of the patch.
pub fn Oval.through(corners: [Point]) -> Oval {
  stretches = List.filled_by(41, step => 1.04.powi(step - 20))
  ovals = stretches.filter_map(stretch => Oval.of_shape(stretch, corners))

  // A map that's edited by hand can have its corners in a line, or very nearly.
  ovals.min_by(oval => oval.error(corners))
    else Oval { middle: middle_of(corners), half_width: 1.0, half_height: 1.0 }
}

// The best oval that's `stretch` times as tall as it's wide. Squashed by that much it's a circle,
// which least squares can find directly.
fn Oval.of_shape(stretch: F64, corners: [Point]) -> Oval? {
  count = F64(corners.size)
  (mean_x, mean_y) = (F64(corners.sum(it => it.x)) / count, F64(corners.sum(it => it.y)) / count)
  points = corners.map(it => (F64(it.x) - mean_x, (F64(it.y) - mean_y) / stretch))
  xx = points.sum(((x, _)) => x * x)
  xy = points.sum(((x, y)) => x * y)
  yy = points.sum(((_, y)) => y * y)
  pull_x = points.sum(((x, y)) => x * (x * x + y * y)) / 2.0
  pull_y = points.sum(((x, y)) => y * (x * x + y * y)) / 2.0
  spread = xx * yy - xy * xy
  if spread < 1.0 { return none }

  (across, down) = ((pull_x * yy - pull_y * xy) / spread, (pull_y * xx - pull_x * xy) / spread)
  radius = (across * across + down * down + (xx + yy) / count).sqrt()
  if radius > F64(sea.width) { return none }
  Oval {
    middle: Point {
      x: (mean_x + across).round().to_int_clamped(),
      y: (mean_y + stretch * down).round().to_int_clamped(),
    },
    half_width: radius,
    half_height: stretch * radius,
  }
}

fn Oval.error(self, corners: [Point]) -> F64 {
  misses = corners.map(corner => {
    Bearing { angle, share } = @bearing(F64(corner.x), F64(corner.y))
    (share - 1.0) * @radius_at(angle)
  })

  misses.sum(miss => miss * miss) + (cost_of_stretch * (@half_height / @half_width).log2()).powi(2)
}

// The point that's this share of the way from the middle to the edge. The angle is in radians.
pub fn Oval.point(self, share: F64, angle: F64) -> Point {
  Point {
    x: @middle.x + (share * @half_width * angle.cos()).round().to_int_clamped(),
    y: @middle.y + (share * @half_height * angle.sin()).round().to_int_clamped(),
  }
}

// The angle is a bearing's, which is measured as if the oval were squashed into a circle.
pub fn Oval.radius_at(self, angle: F64) -> F64 {
  (@half_width * angle.cos()).hypot(@half_height * angle.sin())
}

pub fn Oval.bearing(self, x: F64, y: F64) -> Bearing {
  (across, down) = ((x - F64(@middle.x)) / @half_width, (y - F64(@middle.y)) / @half_height)
  Bearing { angle: down.atan2(across), share: across.hypot(down) }
}

fn angle_of(spoke: Spoke) -> F64 { F64(spoke * 360 / spoke_count).to_radians() }

// How far it is from the middle to the edge, along a spoke.
pub fn Oval.reach(self, spoke: Spoke) -> F64 {
  angle = angle_of(spoke)
  1.0 / (angle.cos() / @half_width).hypot(angle.sin() / @half_height)
}

// How much farther it is if the spoke starts somewhere else. That's negative if it's nearer.
pub fn Oval.extra_reach(self, start: Point, spoke: Spoke) -> F64 {
  angle = angle_of(spoke)
  (x, y) = (F64(start.x - @middle.x) / @half_width, F64(start.y - @middle.y) / @half_height)
  ahead = @reach(spoke) * (x * angle.cos() / @half_width + y * angle.sin() / @half_height)
  @reach(spoke) * (max(ahead * ahead + 1.0 - x * x - y * y, 0.0).sqrt() - ahead - 1.0)
}
