// The small picture of an outline that an eye's card shows.
import ./chart { Chart, range_of }
import ./sea { Point }

pub const dot_radius = 5

// A usual patch fits in a view box of this size. Only one that doesn't is shown any smaller.
const usual_side = 200

// Room for a dot on every side, and for the line through it.
const padding = 8

// The square part of the picture that shows.
pub data ViewBox { left: Int, top: Int, side: Int }

// The outline, the same way round as the player saw it. Its scale follows the patch's distance from
// the shrimp, so two eyes compare fairly even if they were mapped from different seats.
pub fn sketch(chart: Chart) -> List<Point> {
  (center, distance) = (chart.center, chart.distance_out())
  outward = if chart.eye == :right { 1 } else { -1 }
  chart.outline().map(corner => Point {
    x: outward * (corner.x - center.x) * 300 / distance,
    y: (corner.y - center.y) * 300 / distance,
  })
}

// The view box is centered on the corners, since the spokes may have started near one edge.
pub fn view_box_around(corners: [Point]) -> ViewBox {
  claim every corner in corners {
    result.left + dot_radius <= corner.x <= result.left + result.side - dot_radius
      and result.top + dot_radius <= corner.y <= result.top + result.side - dot_radius
  }

  (left, right) = range_of(corners.map(corner => corner.x))
  (top, bottom) = range_of(corners.map(corner => corner.y))
  side = max(usual_side, max(right - left, bottom - top) + 2 * padding)
  ViewBox { left: (left + right - side) / 2, top: (top + bottom - side) / 2, side }
}
