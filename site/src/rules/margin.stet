// What it means for a prop to fit inside an outline with a margin.
import ./sea { Point }

// At the usual distance this is about 0.4 degrees, which allows for a steady eye's wobble.
pub const margin = 20

// Whether the point is on the inner side of a clockwise edge, by at least the margin. The cross
// product is its distance from the edge's line times the edge's length, and comparing squares
// saves taking a root.
fn clears(point: Point, from: Point, to: Point) -> Bool {
  claim result == is_clear(point, from, to)

  (run, rise) = (to.x - from.x, to.y - from.y)
  cross = run * (point.y - from.y) - rise * (point.x - from.x)
  cross > 0 and cross * cross >= margin * margin * (run * run + rise * rise)
}

// Every corner has to clear every edge's whole line. That's stricter than it need be where the
// outline has a dent, but it means that whatever lies between the corners is clear too.
pub fn fits(corners: [Point], outline: [Point]) -> Bool {
  claim result
    == (outline.size >= 3 and every i in 0..outline.size {
      every corner in corners {
        is_clear(corner, outline[i], outline[(i + 1) % outline.size])
      }
    })

  for i, from in outline {
    to = outline[(i + 1) % outline.size]
    if not corners.all(corner => clears(corner, from, to)) { return false }
  }

  outline.size >= 3
}

// This is positive on the inner side of the edge, zero on its line and negative outside.
spec fn side(point: Point, from: Point, to: Point) -> Int {
  (to.x - from.x) * (point.y - from.y) - (to.y - from.y) * (point.x - from.x)
}

spec fn squared_distance(a: Point, b: Point) -> Int {
  (b.x - a.x) * (b.x - a.x) + (b.y - a.y) * (b.y - a.y)
}

spec fn is_clear(point: Point, from: Point, to: Point) -> Bool {
  depth = side(point, from, to)
  depth > 0 and depth * depth >= margin * margin * squared_distance(from, to)
}

// The harm to avoid is a prop that comes near a place where the eye can see. No point on an edge,
// or beyond it, is within the margin of a corner that clears that edge.
pub proof fn keeps_away_from_sight(corner: Point, from: Point, to: Point, seen: Point) {
  require is_clear(corner, from, to) and side(seen, from, to) <= 0
  claim squared_distance(corner, seen) >= margin * margin

  (run, rise) = (to.x - from.x, to.y - from.y)
  (dx, dy) = (corner.x - seen.x, corner.y - seen.y)
  squaring_keeps_order(side(corner, from, to), run * dy - rise * dx)
  cauchy_schwarz(run, rise, dx, dy)
  factor_cancels(squared_distance(from, to), margin * margin, squared_distance(corner, seen))
}

proof fn squaring_keeps_order(small: Int, large: Int) {
  require 0 <= small <= large
  claim small * small <= large * large
}

proof fn cauchy_schwarz(a: Int, b: Int, x: Int, y: Int) {
  claim (a * y - b * x) * (a * y - b * x) <= (a * a + b * b) * (x * x + y * y)

  prove (a * x + b * y) * (a * x + b * y) >= 0
}

proof fn factor_cancels(factor: Int, small: Int, large: Int) {
  require factor > 0 and factor * small <= factor * large
  claim small <= large
}
