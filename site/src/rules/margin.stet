// What it means for a prop to lie inside an outline with a margin.
import ./sea { Point }

part proofs/margin

// At the usual distance this is about 0.4 degrees, which allows for a steady eye's wobble.
pub const margin = 20

// Whether the point is on the inner side of a clockwise edge, by at least the margin. The cross
// product is its distance from the edge's line times the edge's length, and comparing squares
// saves taking a root.
fn clears(point: Point, from: Point, to: Point) -> Bool {
  claim result == is_clear(point, from, to)

  (run, rise) = (to.x - from.x, to.y - from.y)
  cross = run * (point.y - from.y) - rise * (point.x - from.x)
  cross > 0 and cross * cross >= margin * margin * (run * run + rise * rise)
}

// Every corner has to clear every edge's whole line. That's stricter than it need be where the
// outline has a dent, but it means that whatever lies between the corners is clear too.
pub fn keeps_margin(corners: [Point], outline: [Point]) -> Bool {
  claim result
    == (outline.size >= 3 and every i in 0..outline.size {
      every corner in corners {
        is_clear(corner, outline[i], outline[(i + 1) % outline.size])
      }
    })

  for i, from in outline {
    to = outline[(i + 1) % outline.size]
    if not corners.all(corner => clears(corner, from, to)) { return false }
  }

  outline.size >= 3
}

// This is positive on the inner side of the edge, zero on its line and negative outside.
spec fn side(point: Point, from: Point, to: Point) -> Int {
  (to.x - from.x) * (point.y - from.y) - (to.y - from.y) * (point.x - from.x)
}

spec fn squared_distance(a: Point, b: Point) -> Int {
  (b.x - a.x) * (b.x - a.x) + (b.y - a.y) * (b.y - a.y)
}

spec fn is_clear(point: Point, from: Point, to: Point) -> Bool {
  depth = side(point, from, to)
  depth > 0 and depth * depth >= margin * margin * squared_distance(from, to)
}

// The harm to avoid is a prop that comes near a place where the eye can see. No point on an edge,
// or beyond it, is within the margin of a corner that clears that edge.
pub proof fn keeps_away_from_sight(corner: Point, from: Point, to: Point, seen: Point) {
  require is_clear(corner, from, to) and side(seen, from, to) <= 0
  claim squared_distance(corner, seen) >= margin * margin

  (run, rise) = (to.x - from.x, to.y - from.y)
  (dx, dy) = (corner.x - seen.x, corner.y - seen.y)
  squaring_keeps_order(side(corner, from, to), run * dy - rise * dx)
  cauchy_schwarz(run, rise, dx, dy)
  factor_cancels(squared_distance(from, to), margin * margin, squared_distance(corner, seen))
}

// A place between whole units, at x / per and y / per. A drawing can reach any of these.
pub spec data Place { x: Int, y: Int, per: Int }

// How much of each of three corners goes into a place that lies between them. Every place in a
// polygon, on a side or within, lies between some three of its corners.
pub spec data Mix { first: Int, second: Int, third: Int }

pub spec fn Mix.is_valid(self) -> Bool {
  @first >= 0 and @second >= 0 and @third >= 0 and @first + @second + @third > 0
}

pub spec fn Mix.of(self, a: Point, b: Point, c: Point) -> Place {
  Place {
    x: @first * a.x + @second * b.x + @third * c.x,
    y: @first * a.y + @second * b.y + @third * c.y,
    per: @first + @second + @third,
  }
}

// This is `side`, times the place's `per`.
pub spec fn Place.side(self, from: Point, to: Point) -> Int {
  (to.x - from.x) * (@y - @per * from.y) - (to.y - from.y) * (@x - @per * from.x)
}

// Both have to have the same `per`, which any two places can be given.
pub spec fn Place.is_apart_from(self, other: Place, distance: Int) -> Bool {
  (dx, dy, least) = (@x - other.x, @y - other.y, distance * @per)
  dx * dx + dy * dy >= least * least
}

// The same goes for the whole of a shape that passes, and not just its corners: no place in it is
// within 20 units of any place that's on an edge of the outline, or beyond one.
pub proof fn whole_shape_keeps_away_from_sight(
  corners: [Point],
  outline: [Point],
  a: Point,
  b: Point,
  c: Point,
  mix: Mix,
  edge: Int,
  seen: Place,
) {
  require keeps_margin(corners, outline)
  require corners.has(a) and corners.has(b) and corners.has(c) and mix.is_valid()
  require 0 <= edge < outline.size and seen.per == mix.of(a, b, c).per
  require seen.side(outline[edge], outline[(edge + 1) % outline.size]) <= 0
  claim mix.of(a, b, c).is_apart_from(seen, 20)

  (from, to) = (outline[edge], outline[(edge + 1) % outline.size])
  mix_is_clear(a, b, c, mix, from, to)
  clear_place_is_apart(mix.of(a, b, c), from, to, seen)
}
