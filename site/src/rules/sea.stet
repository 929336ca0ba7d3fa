// The sea is a rectangle of fixed size that's scaled to fit the window. Places in it are measured
// from the shrimp's pearl: x runs toward the ear on the open eye's side, and y runs down. So both
// eyes share one geometry, and the left eye's picture is a mirror image of the right's.

pub const width = 1600
pub const height = 900

// How large the sea is drawn on a canvas of this many pixels. It's the pixels in a sea unit, times
// the sea's area, which keeps it a whole number.
pub fn drawn_size(across: Size, down: Size) -> Size { min(across * height, down * width) }

pub data Point { x: Int, y: Int }

// Where the pearl is, from the top corner on the shrimp's side.
pub const pearl = Point { x: 260, y: 400 }

// The lure keeps this far from the sea's edges, so that it never vanishes by leaving the screen.
const shore = 20

pub fn Point.is_in_sea(self) -> Bool {
  shore - pearl.x <= @x <= width - shore - pearl.x
    and shore - pearl.y <= @y <= height - shore - pearl.y
}

pub fn Point.distance_to(self, other: Point) -> F64 { F64(other.x - @x).hypot(F64(other.y - @y)) }

// Goes this many thousandths of the way from the pearl to the point, or as far as the sea allows.
pub fn Point.scaled_in_sea(self, thousandths: Size) -> Point {
  claim result.is_in_sea()

  for shortened in reverse 1..=thousandths {
    point = Point { x: @x * shortened / 1000, y: @y * shortened / 1000 }
    if point.is_in_sea() { return point }
  }

  Point { x: 0, y: 0 }
}

// The outline is probed along spokes, which go clockwise from the x axis like a clock's hours.
pub const spoke_count = 12
pub type Spoke = Int where 0 <= it < spoke_count

// Whether the spokes that count go all the way round, with no gap of more than a quarter turn.
pub fn goes_round(counts: fn(Spoke) -> Bool) -> Bool {
  for spoke in 0..spoke_count {
    (second, third) = ((spoke + 1) % spoke_count, (spoke + 2) % spoke_count)
    if not counts(spoke) and not counts(second) and not counts(third) { return false }
  }

  true
}

// A triangle with sides of 33, 56 and 65 has a right angle and very nearly one of 30 degrees. That
// keeps the outline in whole numbers, which proofs can reason about.
const hypotenuse = 65
const cosines = [65, 56, 33, 0, -33, -56, -65, -56, -33, 0, 33, 56]
const sines = [0, 33, 56, 65, 56, 33, 0, -33, -56, -65, -56, -33]

pub fn Point.along(self, spoke: Spoke, distance: Int) -> Point {
  Point {
    x: @x + distance * cosines[spoke] / hypotenuse,
    y: @y + distance * sines[spoke] / hypotenuse,
  }
}

// How much of this distance the sea has room for, along the spoke.
pub fn Point.room_along(self, spoke: Spoke, distance: Int) -> Int {
  claim 0 <= result <= max(distance, 0)
  claim result == 0 or @along(spoke, result).is_in_sea()
  claim every farther in result + 1..=distance { not @along(spoke, farther).is_in_sea() }

  for shortened in reverse 0..=distance {
    if @along(spoke, shortened).is_in_sea() { return shortened }
  }

  0
}

// Goes as far along the spoke as it's asked to, or else as far as the sea allows.
pub fn Point.along_in_sea(self, spoke: Spoke, distance: Int) -> Point {
  claim if @is_in_sea() { result.is_in_sea() }

  @along(spoke, @room_along(spoke, distance))
}
