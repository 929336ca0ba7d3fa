// A map is only true from the seat where it was made. From another, the patch is scaled and turned
// about the pearl. This file decides when a scale and a turn may be used for the tricks.
import ./chart { Chart }
import ./sea { Point }

part proofs/seat

// A seat is given by where it puts a point that's this far straight out from the pearl. That keeps
// it in whole numbers, and it can't stand for anything but a scale and a turn.
const yardstick = 10_000

pub data Seat { out: Int, down: Int }

// A positive angle, in radians, moves the patch down.
pub fn Seat.of(scale: F64, angle: F64) -> Seat {
  length = scale * F64(yardstick)
  Seat {
    out: (length * angle.cos()).round().to_int_clamped(),
    down: (length * angle.sin()).round().to_int_clamped(),
  }
}

pub fn Seat.scale(self) -> F64 { F64(@out).hypot(F64(@down)) / F64(yardstick) }

pub fn Seat.angle(self) -> F64 { F64(@down).atan2(F64(@out)) }

pub fn Seat.percent(self) -> Int { (100.0 * @scale()).round().to_int_clamped() }

pub fn Seat.degrees(self) -> Int { @angle().to_degrees().round().to_int_clamped() }

pub fn Seat.carry(self, point: Point) -> Point {
  // It's exact, apart from rounding to the nearest unit.
  claim 2 * (yardstick * result.x - (@out * point.x - @down * point.y)).abs() <= yardstick
  claim 2 * (yardstick * result.y - (@down * point.x + @out * point.y)).abs() <= yardstick

  Point {
    x: (@out * point.x - @down * point.y + yardstick / 2).floor_div(yardstick),
    y: (@down * point.x + @out * point.y + yardstick / 2).floor_div(yardstick),
  }
}

// The saved outline, as it lies from this seat.
pub fn Seat.outline(self, saved: Chart) -> List<Point> {
  claim result.size == saved.outline().size
  claim every i, corner in saved.outline() { result[i] == @carry(corner) }

  saved.outline().map(corner => @carry(corner))
}

// A place may be farther outside than inside, since an outline's sides cut across a round patch,
// and since it's only an edge on the inside that could show a prop.
const most_inside = 20
const most_outside = 50

// A ray from inside an outline crosses it an odd number of times.
fn is_inside(place: Point, outline: [Point]) -> Bool {
  var is_odd = false
  for i, from in outline {
    to = outline[(i + 1) % outline.size]
    is_level = (from.y > place.y) != (to.y > place.y)
    if is_level and (cross(place, from, to) > 0) == (to.y > from.y) { is_odd = not is_odd }
  }

  is_odd
}

// The place's distance from the side's line, times the side's length.
fn cross(place: Point, from: Point, to: Point) -> Int {
  (to.x - from.x) * (place.y - from.y) - (to.y - from.y) * (place.x - from.x)
}

fn squared_distance(a: Point, b: Point) -> Int {
  (b.x - a.x) * (b.x - a.x) + (b.y - a.y) * (b.y - a.y)
}

fn is_near_side(place: Point, from: Point, to: Point, distance: Int) -> Bool {
  along = (to.x - from.x) * (place.x - from.x) + (to.y - from.y) * (place.y - from.y)
  if along <= 0 { return squared_distance(place, from) <= distance * distance }
  if along >= squared_distance(from, to) {
    return squared_distance(place, to) <= distance * distance
  }

  across = cross(place, from, to)
  across * across <= distance * distance * squared_distance(from, to)
}

// A spot on a side, which is `share / per` of the way along it.
pub spec data Spot { share: Int, per: Int }

pub spec fn Spot.is_within(self, distance: Int, place: Point, from: Point, to: Point) -> Bool {
  dx = @per * (place.x - from.x) - @share * (to.x - from.x)
  dy = @per * (place.y - from.y) - @share * (to.y - from.y)
  0 <= @share <= @per and @per > 0 and dx * dx + dy * dy <= @per * @per * distance * distance
}

// The harm to avoid is a fit to a place that's far from the outline. A place that's called near a
// side really is within that distance of some spot on it.
pub proof fn near_side_has_a_spot_in_reach(place: Point, from: Point, to: Point, distance: Int) {
  require is_near_side(place, from, to, distance)
  claim any spot: Spot { spot.is_within(distance, place, from, to) }

  (run, rise, x, y) = (to.x - from.x, to.y - from.y, place.x - from.x, place.y - from.y)
  foot = Spot { share: run * x + rise * y, per: run * run + rise * rise }
  if foot.share <= 0 {
    prove Spot { share: 0, per: 1 }.is_within(distance, place, from, to)
  } else if foot.share >= foot.per {
    prove Spot { share: 1, per: 1 }.is_within(distance, place, from, to)
  } else {
    foot_is_in_reach(run, rise, x, y, distance)
  }
}

pub fn is_near(place: Point, outline: [Point], distance: Int) -> Bool {
  for i, from in outline {
    if is_near_side(place, from, outline[(i + 1) % outline.size], distance) { return true }
  }

  false
}

pub type Misfit = place_inside | place_outside | out_of_sea

// Why the outline can't be used, for a player whose edge was measured at these places.
fn misfit(outline: [Point], places: [Point]) -> Misfit? {
  spec does_match = every place in places {
    is_near(place, outline, if is_inside(place, outline) { 20 } else { 50 })
  }

  claim (result is none) == (does_match and every corner in outline { corner.is_in_sea() })
  claim (result == :out_of_sea) == (does_match and result is not none)

  for place in places {
    if is_inside(place, outline) {
      if not is_near(place, outline, most_inside) { return :place_inside }
    } else if not is_near(place, outline, most_outside) {
      return :place_outside
    }
  }

  if outline.all(corner => corner.is_in_sea()) { none } else { :out_of_sea }
}

// A fit carries the places that it came from, so none can exist without its evidence.
pub type SeatFit {
  pub readonly saved: Chart,
  pub readonly measured: Chart,
  pub readonly seat: Seat,
  // How large the sea was drawn during the check.
  pub readonly sea_size: Size,
}
  claim @measured.eye == @saved.eye
  claim misfit(@seat.outline(@saved), @measured.outline()) is none
  claim every corner in @seat.outline(@saved) { corner.is_in_sea() }

// Whatever found the seat only proposes it, and this decides.
pub fn SeatFit.accept(saved: Chart, measured: Chart, seat: Seat, sea_size: Size) -> SeatFit {
  proved require measured.eye == saved.eye
  claim fails == (misfit(seat.outline(saved), measured.outline()) is not none)
  claim if succeeds {
    result.saved == saved
      and result.measured == measured
      and result.seat == seat
      and result.sea_size == sea_size
  }

  if misfit(seat.outline(saved), measured.outline()) is some(reason) { fail reason }
  SeatFit { saved, measured, seat, sea_size }
}

pub fn SeatFit.outline(self) -> List<Point> { @seat.outline(@saved) }

pub fn SeatFit.suits(self, sea_size: Size) -> Bool {
  claim result == (99 * @sea_size <= 100 * sea_size <= 101 * @sea_size)

  100 * (sea_size - @sea_size).abs() <= @sea_size
}
