// A probe is the straight path that the lure takes in one pass.
import ./sea { Point, Spoke }

// A sweep goes right through the patch, so the player reports twice: when the lure goes, and when
// it's back. The other passes cross the edge once.
pub table Heading | reports: Int {
  sweep           | 2
  inward          | 1
  outward         | 1
}

// The speed is in sea units a second.
pub data Probe { heading: Heading, from: Point, to: Point, speed: F64 }

// Whether both ends are on this spoke, and in the order that the heading says. They're the same
// place if the center is on the shore, and the spoke points out of the sea.
pub spec fn Probe.runs_along(self, center: Point, spoke: Spoke) -> Bool {
  opaque

  any start: Size {
    any end: Size {
      @from == center.along(spoke, start)
        and @to == center.along(spoke, end)
        and ((@heading == :inward and start >= end) or (@heading == :outward and start <= end))
    }
  }
}

// A pass between two distances along a spoke, which is cut short at the shore.
pub fn Probe.along(
  center: Point,
  spoke: Spoke,
  heading: Heading,
  near: Size,
  far: Size,
  speed: F64,
) -> Probe {
  proved require heading != :sweep and near <= far
  claim result.heading == heading and result.runs_along(center, spoke)
  claim if center.is_in_sea() { result.from.is_in_sea() and result.to.is_in_sea() }

  inner = center.along(spoke, center.room_along(spoke, near))
  outer = center.along(spoke, center.room_along(spoke, far))
  (from, to) = if heading == :inward { (outer, inner) } else { (inner, outer) }
  Probe { heading, from, to, speed }
}

pub fn Probe.seconds(self) -> F64 { @from.distance_to(@to) / @speed }

// Where the lure is after drifting for this long. It's finer than a Point, to move smoothly.
pub fn Probe.position(self, seconds: F64) -> (F64, F64) {
  share = if seconds >= @seconds() { 1.0 } else { max(seconds / @seconds(), 0.0) }
  (F64(@from.x) + share * F64(@to.x - @from.x), F64(@from.y) + share * F64(@to.y - @from.y))
}

pub fn Probe.point(self, seconds: F64) -> Point {
  (x, y) = @position(seconds)
  Point { x: x.round().to_int_clamped(), y: y.round().to_int_clamped() }
}
