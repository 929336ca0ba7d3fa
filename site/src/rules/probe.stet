// A probe is the straight path that the lure takes in one pass.
import ./sea { Point }

// A sweep goes right through the patch, so the player reports twice: when the lure goes, and when
// it's back. The other passes cross the edge once.
pub table Heading | reports: Int {
  sweep           | 2
  inward          | 1
  outward         | 1
}

// The speed is in sea units a second.
pub data Probe { heading: Heading, from: Point, to: Point, speed: F64 }

pub fn Probe.seconds(self) -> F64 { @from.distance_to(@to) / @speed }

// Where the lure is after drifting for this long. It's finer than a Point, to move smoothly.
pub fn Probe.position(self, seconds: F64) -> (F64, F64) {
  share = if seconds >= @seconds() { 1.0 } else { max(seconds / @seconds(), 0.0) }
  (F64(@from.x) + share * F64(@to.x - @from.x), F64(@from.y) + share * F64(@to.y - @from.y))
}

pub fn Probe.point(self, seconds: F64) -> Point {
  (x, y) = @position(seconds)
  Point { x: x.round().to_int_clamped(), y: y.round().to_int_clamped() }
}
