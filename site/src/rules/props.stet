// The things that vanish, and how each is sized, turned and placed to suit a measured outline.
import ./chart { middle_of }
import ./margin { keeps_margin }
import ./sea { Point }

pub type Prop = lure | clownfish | angelfish | pufferfish | kelp_gap | starfish | jelly_heart

// A convex shape that holds all of the prop. It's in hundredths of the prop's size, as the prop's
// drawing is, and a fish faces along x.
fn Prop.hull(self) -> List<(Int, Int)> {
  match self {
    :clownfish => mirrored([(100, 14), (70, 46), (10, 62), (-45, 52), (-100, 36)])
    :angelfish => mirrored([(72, 8), (30, 58), (-30, 100), (-52, 100), (-80, 34)])
    :pufferfish => mirrored([(100, 34), (52, 82), (-20, 82), (-100, 28)])
    :kelp_gap => mirrored([(62, 45), (24, 100), (-24, 100), (-62, 45)])
    :lure | :starfish | :jelly_heart =>
      mirrored([(97, 26), (71, 71), (26, 97), (-26, 97), (-71, 71), (-97, 26)])
  }
}

// Completes a shape from its lower half.
fn mirrored(half: List<(Int, Int)>) -> List<(Int, Int)> {
  half + half.reversed().map(((x, y)) => (x, -y))
}

// The angles, in degrees, at which a prop may lie. The earlier of two that do as well is chosen.
fn Prop.tilts(self) -> List<Int> {
  if self is :clownfish | :angelfish | :pufferfish { [0, -15, 15, -30, 30] } else { [0] }
}

pub data Pose { center: Point, size: Int, tilt: Int }

fn Prop.footprint(self, pose: Pose) -> List<Point> {
  angle = F64(pose.tilt).to_radians()
  scale = F64(pose.size) / 100.0
  (cos, sin) = (scale * angle.cos(), scale * angle.sin())
  @hull().map(((x, y)) => Point {
    x: pose.center.x + (F64(x) * cos - F64(y) * sin).round().to_int_clamped(),
    y: pose.center.y + (F64(x) * sin + F64(y) * cos).round().to_int_clamped(),
  })
}

// A prop in its hiding place. A trick can only stage one of these, and clips the prop's drawing to
// its footprint.
pub type HiddenProp {
  pub readonly prop: Prop,
  pub readonly pose: Pose,
  pub readonly footprint: List<Point>,
  pub readonly outline: List<Point>,
}
  claim keeps_margin(@footprint, @outline)

// Anything smaller would be hard to see out there, even without a blind spot.
const smallest_size = 16
const largest_size = 400

// Makes the prop as large as the search can, or returns none if there's too little room. The search
// only proposes a pose, and `keeps_margin` decides.
pub fn hide(prop: Prop, outline: [Point]) -> HiddenProp? {
  claim if result is some(hidden) {
    hidden.prop == prop
      and hidden.outline == outline
      and hidden.footprint == prop.footprint(hidden.pose)
  }

  pose = try roomiest_pose(prop, outline)
  footprint = prop.footprint(pose)
  if not keeps_margin(footprint, outline) { return none }
  HiddenProp { prop, pose, footprint, outline }
}

fn roomiest_pose(prop: Prop, outline: [Point]) -> Pose? {
  var best: Pose? = none
  var size = smallest_size
  for tilt in prop.tilts() {
    for center in likely_centers(outline) {
      while size <= largest_size
          and keeps_margin(prop.footprint(Pose { center, size, tilt }), outline) {
        best = Pose { center, size, tilt }
        size += 1
      }
    }
  }

  best
}

// A dent can rule out the outline's middle, so the average of its corners is tried too. That lies
// toward where the spokes start, which no dent can rule out.
fn likely_centers(outline: [Point]) -> List<Point> {
  x = outline.sum(corner => corner.x) / outline.size
  y = outline.sum(corner => corner.y) / outline.size
  grid_around(Point { x, y }) + grid_around(middle_of(outline))
}

fn grid_around(place: Point) -> List<Point> {
  offsets = [0, -8, 8, -20, 20, -40, 40]
  offsets.flat_map(dx => offsets.map(dy => Point { x: place.x + dx, y: place.y + dy }))
}
