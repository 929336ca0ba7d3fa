// Scenery stays in sight, so it isn't clipped to a footprint. But a hole in it has to vanish just
// as a prop does, so this file decides what's left out, and keeps each hole to the margin.
import ./margin { keeps_margin }
import ./props { HiddenProp }
import ./sea { Point }

pub data Rectangle { center: Point, half_width: Int, half_height: Int }

pub fn Rectangle.corners(self) -> List<Point> {
  (left, right) = (@center.x - @half_width, @center.x + @half_width)
  (top, bottom) = (@center.y - @half_height, @center.y + @half_height)
  [
    Point { x: left, y: top },
    Point { x: right, y: top },
    Point { x: right, y: bottom },
    Point { x: left, y: bottom },
  ]
}

// The piece that's missing from the kelp's stem, which is as wide as the stem. It has no height if
// it wouldn't keep the margin, and then the stem is whole.
pub fn kelp_cut(gap: HiddenProp) -> Rectangle {
  claim result.half_height == 0 or keeps_margin(result.corners(), gap.outline)

  size = gap.pose.size
  half_width = (12 * size).ceil_div(100)
  cut = Rectangle { center: gap.pose.center, half_width, half_height: 90 * size / 100 }
  if keeps_margin(cut.corners(), gap.outline) { cut } else { Rectangle { ..cut, half_height: 0 } }
}

// All that a minnow covers, however it wriggles.
pub fn minnow_bounds(center: Point) -> Rectangle {
  Rectangle { center, half_width: 17, half_height: 10 }
}

// Where the minnows would be if there were no starfish.
pub fn whole_shoal(center: Point, radius: F64) -> List<Point> {
  var places = List<Point>()
  for row in -20..=20 {
    for column in -13..=13 {
      place = Point { x: center.x + 40 * column + 20 * row.floor_mod(2), y: center.y + 26 * row }
      if center.distance_to(place) <= radius { places.push(place) }
    }
  }

  places
}

// The minnows that are left once the starfish has barged in.
pub fn parted_shoal(whole: [Point], starfish: HiddenProp) -> List<Point> {
  claim every place in whole {
    result.has(place) or keeps_margin(minnow_bounds(place).corners(), starfish.outline)
  }

  whole.filter(place => not makes_way(place, starfish))
}

fn makes_way(minnow: Point, starfish: HiddenProp) -> Bool {
  pose = starfish.pose
  is_in_the_way = pose.center.distance_to(minnow) + 18.0 < 0.97 * F64(pose.size)
  is_in_the_way and keeps_margin(minnow_bounds(minnow).corners(), starfish.outline)
}
