// A shoal with a starfish in its middle. The brain patches the hole with more of the shoal.
import browser
import math { tau }
import ../rules/props { HiddenProp }
import ../rules/scenery { parted_shoal, whole_shoal }
import ./brush { Pen, at, dot, fill }

// This keeps within `minnow_bounds` in rules/scenery.stet.
const minnow = "M16 0Q5 -11 -9 -2L-16 -7V7L-9 2Q5 11 16 0Z"

pub fn draw_shoal(pen: Pen, starfish: HiddenProp, radius: F64, time: F64) {
  center = starfish.pose.center
  for place in parted_shoal(whole_shoal(center, radius), starfish) {
    at(pen, F64(place.x), F64(place.y), () => {
      pen.global_alpha = min((radius - center.distance_to(place)) / 70.0, 1.0)
      pen.rotate(0.16 * (time * 2.0 - F64(place.x - center.x) / 90.0).sin())
      fill(pen, "#8fd8ff", minnow)
      dot(pen, "#0a2238", 9.0, -1.0, 1.6)
    })
  }
}

pub fn draw_starfish(pen: Pen, time: F64) {
  pen.rotate(0.15 * time)
  for _ in 0..5 {
    pen.rotate(tau / 5.0)
    fill(pen, "#ff6b4a", "M0 8L-27 -14Q-15 -40 -7 -76Q0 -88 7 -76Q15 -40 27 -14Z")
  }

  for _ in 0..5 {
    pen.rotate(tau / 5.0)
    for i in 1..=5 { dot(pen, "#ffd9a8", 0.0, -13.5 * F64(i), 5.0 - 0.6 * F64(i)) }
  }
}
