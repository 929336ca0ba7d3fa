// Each trick has scenery that stays in sight, and a prop that vanishes.
import browser
import ../rules/dive { Lure }
import ../rules/props { HiddenProp }
import ../rules/tricks { Trick, journey }
import ./angler { draw_angler, draw_halo, draw_lure }
import ./brush { Pen, at, polygon, within }
import ./fish { draw_angelfish, draw_clownfish, draw_pufferfish }
import ./jelly { draw_jelly, draw_jelly_heart }
import ./kelp { draw_kelp, draw_kelp_gap }
import ./shoal { draw_shoal, draw_starfish }

// `seconds` is how long the trick has run, and `time` drives the motion that's only for show.
pub fn draw_trick(pen: Pen, trick: Trick, hidden: HiddenProp, seconds: F64, time: F64) {
  pen.save()
  match trick {
    :line_up => draw_angler(pen, Lure.at(hidden.pose.center), time)
    :fish => swim(pen, hidden, journey(seconds))
    :kelp => draw_kelp(pen, hidden, time)
    :shoal => draw_shoal(pen, hidden, 1.9 * patch_radius(hidden), time)
    :jelly => draw_jelly(pen, hidden.pose.center, 1.3 * patch_radius(hidden), time)
  }

  draw_prop(pen, hidden, time)
  pen.restore()
}

// Scenery has to reach past this on every side, or the brain has nothing to fill the patch with.
fn patch_radius(hidden: HiddenProp) -> F64 {
  distances = hidden.outline.map(corner => corner.distance_to(hidden.pose.center))
  distances.max() else panic("an outline has corners")
}

// Moves the pen along the way that the fish faces, and fades it at each end of its journey.
fn swim(pen: Pen, hidden: HiddenProp, progress: F64) {
  distance = progress * 0.62 * F64(hidden.pose.center.x)
  angle = F64(hidden.pose.tilt).to_radians()
  pen.translate(distance * angle.cos(), distance * angle.sin())
  pen.global_alpha = min(4.0 * (1.0 - progress.abs()), 1.0)
}

// Every prop is drawn here, clipped to the footprint that's known to keep the margin. So a stray
// fin would be cut off, and couldn't poke into the margin.
fn draw_prop(pen: Pen, hidden: HiddenProp, time: F64) {
  pose = hidden.pose
  within(pen, polygon(hidden.footprint), () => {
    pen.translate(pose.center.x, pose.center.y)
    pen.rotate(F64(pose.tilt).to_radians())
    pen.scale(F64(pose.size) / 100.0, F64(pose.size) / 100.0)
    match hidden.prop {
      :lure => {
        draw_halo(pen, Lure { x: 0.0, y: 0.0 }, 70.0)
        draw_lure(pen, Lure { x: 0.0, y: 0.0 })
      }
      :clownfish => draw_clownfish(pen, time)
      :angelfish => draw_angelfish(pen, time)
      :pufferfish => draw_pufferfish(pen, time)
      :kelp_gap => draw_kelp_gap(pen, time)
      :starfish => draw_starfish(pen, time)
      :jelly_heart => draw_jelly_heart(pen)
    }
  })
}
