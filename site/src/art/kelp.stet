// A strand of kelp that a crab has cut. Both ends run into the patch, and the brain joins them.
import browser
import ../rules/props { HiddenProp }
import ../rules/scenery { kelp_cut }
import ./brush { Pen, at, dot, fill, scatter, shade, stroke }
import ./water { draw_sea_floor }

const stem_color = "#8fcf4e"

// The stem is straight and plain, since that's the easiest kind of line to fill in.
pub fn draw_kelp(pen: Pen, gap: HiddenProp, time: F64) {
  size = F64(gap.pose.size)
  cut = kelp_cut(gap)
  at(pen, F64(cut.center.x), F64(cut.center.y), () => {
    for i in 0..12 {
      draw_blade(pen, i, -size - 30.0 - 62.0 * F64(i), time)
      draw_blade(pen, i + 13, size + 90.0 + 62.0 * F64(i), time)
    }

    half = cut.half_width
    for way in [-1.0, 1.0] {
      (start, end, tip) = (F64(cut.half_height) * way, (size + 730.0) * way, (size + 790.0) * way)
      fill(pen, stem_color, "M{-half} {start}H{half}V{end}L0 {tip}L{-half} {end}Z")
    }
  })

  draw_sea_floor(pen)
}

fn draw_blade(pen: Pen, i: Int, y: F64, time: F64) {
  length = 0.85 + 0.4 * scatter(i, 11)
  at(pen, 0.0, y, () => {
    pen.scale(if i % 2 == 0 { length } else { -length }, length)
    pen.rotate(0.08 * (time * 0.8 + F64(i)).sin())
    blade = "M30 -14C56 -74 110 -52 172 -96C140 -20 84 4 30 -14Z"
    shade(pen, (-90.0, "#7dc24a"), (0.0, "#2f7d45"), blade)
    stroke(pen, stem_color, 3.0, "M0 0Q60 -30 90 -36T150 -76")
    dot(pen, "#b5df6a", 30.0, -14.0, 9.0)
  })
}

// This is the part that vanishes: the two torn ends, and the crab between them.
pub fn draw_kelp_gap(pen: Pen, time: F64) {
  fill(
    pen,
    stem_color,
    "M-12 -100V-78l6 -7l5 11l6 -12l7 6V-100Z M-12 100V80l7 6l5 -12l6 10l6 -6V100Z",
  )
  for side in [-1.0, 1.0] {
    at(pen, 0.0, 0.0, () => {
      pen.scale(side, 1)
      draw_crab_limbs(pen, time + side)
    })
  }

  shade(
    pen,
    (-10.0, "#ff5d47"),
    (34.0, "#d42f36"),
    "M-34 10C-34 -16 34 -16 34 10C30 40 -30 40 -34 10Z",
  )
  stroke(pen, "#6d1420", 2.0, "M-8 13Q0 20 8 13")
}

fn draw_crab_limbs(pen: Pen, time: F64) {
  snip = 3.0 * (time * 4.0).sin()
  stroke(
    pen,
    "#e8453f",
    4.5,
    "M28 12l18 0l9 13M26 20l16 6l5 14M20 26l11 9l1 12M26 2l15 -10l0 -12M10 -4v-14",
  )
  fill(pen, "#ff6a50", "M41 -14Q20 -26 {33.0 + snip} -50L41 -31L{49.0 - snip} -48Q62 -26 41 -14Z")
  dot(pen, "#ffffff", 10.0, -20.0, 6.0)
  dot(pen, "#15101f", 9.0, -20.0, 3.2)
}
