// The backdrop. It runs well past the sea's edges, to fill a window of any shape.
import browser
import ./brush { Pen, dot, fill, glow, scatter, shade, stroke }

pub fn draw_water(pen: Pen, time: F64) {
  shade(pen, (-520.0, "#0e4260"), (430.0, "#051226"), "M-4000 -4000H5000V4000H-4000Z")
  for i in 0..7 { draw_light_shaft(pen, i, time) }
  fill(pen, "#07192d", ridge(415.0, 70.0, 1))
  for i in 0..46 { draw_sea_pen(pen, i, time) }
  draw_sea_floor(pen)
}

pub fn draw_sea_floor(pen: Pen) { fill(pen, "#030a16", ridge(475.0, 40.0, 2)) }

fn draw_light_shaft(pen: Pen, i: Int, time: F64) {
  x = F64(i) * 290.0 - 320.0 + 110.0 * scatter(i, 3) + 24.0 * (time * 0.2 + F64(i)).sin()
  width = 40.0 + 90.0 * scatter(i, 4)
  shaft = "M{x - 300.0} -1800h{width * 0.2}L{x + 240.0 + width * 1.6} 300h{-width * 1.6}Z"
  shade(pen, (-520.0, "rgb(130 220 255 / 0.08)"), (160.0, "rgb(130 220 255 / 0)"), shaft)
}

fn ridge(level: F64, roughness: F64, layer: Int) -> Text {
  var path = "M-2000 4000V{level}"
  for i in 0..34 {
    x = F64(i) * 150.0 - 1900.0
    crest = level - roughness * (scatter(i, layer) - 0.5)
    next_crest = level - roughness * (scatter(i + 1, layer) - 0.5)
    path.add("Q{x} {crest} {x + 75.0} {(crest + next_crest) / 2.0}")
  }

  path + "V4000Z"
}

// A sea pen is a soft coral that looks like a quill.
fn draw_sea_pen(pen: Pen, i: Int, time: F64) {
  x = F64(i) * 56.0 - 760.0 + 90.0 * scatter(i, 5)
  height = 50.0 + 120.0 * scatter(i, 6).powi(2)
  lean = 40.0 * (scatter(i, 7) - 0.5) + 9.0 * (time * 0.6 + F64(i)).sin()
  var path = "M{x} 495q0 {-height / 2.0} {lean} {-height}"
  for barb in 4..12 {
    share = F64(barb) / 12.0
    spread = height * 0.2 * (1.08 - share)
    path.add("M{x + lean * share * share - spread} {487.0 - height * share}l{spread} 8l{spread} -8")
  }

  stroke(pen, if i % 3 == 0 { "#27264f" } else { "#0d3546" }, 3.0, path)
}

// Specks that sink slowly. A dive leaves them out, so that none is taken for the lure.
pub fn draw_marine_snow(pen: Pen, time: F64) {
  for i in 0..110 {
    nearness = scatter(i, 8)
    x = 2200.0 * scatter(i, 9) - 560.0 + 14.0 * (time * 0.3 + F64(i)).sin()
    y = (1200.0 * scatter(i, 10) + time * (3.0 + 9.0 * nearness)).floor_mod(1200.0) - 600.0
    dot(pen, "rgb(190 230 255 / {0.06 + 0.2 * nearness})", x, y, 0.8 + 1.6 * nearness)
  }
}
