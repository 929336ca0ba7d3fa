// Only the rim of this jelly's bell is in sight, and the brain floods the rest with its gold.
import browser
import math { tau }
import ../rules/sea { Point }
import ./brush { Pen, at, dot, fill, glow, shade, stroke, within }

const gold = "#ffc94d"

// Within this, the bell is plain gold, so there's no pattern that the brain would have to carry on.
// It's in hundredths of the jelly's radius, of which the outline takes up 77 at most.
const plain_radius = 92.0

const dome = "M-122 84C-146 -22 -92 -128 0 -128C92 -128 146 -22 122 84Q0 140 -122 84Z"

pub fn draw_jelly(pen: Pen, center: Point, radius: F64, time: F64) {
  at(pen, F64(center.x), F64(center.y), () => {
    pen.rotate(-1.15)
    pen.scale(radius / 100.0, radius / 100.0)
    glow(pen, "255 190 90", 0.8, 0.0, 0.0, 200.0)
    for i in -8..=8 { draw_tentacle(pen, i, time) }
    for i in [-2, 2, -1, 1, 0] { draw_arm(pen, i, time) }
    draw_frill(pen, "255 140 130", 30.0, 9, time)
    draw_frill(pen, "255 176 110", 19.0, 12, time + 1.3)
    draw_bell(pen, time)
    draw_frill(pen, "255 222 150", 8.0, 16, time + 2.6)
    dot(pen, gold, 0.0, 0.0, plain_radius)
  })
}

// The gold thins toward the rim, until the water shows through.
fn draw_bell(pen: Pen, time: F64) {
  flesh = pen.create_radial_gradient(0, 0, plain_radius, 0, 0, 150)
  flesh.add_color_stop(0, gold)
  flesh.add_color_stop(0.25, "rgb(255 190 84 / 0.96)")
  flesh.add_color_stop(0.6, "rgb(255 170 104 / 0.78)")
  flesh.add_color_stop(1, "rgb(255 160 140 / 0.68)")
  pen.fill_style = flesh
  pen.fill(Path2D(dome))
  within(pen, dome, () => {
    for width in [14.0, 7.0, 2.5] { stroke(pen, "rgb(255 236 190 / 0.2)", width, dome) }
    for i in -11..=11 { draw_rib(pen, i, time) }
  })

  stroke(pen, "rgb(255 250 230 / 0.7)", 3.5, "M18 -117Q62 -108 88 -72M95 -61l3 6")
}

fn draw_rib(pen: Pen, i: Int, time: F64) {
  at(pen, 0.0, 0.0, () => {
    pen.rotate(0.21 * F64(i))
    shade(
      pen,
      (-140.0, "rgb(255 240 200 / 0.5)"),
      (-96.0, "rgb(255 240 200 / 0)"),
      "M0 -94L4 -150H-4Z",
    )
    dot(pen, "rgb(255 250 230 / {0.5 + 0.3 * (1.5 * time + F64(i)).sin()})", 11.0, -110.0, 1.4)
  })
}

// The height of the bell's hem, this far across it.
fn hem(x: F64) -> F64 { 112.0 - 28.0 * (x / 122.0).powi(2) }

// A row of rippling scallops, which hangs this far below the hem.
fn draw_frill(pen: Pen, rgb: Str, drop: F64, scallops: Int, time: F64) {
  half = 122.0 + 0.3 * drop
  var edge = "M-121 80"
  for step in 0..=8 * scallops {
    share = F64(step) / F64(8 * scallops)
    x = half * (2.0 * share - 1.0)
    scallop = (tau * F64(step) / 16.0).sin().abs()
    ripple = 2.5 * (9.0 * share - 1.4 * time).sin()
    edge.add("L{x} {hem(x) + drop * (0.55 + 0.45 * scallop) + 4.0 * scallop + ripple}")
  }

  edge.add("L121 80")
  shade(pen, (84.0, "rgb({rgb} / 0.3)"), (125.0, "rgb({rgb} / 0.65)"), edge + "Q0 132 -121 80Z")
  stroke(pen, "rgb(255 238 205 / 0.6)", 1.1, edge)
}

fn sway(i: Int, along: F64, time: F64) -> F64 {
  0.09 * along * (along / 24.0 - 1.3 * time + F64(i)).sin()
}

fn draw_tentacle(pen: Pen, i: Int, time: F64) {
  root = 14.0 * F64(i)
  var path = "M{root} {hem(root)}"
  for step in 1..=46 - 2 * i.abs() {
    along = 4.0 * F64(step)
    path.add("L{root * (1.0 - along / 600.0) + sway(i, along, time)} {hem(root) + along}")
  }

  stroke(pen, "rgb(255 205 140 / 0.4)", 0.9, path)
}

// An arm is a ruffled ribbon that tapers to nothing.
fn draw_arm(pen: Pen, i: Int, time: F64) {
  steps = 56 - 7 * i.abs()
  sides = [-1.0, 1.0].map(side => List.filled_by(steps + 1, step => {
    along = 3.0 * F64(step)
    half = (1.0 - F64(step) / F64(steps)) * (11.0 + 4.0 * (along / 2.6 + side - time).sin())
    "{24.0 * F64(i) + sway(2 * i, along, time) + side * half} {105.0 + along}"
  }))

  ribbon = "M" + (sides[0] + sides[1].reversed()).join("L") + "Z"
  shade(pen, (110.0, "rgb(255 170 120 / 0.7)"), (270.0, "rgb(255 140 170 / 0.3)"), ribbon)
  stroke(pen, "rgb(255 225 200 / 0.45)", 0.8, ribbon)
}

pub fn draw_jelly_heart(pen: Pen) {
  dot(pen, "#8a3fc4", 0.0, 0.0, 95.0)
  dot(pen, "#5b2397", 0.0, 0.0, 86.0)
  for _ in 0..4 {
    pen.rotate(tau / 4.0)
    stroke(pen, "#f3a6ff", 9.0, "M25 11A21 21 0 1 1 11 25")
  }
}
