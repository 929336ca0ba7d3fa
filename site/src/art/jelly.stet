// Only the rim of this jelly's bell is in sight, and the brain floods the rest with its gold.
import browser
import math { tau }
import ../rules/sea { Point }
import ./brush { Pen, at, dot, fill, glow, stroke }

const gold = "#ffc94d"

pub fn draw_jelly(pen: Pen, center: Point, radius: F64, time: F64) {
  at(pen, F64(center.x), F64(center.y), () => {
    pen.rotate(-1.15)
    pen.scale(radius / 100.0, radius / 100.0)
    glow(pen, "255 201 77", 0.9, 0.0, 0.0, 165.0)
    for i in -6..=6 { draw_tentacle(pen, i, time) }
    for i in -5..=5 { dot(pen, "#f59e42", 19.0 * F64(i), 90.0, 11.0) }
    fill(pen, gold, "M-105 90C-130 -160 130 -160 105 90Z")
    stroke(pen, "#ffe9ad", 4.0, "M14 -87Q50 -80 70 -48M76 -37l3 7")
  })
}

fn draw_tentacle(pen: Pen, i: Int, time: F64) {
  is_arm = i % 3 == 0 and i.abs() < 6
  var path = "M{15 * i} 90"
  for step in 1..=36 - 2 * i.abs() {
    along = 4.0 * F64(step)
    wave = 0.09 * along * (along / 15.0 - 1.3 * time + F64(i)).sin()
    path.add("L{F64(i) * (15.0 - along / 30.0) + wave} {90.0 + along}")
  }

  stroke(pen, "rgb(255 190 110 / 0.5)", if is_arm { 5.0 } else { 1.2 }, path)
}

pub fn draw_jelly_heart(pen: Pen) {
  dot(pen, "#8a3fc4", 0.0, 0.0, 95.0)
  dot(pen, "#5b2397", 0.0, 0.0, 86.0)
  for _ in 0..4 {
    pen.rotate(tau / 4.0)
    stroke(pen, "#f3a6ff", 9.0, "M25 11A21 21 0 1 1 11 25")
  }
}
