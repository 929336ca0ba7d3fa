// The shrimp is curled round its pearl, at the origin. It hardly moves, so that eyes can rest on
// it.
import browser
import ./brush { Pen, at, dot, fill, glow, shade, stroke }

pub fn draw_shrimp(pen: Pen, time: F64) {
  glow(pen, "255 140 120", 0.22, 0.0, 0.0, 110.0)
  stroke(
    pen,
    "#ffb9a3",
    1.6,
    "M14 -24l4 10l-7 7M4 -24l3 7l-3 6M-8 -23l-1 7l3 5M-19 -15l7 7M-23 -2l8 1",
  )
  fill(pen, "#ff9d80", "M2 31Q16 17 29 20Q27 27 21 30Q31 32 32 39Q17 43 2 35Z")
  for i in reverse 0..7 { draw_segment(pen, i) }
  draw_head(pen, time)
  dot(pen, "#d9c9d6", 0.0, 0.0, 13.0)
  dot(pen, "#fff7ef", -1.0, -1.0, 11.2)
}

fn draw_segment(pen: Pen, i: Int) {
  half = 12.5 - 1.2 * F64(i)
  at(pen, 0.0, 0.0, () => {
    pen.rotate(-0.3 - 0.45 * F64(i))
    pen.translate(0, -33)
    plate = "M11 {-half}Q-4 {-half - 3.0} -11 {2.0 - half}Q-13 2 -5 {half}H7Z"
    shade(pen, (-half, "#ff6f5b"), (half, "#ffc0a4"), plate)
    stroke(pen, "#c4473f", 0.8, plate)
  })
}

fn draw_head(pen: Pen, time: F64) {
  sway = 3.0 * (time * 1.1).sin()
  stroke(pen, "#ffb9a3", 1.2, "M34 -35C72 -52 30 -82 -38 {sway - 66.0}")
  stroke(pen, "#ffb9a3", 1.2, "M34 -32C66 -38 74 -14 {62.0 + sway} 16")
  head = "M-2 -46Q16 -49 28 -42L49 -43L35 -34Q30 -19 2 -20Q-7 -32 -2 -46Z"
  shade(pen, (-46.0, "#ff6f5b"), (-20.0, "#ffc0a4"), head)
  dot(pen, "#2a0f18", 24.0, -36.0, 3.8)
  dot(pen, "#ffffff", 25.2, -37.2, 1.2)
}
