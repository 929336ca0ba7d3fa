// The fish that get swallowed. Each faces along x, and keeps within its hull in rules/props.stet.
import browser
import math { tau }
import ./brush { Pen, at, dot, fill, shade, stroke, within }

pub fn draw_clownfish(pen: Pen, time: F64) {
  draw_fin(pen, "#ff8a2b", -58.0, 0.0, time, "M4 -10Q-22 -34 -34 -26Q-43 0 -34 26Q-22 34 4 10Z")
  fill(pen, "#e8591a", "M52 -34Q24 -68 -4 -46Q-34 -60 -50 -14Z M28 38Q14 66 -6 40Q-32 56 -48 14Z")
  body = "M97 3C84 -46 0 -62 -62 -12V12C0 60 80 50 97 3Z"
  shade(pen, (-44.0, "#ff6a1a"), (44.0, "#ffb040"), body)
  within(pen, body, () => {
    bands = "M56 -50Q36 0 56 50M-2 -52Q-8 -20 4 0Q-8 20 -2 52M-48 -30Q-42 0 -48 30"
    stroke(pen, "#2a1410", 19.0, bands)
    stroke(pen, "#fff8ee", 14.0, bands)
  })

  draw_fin(pen, "#e8591a", 34.0, 12.0, time + 1.0, "M0 0Q-18 -12 -24 0Q-24 18 -12 18Z")
  stroke(pen, "#8c2f0c", 2.0, "M95 7Q88 12 82 9")
  draw_eye(pen, 72.0, -9.0, 7.5)
}

pub fn draw_angelfish(pen: Pen, time: F64) {
  draw_fin(pen, "#57b8ff", -42.0, 0.0, time, "M4 -7L-33 -29Q-24 0 -33 29L4 7Z")
  body = "M70 0Q44 -14 28 -46Q0 -76 -44 -96Q-22 -46 -44 -8V8Q-22 46 -44 96Q0 76 28 46Q44 14 70 4Z"
  shade(pen, (-60.0, "#ffd22e"), (70.0, "#fff3b0"), body)
  within(pen, body, () => {
    stroke(pen, "#2b6fe0", 9.0, "M30 -60Q12 0 30 60M-6 -90Q-16 0 -6 90")
    stroke(pen, "#57b8ff", 12.0, "M-44 -96Q-22 -46 -44 -8V8Q-22 46 -44 96")
  })

  draw_fin(pen, "#ffb52e", 14.0, 12.0, time + 1.0, "M0 0L-22 -4Q-22 10 -14 16Z")
  draw_eye(pen, 40.0, -7.0, 6.5)
}

pub fn draw_pufferfish(pen: Pen, time: F64) {
  draw_fin(pen, "#e58ad0", -52.0, 0.0, time, "M8 -10Q-24 -28 -40 -22Q-47 0 -40 22Q-24 28 8 10Z")
  at(pen, 16.0, 0.0, () => {
    for _ in 0..22 {
      pen.rotate(tau / 22.0)
      fill(pen, "#ffe3f4", "M62 -6L80 0L62 6Z")
    }
  })

  shade(pen, (-50.0, "#f06fc4"), (45.0, "#ffeaf3"), "M-50 0a66 66 0 0 1 132 0a66 66 0 0 1 -132 0Z")
  for (x, y) in [(-26.0, -22.0), (-6.0, -44.0), (0.0, -20.0), (20.0, -50.0), (22.0, -30.0)] {
    dot(pen, "#b8439a", x, y, 4.5)
  }

  draw_fin(pen, "#e06cbd", 12.0, 18.0, time * 2.0, "M0 0Q-22 -14 -26 -2Q-28 16 -14 16Z")
  dot(pen, "#d6538f", 78.0, 12.0, 8.0)
  dot(pen, "#4d1038", 80.0, 12.0, 3.5)
  draw_eye(pen, 52.0, -16.0, 13.0)
}

// A fin beats by folding toward its root, so it never reaches past its resting shape.
fn draw_fin(pen: Pen, color: Str, x: F64, y: F64, time: F64, path: Str) {
  at(pen, x, y, () => {
    pen.scale(0.85 + 0.15 * (time * 6.0).cos(), 1)
    fill(pen, color, path)
  })
}

fn draw_eye(pen: Pen, x: F64, y: F64, radius: F64) {
  dot(pen, "#ffffff", x, y, radius)
  dot(pen, "#15101f", x + 0.2 * radius, y, 0.62 * radius)
  dot(pen, "#ffffff", x + 0.4 * radius, y - 0.25 * radius, 0.2 * radius)
}
