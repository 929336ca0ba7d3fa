// Shorthands for drawing. Shapes are written as SVG paths.
import browser
import math { tau }
import ../rules/sea { Point }

pub type Pen = CanvasRenderingContext2D

pub fn fill(pen: Pen, color: Str, path: Str) {
  pen.fill_style = color
  pen.fill(Path2D(path))
}

pub fn stroke(pen: Pen, color: Str, width: F64, path: Str) {
  pen.stroke_style = color
  pen.line_width = width
  pen.line_cap = :round
  pen.line_join = :round
  pen.stroke(Path2D(path))
}

// Fills a shape with a color that changes from one height to another.
pub fn shade(pen: Pen, top: (F64, Str), bottom: (F64, Str), path: Str) {
  gradient = pen.create_linear_gradient(0, top.0, 0, bottom.0)
  gradient.add_color_stop(0, top.1)
  gradient.add_color_stop(1, bottom.1)
  pen.fill_style = gradient
  pen.fill(Path2D(path))
}

pub fn dot(pen: Pen, color: Str, x: F64, y: F64, radius: F64) {
  pen.fill_style = color
  pen.begin_path()
  pen.arc(x, y, radius, 0, tau)
  pen.fill()
}

// A soft light. `rgb` is three numbers, as in "255 240 200".
pub fn glow(pen: Pen, rgb: Str, strength: F64, x: F64, y: F64, radius: F64) {
  light = pen.create_radial_gradient(x, y, 0, x, y, radius)
  light.add_color_stop(0, "rgb({rgb} / {strength})")
  light.add_color_stop(0.4, "rgb({rgb} / {strength * 0.3})")
  light.add_color_stop(1, "rgb({rgb} / 0)")
  pen.fill_style = light
  pen.fill_rect(x - radius, y - radius, 2.0 * radius, 2.0 * radius)
}

// Draws with the origin moved, and then puts the pen back as it was.
pub fn at(pen: Pen, x: F64, y: F64, draw: fn()) {
  pen.save()
  pen.translate(x, y)
  draw()
  pen.restore()
}

// Draws only inside a shape, and then puts the pen back as it was.
pub fn within(pen: Pen, path: Str, draw: fn()) {
  pen.save()
  pen.clip(Path2D(path))
  draw()
  pen.restore()
}

pub fn polygon(corners: [Point]) -> Text {
  "M" + corners.map(corner => "{corner.x} {corner.y}").join("L") + "Z"
}

// A number from 0 to 1 that looks random, but is the same on every frame.
pub fn scatter(item: Int, quality: Int) -> F64 {
  ((F64(item) * 12.9898 + F64(quality) * 78.233).sin() * 43758.5453).floor_mod(1.0)
}
