// What has been measured of a patch.
import browser
import ../rules/sea { Point }
import ./brush { Pen, dot, fill, glow, polygon, stroke }

// In a pause the points are flat crosses, so that the lure is the only light.
pub fn draw_edge_marks(pen: Pen, corners: [Point]) {
  for corner in corners {
    stroke(pen, "#e09a85", 4.5, "M{corner.x - 6} {corner.y - 6}l12 12m0 -12l-12 12")
  }
}

fn draw_edge_points(pen: Pen, corners: [Point]) {
  for corner in corners {
    glow(pen, "255 171 145", 0.6, F64(corner.x), F64(corner.y), 16.0)
    dot(pen, "#ffc9b6", F64(corner.x), F64(corner.y), 4.5)
  }
}

pub fn draw_outline(pen: Pen, corners: [Point]) {
  fill(pen, "rgb(255 171 145 / 0.07)", polygon(corners))
  stroke(pen, "rgb(3 10 22 / 0.55)", 6.0, polygon(corners))
  stroke(pen, "rgb(255 171 145 / 0.8)", 2.0, polygon(corners))
  draw_edge_points(pen, corners)
}
