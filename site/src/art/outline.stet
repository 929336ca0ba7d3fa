// What has been measured of a patch.
import browser
import ../rules/sea { Point }
import ./brush { Pen, dot, glow }

pub fn draw_edge_points(pen: Pen, corners: [Point]) {
  for corner in corners {
    glow(pen, "255 171 145", 0.6, F64(corner.x), F64(corner.y), 16.0)
    dot(pen, "#ffc9b6", F64(corner.x), F64(corner.y), 4.5)
  }
}
