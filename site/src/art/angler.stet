// The anglerfish follows her lure about, and always faces the shrimp.
import browser
import ../rules/dive { Lure }
import ./brush { Pen, at, dot, fill, glow, shade, stroke }

// The light stops here, so that no halo shows outside the patch once the lure is well inside.
const lure_radius = 16.0

pub fn draw_lure(pen: Pen, lure: Lure) {
  glow(pen, "120 255 225", lure.glow, lure.x, lure.y, lure_radius)
  dot(pen, "rgb(120 255 225 / {0.06 + 0.4 * lure.glow})", lure.x, lure.y, 10.5)
  dot(pen, "rgb(235 255 248 / {lure.glow})", lure.x, lure.y, 8.0)
}

// The wider glow that the lure has when nothing is being measured.
pub fn draw_halo(pen: Pen, lure: Lure, radius: F64) {
  glow(pen, "120 255 225", 0.5, lure.x, lure.y, radius)
}

// The light that the player has to lose by leaning. It's a star, so that nothing else could be
// taken for it, but small enough to vanish in the smallest usual patch.
pub fn draw_beacon(pen: Pen, lure: Lure) {
  draw_halo(pen, lure, 48.0)
  at(pen, lure.x, lure.y, () => {
    fill(pen, "rgb(120 255 225 / 0.85)", "M0 -34Q4 -4 34 0Q4 4 0 34Q-4 4 -34 0Q-4 -4 0 -34Z")
  })

  draw_lure(pen, lure)
}

const rod = "M-52 -96C-70 -215 -215 -225 -250 -118"

const body = "M-128 -38C-100 -105 -10 -135 60 -92C105 -64 128 -26 160 -16V26C120 36 90 100 10 114"
  + "C-70 126 -140 92 -162 26Q-90 72 -28 24Q-60 -26 -128 -38Z"

fn fins(time: F64) -> Text {
  beat = 9.0 * (time * 1.6).sin()
  tail = "M150 -14Q190 -30 {222.0 + beat} -64Q{250.0 + beat} 4 {222.0 + beat} 72Q190 40 150 24Z"
  tail
    + "M30 -100L62 -146L70 -114L102 -130L98 -94L130 -98L112 -44Z"
    + "M110 54L128 108Q90 116 60 90Z"
}

// During a dive she's only a shadow, so that she doesn't draw the eye.
pub fn draw_angler_shadow(pen: Pen, lure: Lure) {
  at(pen, lure.x + 250.0, lure.y + 110.0, () => {
    stroke(pen, "#061a2d", 4.0, rod)
    fill(pen, "#061a2d", fins(0.0))
    fill(pen, "#061a2d", body)
  })
}

pub fn draw_angler(pen: Pen, lure: Lure, time: F64) {
  at(pen, lure.x + 250.0, lure.y + 110.0, () => {
    stroke(pen, "#41648a", 4.0, rod)
    shade(pen, (-140.0, "#3c4f86"), (110.0, "#171c42"), fins(time))
    fill(pen, "#12061a", "M-126 -38Q-112 4 -156 30L-80 90L0 30L-40 -50Z")
    draw_teeth(pen)
    shade(pen, (-120.0, "#35487a"), (110.0, "#191f48"), body)
    stroke(pen, "#5d8fae", 4.0, "M-128 -38Q-60 -26 -28 24Q-90 72 -162 26")
    stroke(pen, "rgb(130 255 230 / 0.4)", 2.5, "M-128 -38C-114 -72 -84 -96 -50 -106")
    stroke(pen, "#0f1430", 3.0, "M18 -30Q40 8 20 52")
    draw_side_fin(pen, time)
    draw_eye(pen)
    for i in 0..8 {
      shine = 0.4 + 0.25 * (time * 1.5 - F64(i) * 0.7).sin()
      (x, y) = (F64(i) * 19.0 + 8.0, F64(i).powi(2) * 0.5 + F64(i) * 6.0 - 66.0)
      dot(pen, "rgb(120 220 255 / {shine})", x, y, 3.2 - 0.2 * F64(i))
    }
  })
}

fn draw_teeth(pen: Pen) {
  lower = [(-154, 33, 52), (-134, 42, 36), (-113, 48, 46), (-92, 50, 28), (-70, 47, 24)]
  upper = [(-121, -39, 38), (-101, -33, 30), (-82, -25, 30), (-62, -13, 22)]
  for (x, y, length) in lower { fill(pen, "#d6f3f0", tooth(x, y, -length)) }
  for (x, y, length) in upper { fill(pen, "#b4d6dc", tooth(x, y, length)) }
}

fn tooth(x: Int, y: Int, length: Int) -> Text {
  "M{x - 5} {y}q-2 {length / 2} 7 {length}q-2 {-length / 2} 4 {-length}Z"
}

fn draw_side_fin(pen: Pen, time: F64) {
  at(pen, 44.0, 30.0, () => {
    pen.rotate(0.18 * (time * 2.1).sin())
    fill(pen, "#34427a", "M0 0Q30 -22 62 -10Q70 16 48 36Q18 30 0 8Z")
    stroke(pen, "#1a2148", 1.6, "M6 3L58 -6M6 4L60 12M6 5L48 29")
  })
}

fn draw_eye(pen: Pen) {
  dot(pen, "#1a2148", -48.0, -56.0, 18.0)
  dot(pen, "#bfe9e2", -49.0, -56.0, 13.0)
  dot(pen, "#070b1c", -53.0, -58.0, 7.5)
  dot(pen, "#ffffff", -56.0, -61.0, 2.2)
}
