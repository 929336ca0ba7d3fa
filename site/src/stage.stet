// The stage is the canvas that every screen is drawn on, with that screen's controls laid over it.
import browser
import ./art/brush { Pen }
import ./rules/chart { Eye }
import ./rules/sea

// A stall mustn't carry the lure across an edge while nothing is being shown.
const longest_frame_seconds = 0.1

// The pen draws in sea units. `seconds` have passed since the last frame. `time` drives motion
// that's only for show, and stands still for someone who has asked for less of that.
pub data Frame { pen: Pen, seconds: F64, time: F64 }

pub view Stage(eye: Eye, label: Str, on.frame: Frame, children: view(), ...div) {
  fn animate(canvas: HTMLCanvasElement) {
    pen = canvas.get_context("2d") else return
    var time = 0.0
    var last_frame = await Window.next_frame()
    loop {
      now = await Window.next_frame()
      seconds = min((now - last_frame) / 1000.0, longest_frame_seconds)
      last_frame = now
      if not Window.matches_media("(prefers-reduced-motion: reduce)") { time += seconds }
      aim_pen(pen, eye)
      on.frame(Frame { pen, seconds, time })
    }
  }

  <div class="stage {eye.name}-eye" ...>
    <canvas id="sea" role="img" aria-label={label} on.mount={await animate(element)}></canvas>
    children()
    <p class="turn-hint">"This works best with the screen turned sideways."</p>
  </div>
}

// How large the sea is drawn. It goes by the screen's pixels, so the browser's zoom isn't a change.
// A pinch is one, since it magnifies the canvas without laying the page out again.
pub fn sea_size() -> Size {
  (width, height) = screen_pixels(document.element("canvas#sea"))
  pinch = window.visual_viewport?.scale else 1.0
  (F64(sea.drawn_size(width, height)) * pinch).round().to_int_clamped(0, Size.largest())
}

// Centers the sea in the canvas, with the origin on the pearl. style.css places the controls around
// the pearl by the same sums.
fn aim_pen(pen: Pen, eye: Eye) {
  (width, height) = match_screen(pen.canvas)
  scale = min(width / F64(sea.width), height / F64(sea.height))
  across = if eye == :right { scale } else { -scale }
  x = width / 2.0 + across * F64(sea.pearl.x - sea.width / 2)
  y = height / 2.0 + scale * F64(sea.pearl.y - sea.height / 2)
  pen.set_transform(across, 0, 0, scale, x, y)
}

// Gives the canvas one pixel for each of the screen's, and returns its size in those.
fn match_screen(canvas: HTMLCanvasElement) -> (F64, F64) {
  (width, height) = screen_pixels(canvas)
  if canvas.width != width { canvas.width = width }
  if canvas.height != height { canvas.height = height }
  (F64(width), F64(height))
}

fn screen_pixels(canvas: HTMLCanvasElement) -> (Size, Size) {
  width = (F64(canvas.client_width) * window.device_pixel_ratio).to_int_clamped(1, 16_384)
  height = (F64(canvas.client_height) * window.device_pixel_ratio).to_int_clamped(1, 16_384)
  (width, height)
}
