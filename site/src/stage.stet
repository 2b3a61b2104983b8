// The canvas, and the loop that moves the game on and draws it.
import browser
import ./glass
import ./picture/frame
import ./picture/geometry { Rect }
import ./picture/sights
import ./picture/strokes { Pen }
import ./session

// Twice the width of the largest stamp, so that it's sharp on a dense screen.
const scratch_size = 162

pub view Stage() {
  <canvas role="img" aria-label="The sponge" on.mount={await animate(element)}></canvas>
}

fn animate(canvas: HTMLCanvasElement) {
  pen = canvas.get_context("2d", alpha: false) else return
  scratch = scratch_pen() else return
  var last_frame = await Window.next_frame()
  loop {
    now = await Window.next_frame()
    session.advance(now - last_frame)
    last_frame = now
    screen = fit_to_window(canvas, pen)
    is_calm = Window.matches_media("(prefers-reduced-motion: reduce)")
    frame.draw(pen, scratch, session.game, screen, not is_calm)

    // This frame may have brought new words.
    await next_draw()
    glass.clear_over(sights.of(session.game, screen))
  }
}

fn scratch_pen() -> Pen? {
  canvas = document.create_element("canvas")
  canvas.width = scratch_size
  canvas.height = scratch_size
  canvas.get_context("2d")
}

// Returns the screen in CSS pixels, which is what the pen then draws in.
fn fit_to_window(canvas: HTMLCanvasElement, pen: Pen) -> Rect {
  (width, height) = Window.size()
  screen = Rect { left: 0.0, top: 0.0, right: F64(max(width, 1)), bottom: F64(max(height, 1)) }
  density = min(window.device_pixel_ratio, 2.0)
  columns = (screen.width() * density).round().to_int_clamped()
  rows = (screen.height() * density).round().to_int_clamped()
  if canvas.width != columns or canvas.height != rows {
    canvas.width = columns
    canvas.height = rows
  }

  pen.set_transform(density, 0, 0, density, 0, 0)
  screen
}
