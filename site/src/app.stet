import browser
import ./picture/carpet { Carpet }
import ./picture/geometry { Rect, Vector }
import ./picture/palette { Palette }
import ./picture/survey { Shot }

fn paint(canvas: HTMLCanvasElement) {
  pen = canvas.get_context("2d") else return
  spare = document.create_element("canvas")
  spare.width = 162
  spare.height = 162
  scratch = spare.get_context("2d") else return
  (width, height) = Window.size()
  canvas.width = width
  canvas.height = height
  screen = Rect { left: 0.0, top: 0.0, right: F64(width), bottom: F64(height) }
  focus = Vector { x: 0.2, y: 0.2 }
  shot = Shot { path: [], focus, on_screen: screen.center(), arena_size: 2_900.0 }
  Carpet { shot, round: 4, urgency: 0.0, colors: Palette.at(0.0) }.draw(pen, scratch, screen)
}

view Page() {
  <main>
    <canvas role="img" aria-label="The sponge" on.mount={paint(element)}></canvas>
  </main>
}
