// When the whole sponge is in view, a lens shows the runner in her hole.
import browser
import math { tau }
import ./carpet { Carpet }
import ./figure { Figure }
import ./geometry { Rect, Vector, square_around }
import ./palette { night }
import ./strokes { Pen, placed, stroke, stroke_line }
import ./survey { Shot }

// The lens is this many tiles across.
const field = 6.0

// `target` is where she really is on the screen.
pub data Lens { target: Vector, center: Vector, radius: F64 }

// It goes on the other side of the sponge from her, and `opening` grows it from nothing to 1.
pub fn Lens.over(sponge: Rect, target: Vector, opening: F64) -> Lens {
  side = if target.x < sponge.center().x { 1.0 } else { -1.0 }
  rest = sponge.center() + Vector { x: side * 0.24, y: 0.24 } * sponge.width()
  Lens { target, center: target.toward(rest, opening), radius: sponge.width() * 0.2 * opening }
}

pub fn Lens.draw(self, pen: Pen, scratch: Pen, carpet: Carpet, figure: Figure) {
  if @radius < 2.0 { return }
  for (color, width) in [(night, 7.0), ("white", 3.0)] {
    stroke_line(pen, [@leader_start(), @center], color, width)
  }

  tile = @radius * 2.0 / field
  on_screen = @center + Vector { y: tile }
  shot = Shot { ..carpet.shot, on_screen, arena_size: tile * 81.0, levels_out: 0.0 }
  pen.save()
  @add_rim(pen)
  pen.clip()
  Carpet { ..carpet, shot }.draw(pen, scratch, square_around(@center, @radius * 2.0))
  placed(pen, shot.ancestor(0).rect.corner(), tile, () => figure.draw(pen))
  pen.restore()

  @add_rim(pen)
  stroke(pen, night, 11.0)
  stroke(pen, "white", 5.0)
}

// The line stops at the ring that's drawn around her.
fn Lens.leader_start(self) -> Vector {
  @target.toward(@center, min(14.0 / (@center - @target).length(), 1.0))
}

fn Lens.add_rim(self, pen: Pen) {
  pen.begin_path()
  pen.arc(@center.x, @center.y, @radius, 0, tau)
}
