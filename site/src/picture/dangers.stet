// Draws the marks and the bits, in tiles. A bit comes straight out of the screen, so it's a disc.
import browser
import math { tau }
import ../rules/arena { Block }
import ../rules/hazards { Danger, warning_ticks }
import ./geometry { Rect, Vector, polar, share, square_around }
import ./palette { alarm, night, steel }
import ./strokes { Pen, add_line, fill_circle, fill_rects, fill_shape, placed, stroke }
import ./pose { middle_of }

// The part of a block that she could be in.
pub fn open_part(block: Block) -> Rect {
  square_around(middle_of(block.center()), if block.is_room() { 3.0 } else { 1.0 })
}

pub fn draw(pen: Pen, block: Block, danger: Danger, seconds: F64) {
  rect = open_part(block)
  pen.save()
  match danger {
    :clear => {
      pen.global_alpha = 0.35
      draw_brackets(pen, rect, steel)
    }
    :marked(ticks) => draw_mark(pen, rect, share(F64(ticks), 0.0, F64(warning_ticks)))
    :biting(_) => {
      fill_rects(pen, [rect], alarm)
      placed(pen, rect.center(), rect.width() / 2.0, () => draw_bit(pen, seconds * 14.0))
    }
  }

  pen.restore()
}

// A red square grows to fill the brackets, and the bite comes as it does.
fn draw_mark(pen: Pen, rect: Rect, progress: F64) {
  pen.global_alpha = 0.2
  fill_rects(pen, [rect], alarm)
  pen.global_alpha = 0.5
  fill_rects(pen, [square_around(rect.center(), rect.width() * progress)], alarm)
  pen.global_alpha = 1.0

  // She fills a pocket, so its brackets go outside it.
  draw_brackets(pen, if rect.width() < 2.0 { rect.grown(0.25) } else { rect }, alarm)
}

fn draw_brackets(pen: Pen, rect: Rect, color: Str) {
  center = rect.center()
  half = rect.width() / 2.0 - 0.09
  arm = 0.12 + half * 0.3
  pen.begin_path()
  for (x, y) in [(-1.0, -1.0), (1.0, -1.0), (1.0, 1.0), (-1.0, 1.0)] {
    corner = center + Vector { x, y } * half
    add_line(pen, [corner - Vector { x } * arm, corner, corner - Vector { y } * arm])
  }

  stroke(pen, night, 0.18)
  stroke(pen, color, 0.11)
}

const teeth = 10

fn draw_bit(pen: Pen, angle: F64) {
  pen.rotate(angle)
  rim = List.filled_by(teeth * 2, i => {
    polar(F64(i / 2) * tau / F64(teeth), if i % 2 == 0 { 1.0 } else { 0.72 })
  })

  fill_shape(pen, rim, steel)
  stroke(pen, night, 0.05)

  pen.begin_path()
  for flute in 0..3 {
    add_line(
      pen,
      List.filled_by(5, i => polar(F64(flute) * tau / 3.0 + F64(i) * 0.4, F64(i) * 0.15)),
    )
  }

  stroke(pen, "#4a4766", 0.13)
  fill_circle(pen, Vector {}, 0.16, night)
}
