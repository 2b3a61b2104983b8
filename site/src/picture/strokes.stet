// Shorthand for drawing on the canvas.
import browser
import math { tau }
import ./geometry { Rect, Vector }

pub type Pen = CanvasRenderingContext2D

pub fn add_rect(pen: Pen, rect: Rect) { pen.rect(rect.left, rect.top, rect.width(), rect.height()) }

pub fn add_line(pen: Pen, points: [Vector]) {
  for i, point in points {
    if i == 0 { pen.move_to(point.x, point.y) } else { pen.line_to(point.x, point.y) }
  }
}

pub fn fill_rects(pen: Pen, rects: [Rect], color: Str) {
  pen.fill_style = color
  for rect in rects {
    pen.fill_rect(rect.left, rect.top, rect.width(), rect.height())
  }
}

pub fn fill_shape(pen: Pen, corners: [Vector], color: Str) {
  pen.begin_path()
  add_line(pen, corners)
  fill(pen, color)
}

pub fn fill_circle(pen: Pen, center: Vector, radius: F64, color: Str) {
  pen.begin_path()
  pen.arc(center.x, center.y, radius, 0, tau)
  fill(pen, color)
}

pub fn fill(pen: Pen, color: Str) {
  pen.fill_style = color
  pen.fill()
}

pub fn stroke(pen: Pen, color: Str, width: F64) {
  pen.stroke_style = color
  pen.line_width = width
  pen.stroke()
}

pub fn stroke_line(pen: Pen, points: [Vector], color: Str, width: F64) {
  pen.begin_path()
  add_line(pen, points)
  stroke(pen, color, width)
}

pub fn stroke_rect(pen: Pen, rect: Rect, color: Str, width: F64) {
  pen.begin_path()
  add_rect(pen, rect)
  stroke(pen, color, width)
}

// Draws with the origin at `at` and one unit as long as `scale`, and then puts the pen back.
pub fn placed(pen: Pen, at: Vector, scale: F64, draw: fn()) {
  pen.save()
  pen.translate(at.x, at.y)
  pen.scale(scale, scale)
  draw()
  pen.restore()
}

// A soft light around the origin. `rgb` is three numbers, such as "255 255 255".
pub fn draw_glow(pen: Pen, radius: F64, rgb: Str, strength: F64) {
  glow = pen.create_radial_gradient(0, 0, 0, 0, 0, radius)
  glow.add_color_stop(0, "rgb({rgb} / {strength})")
  glow.add_color_stop(1, "rgb({rgb} / 0)")
  pen.fill_style = glow
  pen.fill_rect(-radius, -radius, radius * 2.0, radius * 2.0)
}
