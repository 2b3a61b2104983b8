// Draws the runner, in tiles.
import browser
import ../rules/arena { Walls }
import ../rules/runner { Runner }
import ./geometry { Vector, polar }
import ./palette { night }
import ./strokes { Pen, add_line, draw_glow, fill, fill_circle, placed, stroke, stroke_line }
import ./pose { Pose }

// Her scarf is bright when she has a dash, and gray when it's spent. The ghost has none of her
// colors, and no glow.
pub table Look | coat: Str | skin: Str | hair: Str | ready_scarf: Str | spent_scarf: Str
    | outline: Str | opacity: F64 {
  living  | "#fffaf0" | "#ffd9b8" | "#ff7a45" | "#4de8ff" | "#77738f" | night     | 1.0
  ghostly | "#d9d4ff" | "#f1efff" | "#c4bdf7" | "#d9d4ff" | "#d9d4ff" | "#6f68a8" | 0.65
}

// `at` is where she's shown in this frame, which is usually between two ticks.
pub data Figure {
  runner: Runner,
  walls: Walls,
  pose: Pose,
  at: Vector,
  scale: F64 = 1.0,
  look: Look = :living,
}

pub fn Figure.draw(self, pen: Pen) {
  placed(pen, @at, @scale, () => {
    pen.line_cap = :round
    pen.line_join = :round
    pen.global_alpha *= @look.opacity
    if @look == :living { draw_glow(pen, 1.6, "190 240 255", 0.3) }
    @draw_scarf(pen)

    // She stretches from her feet, and leans into a run.
    pen.translate(0, 0.36)
    pen.scale(F64(@runner.facing.dx) * (1.0 - @pose.stretch * 0.7), 1.0 + @pose.stretch)
    pen.rotate(@lean())
    pen.translate(0, -0.36)
    @draw_legs(pen)
    @draw_coat(pen)
    @draw_head(pen)
  })
}

fn Figure.lean(self) -> F64 {
  if @runner.motion is :free {
    F64(@runner.speed_x.abs()) / 4_000.0
  } else {
    F64(@runner.speed_x.abs()) / 1_400.0
  }
}

fn Figure.draw_scarf(self, pen: Pen) {
  points = @pose.scarf.map(link => link - @pose.at)
  stroke_line(pen, points, @look.outline, 0.17)
  color = if @runner.has_dash { @look.ready_scarf } else { @look.spent_scarf }
  stroke_line(pen, points, color, 0.11)
}

// Her stride follows the ground that she covers, so her feet don't slip.
fn Figure.draw_legs(self, pen: Pen) {
  swing = if not @runner.is_grounded(@walls) {
    0.75
  } else if @runner.speed_x == 0 {
    0.2
  } else {
    (@at.x * 3.6).sin()
  }

  hip = Vector { x: 0.0, y: 0.14 }
  straight_down = 1.57
  legs = [hip + polar(straight_down + swing, 0.19), hip, hip + polar(straight_down - swing, 0.19)]
  stroke_line(pen, legs, @look.outline, 0.14)
  stroke_line(pen, legs, @look.coat, 0.08)
}

fn Figure.draw_coat(self, pen: Pen) {
  pen.begin_path()
  add_line(pen, [
    Vector { x: -0.09, y: -0.1 },
    Vector { x: 0.09, y: -0.1 },
    Vector { x: 0.17, y: 0.19 },
    Vector { x: -0.19, y: 0.19 },
  ])
  pen.close_path()
  stroke(pen, @look.outline, 0.06)
  fill(pen, @look.coat)
}

fn Figure.draw_head(self, pen: Pen) {
  head = Vector { x: 0.0, y: -0.21 }
  bun = Vector { x: -0.17, y: -0.3 }
  fill_circle(pen, head, 0.19, @look.outline)
  fill_circle(pen, bun, 0.11, @look.outline)
  fill_circle(pen, bun, 0.08, @look.hair)
  fill_circle(pen, head, 0.16, @look.hair)
  fill_circle(pen, head + Vector { x: 0.045, y: 0.03 }, 0.115, @look.skin)
  fill_circle(pen, head + Vector { x: 0.085, y: 0.015 }, 0.028, @look.outline)
}
