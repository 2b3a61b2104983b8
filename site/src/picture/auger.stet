// Draws the drill that hunts her, in tiles. It leans in over the sponge from the top left.
import browser
import math { tau }
import ../rules/hazards { fuse_ticks, warning_ticks }
import ../rules/level { Level }
import ./geometry { Rect, Vector, eased, share }
import ./palette { alarm, night, steel }
import ./strokes { Pen, add_line, fill, fill_rects, placed, stroke }
import ./pose { in_tiles }

const hover = 1.3
const out_of_sight = 26.0
const lean = -0.6

// `lift` is how far the point is from the sponge, along the drill.
pub data Auger { at: Vector, lift: F64, scale: F64 = 1.0 }

pub fn Auger.of(level: Level) -> Auger {
  Auger { at: in_tiles(level.drill.at), lift: lift_in(level) }
}

// On the title it pecks at the whole sponge once for each round, and leaves after the last.
// `progress` counts the rounds' worth of time since the latest one.
pub fn Auger.replaying(sponge: Rect, progress: F64, is_done: Bool) -> Auger {
  lift = if is_done {
    out_of_sight * share(progress, 0.2, 1.2).powi(2)
  } else {
    2.5 * min(eased(share(progress, 0.15, 0.8)), share(progress, 1.0, 0.92))
  }

  Auger { at: sponge.center(), lift, scale: sponge.width() / 14.0 }
}

// The last level's drill lunges at her new hole, is too big for it, and gives up.
pub fn Auger.outgrown(from: Vector, hole: Vector, seconds: F64) -> Auger {
  at = from.toward(hole + Vector { x: -2.4, y: -2.4 }, eased(share(seconds, 0.0, 0.5)))
  lift = hover * share(seconds, 0.6, 0.45) + out_of_sight * share(seconds, 0.85, 1.4).powi(2)
  Auger { at, lift, scale: 3.0 }
}

fn lift_in(level: Level) -> F64 {
  if level.drill.strike is some(strike) { return strike_lift(F64(strike.age - warning_ticks)) }
  since_round = F64(level.clock - fuse_ticks)
  arriving = 1.0 - eased(share(F64(level.clock), 0.0, 130.0))
  leaving = if level.course.drill_speed == 0 { eased(share(since_round, 60.0, 260.0)) } else { 0.0 }
  strike_lift(since_round) + (arriving + leaving) * out_of_sight
}

// It draws back, plunges at tick zero, and then pulls out to hover again.
fn strike_lift(ticks: F64) -> F64 {
  if ticks < -6.0 { return hover + 1.4 * eased(share(ticks, -80.0, -15.0)) }
  if ticks < 0.0 { return (hover + 1.4) * share(ticks, 0.0, -6.0) }
  hover * eased(share(ticks, 35.0, 80.0))
}

pub fn Auger.draw(self, pen: Pen, seconds: F64) {
  if @lift >= out_of_sight { return }
  placed(pen, @at, @scale, () => {
    pen.global_alpha = share(@lift, out_of_sight, out_of_sight / 2.0)
    if @lift < 4.0 { draw_sight(pen, seconds) }
    pen.rotate(lean)
    pen.translate((seconds * 70.0).sin() * 0.02, -@lift)
    pen.line_join = :round
    draw_screw(pen, seconds)
    draw_chuck(pen)
  })
}

// This shows the spot that the drill is over.
fn draw_sight(pen: Pen, seconds: F64) {
  for quarter in 0..4 {
    start = seconds * 2.0 + F64(quarter) * tau / 4.0
    pen.begin_path()
    pen.arc(0, 0, 0.8, start, start + 1.0)
    stroke(pen, night, 0.17)
    stroke(pen, alarm, 0.09)
  }
}

fn add_screw(pen: Pen) {
  pen.begin_path()
  corners = [(0.0, 0.0), (0.62, -1.1), (0.62, -4.6), (-0.62, -4.6), (-0.62, -1.1)]
  add_line(pen, corners.map(((x, y)) => Vector { x, y }))
  pen.close_path()
}

fn draw_screw(pen: Pen, seconds: F64) {
  add_screw(pen)
  stroke(pen, night, 0.2)
  shine = pen.create_linear_gradient(-0.62, 0, 0.62, 0)
  shine.add_color_stop(0, "#7d7b9c")
  shine.add_color_stop(0.65, "#ffffff")
  shine.add_color_stop(1, steel)
  pen.fill_style = shine
  pen.fill()

  pen.save()
  pen.clip()
  pen.begin_path()
  for turn in -1..5 {
    y = -F64(turn) - (seconds * 5.0).floor_mod(1.0)
    pen.move_to(-0.8, y + 0.5)
    pen.bezier_curve_to(-0.4, y - 0.2, 0.4, y + 0.2, 0.8, y - 0.5)
  }

  stroke(pen, "#37344f", 0.33)
  pen.restore()
}

// The machine above the chuck fades away, so that it never hides much of the level.
fn draw_chuck(pen: Pen) {
  casing = pen.create_linear_gradient(0, -6.0, 0, -11.0)
  casing.add_color_stop(0, "rgb(28 24 52 / 1)")
  casing.add_color_stop(1, "rgb(28 24 52 / 0)")
  pen.fill_style = casing
  pen.fill_rect(-1.35, -11.0, 2.7, 5.0)

  pen.begin_path()
  corners = [(0.75, -4.4), (1.15, -5.1), (1.15, -6.1), (-1.15, -6.1), (-1.15, -5.1), (-0.75, -4.4)]
  add_line(pen, corners.map(((x, y)) => Vector { x, y }))
  pen.close_path()
  stroke(pen, night, 0.2)
  fill(pen, "#4a4766")
  fill_rects(pen, [Rect { left: -1.15, top: -5.8, right: 1.15, bottom: -5.4 }], alarm)
}
