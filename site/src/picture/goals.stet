// Draws what she's after, and the ways to it, in tiles.
import browser
import math { pi }
import ../rules/arena { Block, Direction, Tile }
import ../rules/dash
import ../rules/hazards { Bit }
import ../rules/level { Level }
import ./geometry { Rect, Vector, polar, square_around }
import ./palette { dew, mint, night }
import ./strokes {
  Pen, draw_glow, fill, fill_circle, fill_rects, fill_shape, placed, stroke, stroke_line,
  stroke_rect,
}
import ./pose { in_tiles, middle_of }

pub fn draw_checkpoint_of(pen: Pen, level: Level, seconds: F64) {
  checkpoint = middle_of(level.course.checkpoint.center())
  placed(pen, checkpoint, 1.0, () => draw_checkpoint(pen, level.drops_left.is_empty(), seconds))
}

pub fn draw_drops(pen: Pen, level: Level, seconds: F64) {
  for drop in level.drops_left {
    bob = Vector { y: (seconds * 3.0 + F64(drop.x)).sin() * 0.1 }
    placed(pen, middle_of(drop.center()) + bob, 1.0, () => {
      draw_glow(pen, 1.5, "90 200 255", 0.4)
      draw_drop(pen)
    })
  }
}

fn draw_drop(pen: Pen) {
  pen.begin_path()
  pen.move_to(0, -0.48)
  pen.arc(0, 0.1, 0.3, -0.55, pi + 0.55)
  pen.close_path()
  pen.line_join = :round
  stroke(pen, night, 0.12)
  fill(pen, dew)
  fill_circle(pen, Vector { x: -0.11, y: 0.1 }, 0.08, "white")
}

// Once it's awake, squares close in on it without end.
fn draw_checkpoint(pen: Pen, is_awake: Bool, seconds: F64) {
  pocket = square_around(Vector {}, 1.0)
  if is_awake {
    draw_glow(pen, 3.0, "255 255 255", 0.75)
    for ring in 0..3 {
      age = (seconds * 0.7 + F64(ring) / 3.0).floor_mod(1.0)
      pen.global_alpha = age
      stroke_rect(pen, square_around(Vector {}, 3.0.pow(1.0 - age)), "white", 0.1)
    }
  }

  pen.global_alpha = 1.0
  stroke_rect(pen, pocket.grown(0.08), night, 0.26)
  stroke_rect(pen, pocket.grown(0.08), mint, 0.12)
  if is_awake { fill_rects(pen, [pocket], mint) }
  fill_rects(pen, [square_around(Vector {}, 0.33)], if is_awake { night } else { mint })
}

// The walls near her that a dash would go through, each as its first tile and the way through. One
// that leads to a jammed bit is left out.
pub fn thin_walls(level: Level) -> List<(Tile, Direction)> {
  var found = List<(Tile, Direction)>()
  for block in blocks_around(level.runner.at.tile().block()) {
    for direction in Direction.all {
      edge = block.center().toward(direction, steps: if block.is_room() { 1 } else { 0 })
      exit = dash.exit_beyond(level.walls(), edge, direction) else continue
      is_jammed = level.course.bits.has(Bit { block: exit.block(), rhythm: :jammed })
      if not is_jammed { found.push((edge.toward(direction), direction)) }
    }
  }

  found
}

// This block, and those of the same room that are within four steps.
fn blocks_around(here: Block) -> Set<Block> {
  var blocks = Set.of([here])
  if not here.is_room() { return blocks }
  for _ in 0..4 {
    for block in copy blocks {
      for direction in Direction.all {
        if block.toward(direction) is some(next) and next.is_room() { blocks.add(next) }
      }
    }
  }

  blocks
}

pub fn draw_thin_walls(pen: Pen, level: Level, seconds: F64) {
  chevron = [Vector { x: -0.12, y: -0.24 }, Vector { x: 0.12 }, Vector { x: -0.12, y: 0.24 }]
  for (tile, direction) in thin_walls(level) {
    placed(pen, middle_of(tile), 1.0, () => {
      pen.rotate(F64(direction.dy).atan2(F64(direction.dx)))
      fill_rects(pen, [square_around(Vector {}, 1.0)], "rgb(255 255 255 / 0.5)")
      pen.translate((seconds * 6.0).sin() * 0.06, 0)
      pen.line_cap = :round
      pen.line_join = :round
      stroke_line(pen, chevron, "rgb(13 11 28 / 0.7)", 0.11)
    })
  }
}

// The nearest drop, or the checkpoint when there are none left.
pub fn next_goal(level: Level) -> Vector {
  here = in_tiles(level.runner.at)
  nearest = level.drops_left.min_by(drop => (middle_of(drop.center()) - here).length())
  middle_of((nearest else level.course.checkpoint).center())
}

// If the next goal is out of `view`, a badge at the edge points to it.
pub fn pointer_at(level: Level, view: Rect) -> Vector? {
  goal = next_goal(level)
  if view.has(goal) { return none }
  Rect { ..view.grown(-1.2), top: view.top + 3.6, bottom: view.bottom - 3.2 }.nearest_to(goal)
}

pub fn draw_pointer(pen: Pen, level: Level, view: Rect) {
  at = pointer_at(level, view) else return
  goal = next_goal(level)
  angle = (goal.y - at.y).atan2(goal.x - at.x)
  placed(pen, at, 1.0, () => {
    fill_shape(
      pen,
      [polar(angle, 1.2), polar(angle + 0.8, 0.66), polar(angle - 0.8, 0.66)],
      "white",
    )
    stroke(pen, night, 0.06)
    fill_circle(pen, Vector {}, 0.62, night)
    stroke(pen, "white", 0.08)
    pen.scale(0.75, 0.75)
    if level.drops_left.is_empty() { draw_checkpoint(pen, false, 0.0) } else { draw_drop(pen) }
  })
}
