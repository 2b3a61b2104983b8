// Draws one whole frame of the game, from the back to the front.
import browser
import ../game { Game }
import ../rules/hazards { fuse_ticks }
import ./auger { Auger }
import ./camera
import ./carpet { Carpet }
import ./dangers
import ./figure { Figure }
import ./geometry { Rect, Vector, share, square }
import ./goals
import ./palette { Palette }
import ./strokes { Pen, add_rect, placed }

pub fn draw(pen: Pen, scratch: Pen, game: Game, screen: Rect) {
  shot = camera.shot_of(game, screen)
  colors = Palette.at(F64(game.journey.depth()))
  carpet = Carpet { shot, round: game.journey.round(), urgency: urgency(game), colors }
  carpet.draw(pen, scratch, screen)

  arena = shot.ancestor(0).rect
  tile = arena.width() / 81.0
  draw_shade(pen, arena, screen)
  placed(pen, arena.corner(), tile, () => {
    draw_arena(pen, game)
    goals.draw_pointer(pen, game.journey.level, in_arena(screen, arena))
  })
}

// The part of the arena that a box on the screen shows, in tiles.
fn in_arena(box: Rect, arena: Rect) -> Rect {
  tile = arena.width() / 81.0
  (left, top) = ((box.left - arena.left) / tile, (box.top - arena.top) / tile)
  Rect { left, top, right: left + box.width() / tile, bottom: top + box.height() / tile }
}

// The corners of the screen are in shadow, and so is everything beyond her arena.
fn draw_shade(pen: Pen, arena: Rect, screen: Rect) {
  center = screen.center()
  shadow = pen.create_radial_gradient(center.x, center.y, 0, center.x, center.y, center.length())
  shadow.add_color_stop(0.35, "rgb(30 10 60 / 0)")
  shadow.add_color_stop(1, "rgb(30 10 60 / 0.5)")
  pen.fill_style = shadow
  pen.fill_rect(0, 0, screen.right, screen.bottom)

  pen.begin_path()
  add_rect(pen, screen.grown(arena.width() * 2.0))
  add_rect(pen, arena)
  pen.fill_style = "rgb(13 11 28 / 0.6)"
  pen.fill(:evenodd)
}

fn urgency(game: Game) -> F64 {
  level = game.journey.level
  if level.walls() == :drilled { 0.0 } else { share(F64(level.clock), -150.0, F64(fuse_ticks)) }
}

fn draw_arena(pen: Pen, game: Game) {
  level = game.journey.level
  for (block, danger) in level.dangers() { dangers.draw(pen, block, danger, game.seconds) }
  goals.draw(pen, level, game.seconds)
  Auger.of(level).draw(pen, game.seconds)
  if level.state is not :caught(_) {
    figure = Figure {
      runner: level.runner,
      walls: level.walls(),
      pose: game.pose,
      at: game.runner_at(),
    }

    figure.draw(pen)
  }
}
