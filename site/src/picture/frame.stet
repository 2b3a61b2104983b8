// Draws one whole frame of the game, from the back to the front.
import browser
import ../game { Game }
import ../rules/hazards { fuse_ticks }
import ./camera
import ./carpet { Carpet }
import ./figure { Figure }
import ./geometry { Rect, share }
import ./palette { Palette }
import ./pen { Pen, placed }

pub fn draw(pen: Pen, scratch: Pen, game: Game, screen: Rect) {
  shot = camera.shot_of(game, screen)
  colors = Palette.at(F64(game.journey.depth()))
  carpet = Carpet { shot, round: game.journey.round(), urgency: urgency(game), colors }
  carpet.draw(pen, scratch, screen)

  arena = shot.ancestor(0).rect
  placed(pen, arena.corner(), arena.width() / 81.0, () => draw_arena(pen, game))
}

fn urgency(game: Game) -> F64 {
  level = game.journey.level
  if level.walls() == :drilled { 0.0 } else { share(F64(level.clock), -150.0, F64(fuse_ticks)) }
}

fn draw_arena(pen: Pen, game: Game) {
  level = game.journey.level
  Figure { runner: level.runner, walls: level.walls(), pose: game.pose, at: game.runner_at() }.draw(
    pen
  )
}
