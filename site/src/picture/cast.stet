// Draws all that goes on inside her arena, from the back to the front.
import browser
import ../game { Game }
import ./auger { Auger }
import ./dangers
import ./effects { Spark }
import ./figure { Figure }
import ./geometry { Rect, square_around }
import ./goals
import ./palette { Palette }
import ./strokes { Pen, fill_rects, placed }

// `arena` is where that is on the screen.
pub fn draw(pen: Pen, game: Game, arena: Rect, screen: Rect, colors: Palette) {
  tile = arena.width() / 81.0
  if tile < 0.5 { return }
  placed(pen, arena.corner(), tile, () => {
    if ghost_of(game) is some(ghost) { ghost.draw(pen) }
    if not game.is_at_end() { draw_course(pen, game, view_of(arena, screen)) }
    if game.scene is :shrinking(_, drill_from) {
      Auger.outgrown(drill_from, game.pose.at, game.scene_seconds).draw(pen, game.seconds)
    }

    draw_sparks(pen, game.effects.sparks, colors)
    if game.journey.level.state is not :caught(_) { figure_of(game).draw(pen) }
  })
}

// The part of the arena that's on the screen, in tiles.
pub fn view_of(arena: Rect, screen: Rect) -> Rect {
  tile = arena.width() / 81.0
  (left, top) = ((screen.left - arena.left) / tile, (screen.top - arena.top) / tile)
  Rect { left, top, right: left + screen.width() / tile, bottom: top + screen.height() / tile }
}

pub fn figure_of(game: Game) -> Figure {
  level = game.journey.level
  (at, scale) = (game.runner_at(), game.runner_scale())
  Figure { runner: level.runner, walls: level.walls(), pose: game.pose, at, scale }
}

// Once she has finished, the ghost's clock has stopped too.
fn ghost_of(game: Game) -> Figure? {
  ghost = try game.ghost
  if not ghost.is_in_sight() or game.scene == :finished { return none }
  (level, at) = (ghost.journey.level, game.place_of(ghost.pose))
  Figure { runner: level.runner, walls: level.walls(), pose: ghost.pose, at, look: :ghostly }
}

// The marks go over the drill and the checkpoint, so that neither ever hides one.
fn draw_course(pen: Pen, game: Game, view: Rect) {
  level = game.journey.level
  goals.draw_thin_walls(pen, level, game.seconds)
  Auger.of(level).draw(pen, game.seconds)
  goals.draw_checkpoint_of(pen, level, game.seconds)
  for (block, danger) in level.dangers() {
    if dangers.open_part(block).overlaps(view) { dangers.draw(pen, block, danger, game.seconds) }
  }

  goals.draw_drops(pen, level, game.seconds)
  if game.scene == :playing { goals.draw_pointer(pen, level, view) }
}

fn draw_sparks(pen: Pen, sparks: [Spark], colors: Palette) {
  for spark in sparks {
    color = match spark.tint {
      :white => "white"
      :sponge => colors.crumb[..]
      :dew => palette.dew
      :mint => palette.mint
    }

    fill_rects(pen, [square_around(spark.at, spark.size * (1.0 - spark.age / spark.life))], color)
  }
}
