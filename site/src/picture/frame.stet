// Draws one whole frame of the game, from the back to the front.
import browser
import ../game { Game }
import ../rules/hazards { fuse_ticks }
import ./auger { Auger }
import ./camera
import ./carpet { Carpet }
import ./dangers
import ./effects { Spark }
import ./figure { Figure }
import ./geometry { Rect, share, square_around }
import ./goals
import ./nest
import ./palette { Palette, night }
import ./strokes { Pen, add_rect, fill_rects, placed }
import ./survey { Shot }

const title_round_seconds = 0.8

// Holes from later rounds than this are too small to see on the whole sponge.
const last_title_round = 6

pub fn draw(pen: Pen, scratch: Pen, game: Game, screen: Rect, may_shake: Bool) {
  var shot = camera.shot_of(game, screen)
  if may_shake { shot.on_screen += camera.tremor(game, screen) }
  colors = Palette.at(max(F64(game.journey.depth()) - shot.levels_out, 0.0))
  (round, urgency) = drilling(game)
  Carpet { shot, round, urgency, colors }.draw(pen, scratch, screen)

  if game.scene != :title { draw_arena(pen, game, shot, screen, colors) }
  if game.scene is not (:playing | :shrinking(_, _)) {
    label = if game.is_at_end() { "Her hiding place" } else { "She’s in here" }
    nest.draw(pen, shot, screen, label, game.seconds)
  }
}

fn draw_arena(pen: Pen, game: Game, shot: Shot, screen: Rect, colors: Palette) {
  arena = shot.ancestor(0).rect
  tile = arena.width() / 81.0
  if tile < 0.5 { return }
  draw_shade(pen, arena, screen, colors, share(shot.levels_out, 1.0, 0.0))
  placed(pen, arena.corner(), tile, () => {
    if not game.is_at_end() { draw_course(pen, game, in_arena(screen, arena)) }
    draw_sparks(pen, game.effects.sparks, colors)
    draw_runner(pen, game)
  })
}

// The round to show, and how close the next one is. The title replays the rounds so far.
fn drilling(game: Game) -> (Size, F64) {
  (round, level) = (game.journey.round(), game.journey.level)
  replayed = game.scene_seconds / title_round_seconds
  if game.scene == :title and replayed < F64(min(round, last_title_round)) {
    return (
      replayed.floor().to_int_clamped(0, last_title_round),
      0.3 + 0.7 * replayed.floor_mod(1.0),
    )
  }

  if level.walls() == :drilled { return (round, 0.0) }
  (round, 0.4 * (1.0 - game.shrink_left()) + 0.6 * share(F64(level.clock), 0.0, F64(fuse_ticks)))
}

// The part of the arena that a box on the screen shows, in tiles.
fn in_arena(box: Rect, arena: Rect) -> Rect {
  tile = arena.width() / 81.0
  (left, top) = ((box.left - arena.left) / tile, (box.top - arena.top) / tile)
  Rect { left, top, right: left + box.width() / tile, bottom: top + box.height() / tile }
}

// The corners of the screen are in shadow, and so is everything beyond her arena.
fn draw_shade(pen: Pen, arena: Rect, screen: Rect, colors: Palette, strength: F64) {
  center = screen.center()
  shadow = pen.create_radial_gradient(center.x, center.y, 0, center.x, center.y, center.length())
  shadow.add_color_stop(0.3, "white")
  shadow.add_color_stop(1, colors.shadow)
  pen.save()
  pen.global_alpha = 0.42 * strength
  pen.global_composite_operation = :multiply
  pen.fill_style = shadow
  pen.fill_rect(0, 0, screen.right, screen.bottom)
  pen.restore()

  pen.save()
  pen.global_alpha = 0.6 * strength
  pen.begin_path()
  add_rect(pen, screen.grown(arena.width() * 2.0))
  add_rect(pen, arena)
  pen.fill_style = night
  pen.fill(:evenodd)
  pen.restore()
}

fn draw_course(pen: Pen, game: Game, view: Rect) {
  level = game.journey.level
  for (block, danger) in level.dangers() {
    if dangers.open_part(block).overlaps(view) { dangers.draw(pen, block, danger, game.seconds) }
  }

  goals.draw(pen, level, game.seconds)
  Auger.of(level).draw(pen, game.seconds)
  if game.scene == :playing { goals.draw_pointer(pen, level, view) }
}

fn draw_sparks(pen: Pen, sparks: [Spark], colors: Palette) {
  for spark in sparks {
    color = match spark.tint {
      :white => "white"
      :sponge => colors.crumb[..]
      :dew => palette.dew
      :mint => palette.mint
    }

    fill_rects(pen, [square_around(spark.at, spark.size * (1.0 - spark.age / spark.life))], color)
  }
}

fn draw_runner(pen: Pen, game: Game) {
  level = game.journey.level
  if game.scene is :shrinking(_, drill_from) {
    Auger.outgrown(drill_from, game.pose.at, game.scene_seconds).draw(pen, game.seconds)
  }

  if level.state is :caught(_) { return }
  (at, scale) = (game.runner_at(), game.runner_scale())
  Figure { runner: level.runner, walls: level.walls(), pose: game.pose, at, scale }.draw(pen)
}
