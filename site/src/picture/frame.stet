// Draws one whole frame of the game.
import browser
import ../game { Game }
import ../rules/hazards { fuse_ticks }
import ./auger { Auger }
import ./camera
import ./carpet { Carpet, visibility }
import ./cast
import ./geometry { Rect, eased, share }
import ./lens { Lens }
import ./nest
import ./palette { Palette, night }
import ./strokes { Pen, add_rect }
import ./survey { Shot }

const title_round_seconds = 1.0

pub fn draw(pen: Pen, scratch: Pen, game: Game, screen: Rect, may_shake: Bool) {
  var shot = camera.shot_of(game, screen)
  if may_shake { shot.on_screen += camera.tremor(game, screen) }
  colors = Palette.at(max(F64(game.journey.depth()) - shot.levels_out, 0.0))
  carpet = Carpet { shot, round: game.journey.round(), urgency: urgency(game), colors }
  if game.scene == :title { return draw_title(pen, scratch, game, carpet, screen) }

  carpet.draw(pen, scratch, screen)
  draw_vignette(pen, screen, colors, share(shot.levels_out, 2.0, 1.0))
  dim_beyond_arena(pen, shot, screen)
  cast.draw(pen, game, shot.ancestor(0).rect, screen, colors)
  if game.scene is :diving | :revealing | :revealed { nest.draw(pen, shot, screen, game.seconds) }
  if game.scene == :revealed {
    draw_lens(pen, scratch, game, carpet, screen, game.scene_seconds)
  }
}

// How close the next round is, from 0 to 1.
fn urgency(game: Game) -> F64 {
  level = game.journey.level
  if level.walls() == :drilled { return 0.0 }
  0.4 * (1.0 - game.shrink_left()) + 0.6 * share(F64(level.clock), 0.0, F64(fuse_ticks))
}

// The title replays the rounds so far, and then shows where she is.
fn draw_title(pen: Pen, scratch: Pen, game: Game, carpet: Carpet, screen: Rect) {
  whole = camera.whole_sponge(screen)
  rounds = min(carpet.round, visible_rounds(whole))
  replayed = game.scene_seconds / title_round_seconds
  round = replayed.floor().to_int_clamped(0, rounds)
  progress = replayed - F64(round)
  if round < rounds {
    Carpet { ..carpet, round, urgency: 0.3 + 0.7 * progress }.draw(pen, scratch, screen)
  } else {
    carpet.draw(pen, scratch, screen)
  }

  Auger.replaying(whole, progress, round == rounds).draw(pen, game.seconds)
  if round == rounds {
    nest.draw(pen, carpet.shot, screen, game.seconds)
    draw_lens(pen, scratch, game, carpet, screen, progress * title_round_seconds)
  }
}

// The holes of any later round are too small to be drawn on the whole sponge.
fn visible_rounds(whole: Rect) -> Size {
  var rounds = 0
  while visibility(whole.width() / 3.0.powi(rounds + 1)) > 0.0 { rounds += 1 }
  rounds
}

fn draw_lens(pen: Pen, scratch: Pen, game: Game, carpet: Carpet, screen: Rect, seconds: F64) {
  lens =
    Lens.over(camera.whole_sponge(screen), carpet.shot.on_screen, eased(share(seconds, 0.2, 0.9)))
  colors = Palette.at(F64(game.journey.depth()))
  lens.draw(pen, scratch, Carpet { ..carpet, colors }, cast.figure_of(game))
}

fn draw_vignette(pen: Pen, screen: Rect, colors: Palette, strength: F64) {
  if strength == 0.0 { return }
  center = screen.center()
  shadow = pen.create_radial_gradient(center.x, center.y, 0, center.x, center.y, center.length())
  shadow.add_color_stop(0.3, "white")
  shadow.add_color_stop(1, colors.shadow)
  pen.save()
  pen.global_alpha = 0.42 * strength
  pen.global_composite_operation = :multiply
  pen.fill_style = shadow
  pen.fill_rect(0, 0, screen.right, screen.bottom)
  pen.restore()
}

// She can't leave her arena, and the shadow beyond it shows that.
fn dim_beyond_arena(pen: Pen, shot: Shot, screen: Rect) {
  arena = shot.ancestor(0).rect
  pen.save()
  pen.global_alpha = 0.6 * share(shot.levels_out, 1.0, 0.0)
  pen.begin_path()
  add_rect(pen, screen.grown(arena.width() * 2.0))
  add_rect(pen, arena)
  pen.fill_style = night
  pen.fill(:evenodd)
  pen.restore()
}
