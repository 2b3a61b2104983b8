// The camera: how it follows her, what it looks at, and where that puts the sponge on a screen.
import ../game { Game }
import ../rules/arena { Block }
import ../rules/level { Level, caught_ticks }
import ../rules/runner { Runner }
import ./geometry { Rect, Vector, eased, share, square_around }
import ./pose { in_next_arena, in_tiles }
import ./survey { Shot }

// The view stays on a catch, and between these ticks of it pans to where she'll come back.
const pan_start_ticks = 20.0
const pan_end_ticks = 38.0

// `trailing` follows her, a little behind, in tiles. What the screen shows is `focus_of`.
pub type Camera { trailing: Vector }

pub fn Camera.new(at: Vector) -> Camera { Camera { trailing: at } }

// In a long fall the camera looks ahead, to show where she'll land.
pub fn Camera.follow(edit self, drawn_at: Vector, runner: Runner, seconds: F64) {
  ahead = Vector { y: F64(max(runner.speed_y - 1_100, 0)) / 110.0 }
  @trailing = @trailing.toward(drawn_at + ahead, 1.0 - (-5.0 * seconds).exp())
}

// Call this as she comes back. The pan is over then, and the view would jump back to the catch.
pub fn Camera.end_pan(edit self, returned_at: Vector) { @trailing = returned_at }

// The view stays just as it was, though its tiles are now a third of the size.
pub fn Camera.enter_next_arena(edit self, checkpoint: Block) {
  @trailing = in_next_arena(@trailing, checkpoint)
}

// The place in the arena that's in the middle of the screen, in tiles.
fn focus_of(game: Game) -> Vector {
  trailing = game.camera.trailing
  :caught(ticks_left) = game.journey.level.state else return trailing
  ticks = F64(caught_ticks - ticks_left) + game.tick_share()
  panned = eased(share(ticks, pan_start_ticks, pan_end_ticks))
  trailing.toward(return_place(game.journey.level), panned)
}

pub fn return_place(level: Level) -> Vector { in_tiles(level.returning_runner().at) }

// A tile has the same size on the screen at every depth. This shows about 700 of them, or fewer on
// a phone.
pub fn tile_pixels(screen: Rect) -> F64 {
  max((screen.width() * screen.height()).sqrt() / 26.0, 23.0)
}

// Where the whole sponge is shown. The page's words go beside it, or below it on an upright screen.
pub fn whole_sponge(screen: Rect) -> Rect {
  (width, height) = (screen.width(), screen.height())
  if width > height {
    square_around(Vector { x: width * 0.72, y: height / 2.0 }, min(width * 0.48, height * 0.84))
  } else {
    square_around(Vector { x: width / 2.0, y: height * 0.25 }, min(width * 0.86, height * 0.42))
  }
}

pub fn shot_of(game: Game, screen: Rect) -> Shot {
  depth = game.journey.depth()
  arena_size = tile_pixels(screen) * 81.0
  close = Shot {
    path: game.journey.hideout.path,
    focus: focus_of(game) / 81.0,
    on_screen: screen.center(),
    arena_size,
  }

  pull_back = game.scene.pull_back(game.scene_seconds, depth)
  if pull_back == 0.0 { return Shot { ..close, levels_out: game.shrink_left() } }

  // She stays in the middle of the screen until the last few levels, when the sponge slides into
  // its place.
  whole = whole_sponge(screen)
  farthest = F64(depth) + (arena_size / whole.width()).ln() / 3.0.ln()
  offset = whole.corner() - Shot { ..close, levels_out: farthest }.ancestor(depth).rect.corner()
  levels_out = pull_back * farthest
  slide = eased(share(levels_out, max(farthest - 2.5, 0.0), farthest))
  Shot { ..close, levels_out, on_screen: screen.center() + offset * slide }
}

// How far the picture is jolted in this frame.
pub fn tremor(game: Game, screen: Rect) -> Vector {
  wobble = Vector { x: (game.seconds * 83.0).sin(), y: (game.seconds * 107.0).cos() }
  wobble * game.effects.shake * tile_pixels(screen)
}
