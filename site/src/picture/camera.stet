// Where the game's camera puts the sponge on a screen.
import ../game { Game }
import ./geometry { Rect, Vector, eased, share, square_around }
import ./survey { Shot }

// A tile has the same size on the screen at every depth. This shows about 700 of them, or fewer on
// a phone.
pub fn tile_pixels(screen: Rect) -> F64 {
  max((screen.width() * screen.height()).sqrt() / 26.0, 23.0)
}

// Where the whole sponge is shown. The page's words go beside it, or below it on an upright screen.
pub fn whole_sponge(screen: Rect) -> Rect {
  (width, height) = (screen.width(), screen.height())
  if width > height {
    square_around(Vector { x: width * 0.72, y: height / 2.0 }, min(width * 0.48, height * 0.84))
  } else {
    square_around(Vector { x: width / 2.0, y: height * 0.25 }, min(width * 0.86, height * 0.42))
  }
}

pub fn shot_of(game: Game, screen: Rect) -> Shot {
  depth = game.journey.depth()
  arena_size = tile_pixels(screen) * 81.0
  close = Shot {
    path: game.journey.hideout.path,
    focus: game.focus() / 81.0,
    on_screen: screen.center(),
    arena_size,
  }

  pull_back = game.scene.pull_back(game.scene_seconds, depth)
  if pull_back == 0.0 { return Shot { ..close, levels_out: game.shrink_left() } }

  // She stays in the middle of the screen until the last few levels, when the sponge slides into
  // its place.
  whole = whole_sponge(screen)
  farthest = F64(depth) + (arena_size / whole.width()).ln() / 3.0.ln()
  offset = whole.corner() - Shot { ..close, levels_out: farthest }.ancestor(depth).rect.corner()
  levels_out = pull_back * farthest
  slide = eased(share(levels_out, max(farthest - 2.5, 0.0), farthest))
  Shot { ..close, levels_out, on_screen: screen.center() + offset * slide }
}

// How far the picture is jolted in this frame.
pub fn tremor(game: Game, screen: Rect) -> Vector {
  wobble = Vector { x: (game.seconds * 83.0).sin(), y: (game.seconds * 107.0).cos() }
  wobble * game.effects.shake * tile_pixels(screen)
}
