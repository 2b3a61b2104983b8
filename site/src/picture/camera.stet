// Where the game's camera puts the sponge on a screen.
import ../game { Game }
import ./geometry { Rect }
import ./survey { Shot }

// A tile has the same size on the screen at every depth. This shows about 700 of them.
pub fn tile_pixels(screen: Rect) -> F64 { (screen.width() * screen.height()).sqrt() / 26.0 }

pub fn shot_of(game: Game, screen: Rect) -> Shot {
  Shot {
    path: game.journey.hideout.path,
    focus: game.camera / 81.0,
    on_screen: screen.center(),
    arena_size: tile_pixels(screen) * 81.0,
  }
}
