// The places on the screen that nothing may hide.
import ../game { Game }
import ./camera
import ./cast
import ./dangers
import ./geometry { Rect, Vector, square_around }
import ./goals

const near_tiles = 6.0

// A pocket's brackets and the checkpoint's frame are this far outside their tile.
const rim_tiles = 0.25

pub data Sight { rect: Rect, is_near: Bool }

// These are the dangers and goals, and the badge that points to a far one, which counts as near.
pub fn of(game: Game, screen: Rect) -> List<Sight> {
  if game.is_at_end() { return [] }
  level = game.journey.level

  // While she's caught, what's near the place where she'll come back counts as near her.
  var places: List<Vector> = [game.runner_at()]
  if level.state is :caught(_) { places.push(camera.return_place(level)) }
  dangerous = level.dangers().filter(it => it.1 is not :clear).map(it => it.0)
  var found = (dangerous + level.drops_left + [level.course.checkpoint]).map(block => {
    rect = dangers.open_part(block)
    Sight { rect, is_near: places.any(at => (rect.nearest_to(at) - at).length() <= near_tiles) }
  })

  arena = camera.shot_of(game, screen).ancestor(0).rect
  if goals.pointer_at(level, cast.view_of(arena, screen)) is some(badge) {
    found.push(Sight { rect: square_around(badge, 1.0), is_near: true })
  }

  tile = arena.width() / 81.0
  found.map(sight => {
    size = sight.rect.grown(rim_tiles + game.effects.shake).width()
    Sight { ..sight, rect: square_around(arena.corner() + sight.rect.center() * tile, size * tile) }
  })
}
