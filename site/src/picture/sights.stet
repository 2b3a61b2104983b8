// The places on the screen that nothing may hide.
import ../game { Game }
import ./camera
import ./cast
import ./dangers
import ./geometry { Rect, square_around }
import ./goals

const near_tiles = 6.0

// A pocket's brackets and the checkpoint's frame are this far outside their tile.
const rim_tiles = 0.25

// These are the dangers and goals that are near her, and the badge that points to a far one.
pub fn of(game: Game, screen: Rect) -> List<Rect> {
  if game.is_at_end() { return [] }
  (level, her) = (game.journey.level, game.runner_at())
  var found = level.dangers().filter(it => it.1 is not :clear).map(it => dangers.open_part(it.0))
  for goal in level.drops_left + [level.course.checkpoint] { found.push(dangers.open_part(goal)) }
  found.retain(rect => (rect.nearest_to(her) - her).length() <= near_tiles)

  arena = camera.shot_of(game, screen).ancestor(0).rect
  if goals.pointer_at(level, cast.view_of(arena, screen)) is some(badge) {
    found.push(square_around(badge, 1.0))
  }

  tile = arena.width() / 81.0
  found.map(rect => {
    size = rect.grown(rim_tiles + game.effects.shake).width()
    square_around(arena.corner() + rect.center() * tile, size * tile)
  })
}
