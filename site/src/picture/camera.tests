import ../helpers/boxes { window_of }
import ../rules/journey { Journey, Tally, hideout_at }

const screen = window_of(1_200, 800)

fn game_at(depth: Size) -> Game { Game(Journey(hideout_at(depth), Tally {})) }

test "the title shows the whole sponge in its place, however deep she is" {
  depth = each(0, 1, 9, 700)
  whole = shot_of(game_at(depth), screen).ancestor(depth).rect
  expect (whole.corner() - Vector { x: 576.0, y: 112.0 }).length() < 0.01
  expect whole.width().is_near(576.0, 0.01)
}

test "in play, a tile is the same size on the screen at every depth" {
  var game = game_at(each(0, 1, 9, 700))
  game.dive()
  game.finish_scene()
  expect (shot_of(game, screen).ancestor(0).rect.width() / 81.0).is_near(37.68, 0.01)
}
