import ../helpers/boxes { window_of }
import ../helpers/driver { Driver }
import ../rules/journey { Journey, Tally, hideout_at }

const screen = window_of(1_200, 800)

test "the title shows the whole sponge in its place, however deep she is" {
  depth = each(0, 1, 9, 700)
  whole = shot_of(Driver.at_title(depth).game, screen).ancestor(depth).rect
  expect (whole.corner() - Vector { x: 576.0, y: 112.0 }).length() < 0.01
  expect whole.width().is_near(576.0, 0.01)
}

test "in play, a tile is the same size on the screen at every depth" {
  game = Driver.in_descent(each(0, 1, 9, 700)).game
  expect (shot_of(game, screen).ancestor(0).rect.width() / 81.0).is_near(37.68, 0.01)
}
