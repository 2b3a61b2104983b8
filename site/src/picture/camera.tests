import ../helpers/boxes { window_of }
import ../helpers/driver { Driver }
import ../rules/bot
import ../rules/runner { Input }
import ./cast

const screen = window_of(1_200, 800)

test "the title shows the whole sponge in its place, however deep she is" {
  depth = each(0, 1, 9, 700)
  whole = shot_of(Driver.at_title(depth).game, screen).ancestor(depth).rect
  expect (whole.corner() - Vector { x: 576.0, y: 112.0 }).length() < 0.01
  expect whole.width().is_near(576.0, 0.01)
}

test "in play, a tile is the same size on the screen at every depth" {
  game = Driver.in_descent(each(0, 1, 9, 700)).game
  expect (shot_of(game, screen).ancestor(0).rect.width() / 81.0).is_near(37.68, 0.01)
}

const sideways_phone = window_of(568, 320)

// The part of the arena that a sideways phone shows, in tiles.
fn in_view(game: Game) -> Rect {
  cast.view_of(shot_of(game, sideways_phone).ancestor(0).rect, sideways_phone)
}

test "after a catch beside the ninth checkpoint, the view is at her last drop before she is" {
  set_time_limit(120s)
  var driver = if each(false, true) { Driver.in_race(8, none) } else { Driver.in_descent(8) }
  driver.gather(6, more_ticks: 30)
  driver.stand_until_caught()
  last_drop = Vector { x: 10.5, y: 10.5 }
  expect driver.game.pose.at.y - last_drop.y > 14.0
  for ticks in 1..=70 {
    driver.show_frame(10.0)
    if ticks >= 40 {
      expect (in_view(driver.game).center() - last_drop).length() <= 2.0
    }
  }

  expect driver.game.pose.at == last_drop
}

test "the bit under the ninth level's fifth drop shows 0.3 seconds before she's back above it" {
  set_time_limit(120s)
  var driver = Driver.in_descent(8)
  driver.gather(5)
  driver.stand_until_caught()
  expect driver.level().clock == 1_328
  bit = square_around(Vector { x: 10.5, y: 13.5 }, 3.0)
  for ticks in 1..=70 {
    driver.show_frame(10.0)
    view = in_view(driver.game)
    if ticks >= 40 {
      expect view.has(bit.corner()) and view.has(bit.corner() + Vector { x: 3.0, y: 3.0 })
    }
  }

  // Nothing shields her, so the bit has her at the tick that it always did.
  driver.stand_until_caught()
  expect driver.level().clock == 1_428
}

// The rules are played on to find this, so that it owes nothing to the camera's own idea of it.
fn where_she_comes_back(take level: Level) -> Vector {
  while not level.tick(Input {}).has(:returned) {}
  in_tiles(level.runner.at)
}

// Watches a catch to its end. R is pressed once `retry_ms` of it have gone by.
fn expect_catch_and_return_in_view(take driver: Driver, frame_ms: F64, retry_ms: F64?) {
  (caught_at, caught_clock) = (driver.game.pose.at, driver.level().clock)
  var place = where_she_comes_back(driver.level())
  while driver.level().state != :running {
    if retry_ms is some(ms) and F64(driver.level().clock - caught_clock) * 10.0 >= ms {
      driver.game.retry()
      place = where_she_comes_back(driver.level())
    }

    driver.show_frame(frame_ms)
    (ticks, view) = (driver.level().clock - caught_clock, in_view(driver.game))
    if ticks <= 20 { expect view.grown(-2.0).has(caught_at) }
    if ticks >= 40 { expect (view.center() - place).length() <= 2.0 }
  }
}

// She's caught where she stops, which is at a drop or well on her way to the next.
test "any catch is seen, and from 0.4 seconds on so is the place where she'll come back" {
  set_time_limit(240s)
  depth = each(1..12)
  var played = Driver.in_descent(depth), catches = 0
  moves = bot.moves_through(played.level())
  for number, move in moves {
    if number % 6 == 0 {
      var driver = Driver { game: played.game }
      driver.stand_until_caught()
      if driver.game.scene != :playing { break }
      catches += 1
      for (frame_ms, retry_ms) in [
        (7.0, none), (16.7, none), (100.0, none), (16.7, some(0.0)), (16.7, some(300.0)),
        (100.0, some(600.0)), (10.0, some(690.0)),
      ] {
        expect_catch_and_return_in_view(copy driver, frame_ms, retry_ms)
      }
    }

    played.make_moves([move])
  }

  expect catches >= 2
}
