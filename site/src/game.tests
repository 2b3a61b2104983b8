import json
import ./controls { Controls }
import ./helpers/boxes { window_of }
import ./helpers/driver { Driver }
import ./picture/cast
import ./picture/geometry { Rect, square_around }
import ./picture/sights
import ./rules/arena { Tile }
import ./rules/body { Point }
import ./rules/bot
import ./rules/journey { hideout_at }
import ./rules/level { Level }
import ./rules/recording { Step, idle_run }

test "the same buttons held for the same time go the same way at any frame rate" {
  frame_ms = each(4.0, 12.5, 20.0, 100.0)
  var driver = Driver.in_descent(0), controls = Controls()
  controls.hold(:finger(1), [:arrow(:right), :jump])
  for _ in 0..(300.0 / frame_ms).to_int_clamped() {
    _ = driver.game.advance(frame_ms, () => controls.next_input())
  }

  // In 30 ticks she rises 1,100 + 1,066 + … + 114 units. She runs 90, then 145, 200 and so on up to
  // 695, and then 700 for the last 18.
  expect driver.level().runner.at.y == 176_400 - 18_210
  expect driver.level().runner.at.x == 105_000 + 4_710 + 12_600
}

test "a frame after a long absence moves the game on by a tenth of a second" {
  var driver = Driver.in_descent(0)
  driver.show_frame(60_000.0)
  expect driver.game.journey.tally.ticks == 10
}

test "the level's countdown doesn't run until the camera has arrived" {
  var driver = Driver.at_title(0)
  driver.let_pass(5.0)
  driver.game.dive()
  driver.let_pass(1.4)
  expect driver.game.scene == :diving and driver.level().clock == 0
  driver.let_pass(0.2)
  expect driver.game.scene == :playing
}

test "a checkpoint shrinks her to a third, and then the next level begins" {
  var driver = Driver.in_descent(0)
  driver.reach_checkpoint()
  expect driver.game.journey.depth() == 1 and driver.game.runner_scale() == 3.0
  driver.let_pass(1.5)
  expect driver.game.scene == :playing and driver.game.runner_scale() == 1.0
}

test "every ninth checkpoint is followed by the zoom out, and she can then go on down" {
  depth = each(8, 17)
  var driver = Driver.in_descent(depth)
  driver.reach_checkpoint()
  driver.let_pass(1.5)
  expect driver.game.scene == :revealing
  driver.let_pass(30.0)
  expect driver.game.scene == :revealed
  driver.game.dive()
  driver.let_pass(6.1)
  expect driver.game.scene == :playing and driver.game.journey.depth() == depth + 1
}

// This takes bare ticks, since in a whole frame the camera would also move on after her.
test "the picture doesn't jump as she shrinks" {
  var game = Driver.in_descent(1).game
  inputs = bot.inputs_through(game.journey.level)
  var before = copy game
  for input in inputs {
    if game.scene != :playing { break }
    before = game
    _ = game.tick(input)
  }

  screen = window_of(900, 600)
  was = camera.shot_of(before, screen).ancestor(0).rect
  now = camera.shot_of(game, screen).ancestor(1).rect
  expect game.journey.depth() == 2
  expect (now.corner() - was.corner()).length() < 0.001 and now.width().is_near(was.width(), 0.001)
}

test "each level's run is timed from its own countdown, with catches and without zooms" {
  var driver = Driver.at_title(0, tally: Tally { ticks: 9_000 })
  driver.game.dive()
  driver.let_pass(1.5)
  driver.reach_checkpoint()
  first = driver.last_run()
  expect first.depth == 0 and first.ticks == driver.game.journey.tally.ticks - 9_000

  while driver.game.journey.tally.catches == 0 or driver.level().state != :running {
    driver.let_pass(0.02)
  }

  driver.reach_checkpoint()
  second = driver.last_run()
  expect second.depth == 1 and first.ticks + second.ticks == driver.game.journey.tally.ticks - 9_000
  expect second.ticks > 795 and second.steps()?.size == second.ticks
}

fn ghost_place(game: Game) -> Vector? {
  ghost = try game.ghost
  if ghost.is_in_sight() { ghost.pose.at } else { none }
}

fn tile_of(at: Vector) -> Tile {
  Tile { x: at.x.floor().to_int_clamped(), y: at.y.floor().to_int_clamped() }
}

// In the second level she's caught at the start, gathers a drop, and is caught again. She comes
// back at the drop, goes back to the start, and then finishes.
fn eventful_run() -> Driver {
  var first = Driver.in_descent(1)
  first.make_moves(List.filled(40, Input {}))
  expect first.game.journey.tally.catches == 1
  for move in bot.moves_through(first.level()) {
    if first.level().gathered() == 0 { first.make_moves([move]) }
  }

  first.stand_until_caught()
  first.retry_and_finish()
  expect first.places.has(Vector { x: 67.5, y: 67.5 })
  first
}

test "the ghost makes a whole run with its catches and its retry, and touches nothing of hers" {
  first = eventful_run()
  run = first.last_run()
  expect run.ticks == first.places.size and first.places.count(it => it is none) == 2 * 70 + 1

  var race = Driver.in_race(1, run), alone = Driver.in_descent(1)
  checkpoint = race.level().course.checkpoint.center()
  for clock in 1..run.ticks + 50 {
    expect race.stand() == alone.stand()
    expect race.game.journey == alone.game.journey
      and race.game.effects.sparks == alone.game.effects.sparks
    expect (race.game.ghost?.journey.level.runner.at.tile() == checkpoint) == (clock >= run.ticks)
    if clock < run.ticks { expect ghost_place(race.game) == first.places[clock - 1] }

    // It's drawn passing through the last wall, like any other, for a tenth of a second.
    if clock == run.ticks + 9 { expect ghost_place(race.game).map(tile_of) == checkpoint }
    if clock >= run.ticks + 10 { expect ghost_place(race.game) is none }
  }

  expect race.level().gathered() == 0
}

// The page saved this when every catch sent her to the start. In the second level she gathers a
// drop, waits in the big hole to be caught, and then goes from her first room to the checkpoint.
const older_best = `{"depth":1,"ticks":1683,"checksum":1569314413,"packed":"`
  + "ABSnAaETEBSnAaETECinAaETEBQgFAAoIBTUAdAT1AHQExD/EP8Q/xCv1AHQEzQBMBM0ATAT1AHQEzQBMBPUAdATNAEw"
  + "EzQBMBM0ATATpwGhEzQBMBM0ATATABQ0ATATACgTARETARQTARETARQDAQEnpwGhE4QBgAI="
  + `"}`

test "an older best's ghost goes back to the start as she did, and finishes in its time" {
  run = json.try_decode<Run>(older_best) else panic("the saved run wasn't read")
  var race = Driver.in_race(1, run)
  ghost_at = List.filled_by(run.ticks, _ => {
    race.stand()
    race.game.ghost?.journey.level else panic("there's no ghost")
  })

  expect ghost_at[1_141].state == :caught(70) and ghost_at[1_141].gathered() == 1
  expect ghost_at[1_211].runner.at == Point { x: 675_000, y: 596_400 }
  expect ghost_at[1_647].runner.at == Point { x: 373_925, y: 653_418 }
  expect ghost_at.find_where(level => level.state == :escaped) == 1_682
}

test "whatever is pressed, the ghost is where she was at every tick" (stretches: List<(Step, u8)>) {
  set_time_limit(120s)
  var first = Driver.in_descent(0)
  for (step, ticks) in stretches[..min(stretches.size, 12)] {
    first.take_step(step)
    for _ in 0..ticks % 40 { first.take_step(Step { input: step.input }) }
  }

  var race = Driver.in_race(0, first.game.last_run else first.game.recording.finish(0))
  for place in first.places[..max(first.places.size - 1, 0)] {
    race.stand()
    expect ghost_place(race.game) == place
  }
}

test "with the same buttons, a race plays just as the descent did, ghost or no ghost" {
  set_time_limit(120s)
  depth = each(0..11)
  var descent = Driver.in_descent(depth)
  descent.make_moves(List.filled(40, Input {}))
  descent.retry_and_finish()
  run = descent.last_run()
  for best in [none, some(run), some(idle_run(depth, 900))] {
    var race = Driver.in_race(depth, best)
    for step in run.steps() else panic("the run has no steps") { race.take_step(step) }

    // The two differ only in the last tick, when the descent goes on to its next level.
    expect race.levels[..run.ticks - 1] == descent.levels[..run.ticks - 1]
    expect race.game.last_run == run
  }
}

test "in a race she comes back at her drop just as in the descent, even beside an older ghost" {
  moves = bot.moves_through(Driver.in_descent(1).level())
  older = json.try_decode<Run>(older_best)
  levels = [Driver.in_descent(1), Driver.in_race(1, none), Driver.in_race(1, older)].map(start => {
    var driver = start
    driver.make_moves(moves[..15] + List.filled(50, Input {}))
    driver.levels
  })

  expect levels[0][1_210].state == :caught(1)
  expect levels[0][1_211].runner.at == Point { x: 675_000, y: 675_000 }
  expect levels[1] == levels[0] and levels[2] == levels[0]
}

test "the ghost of a run with R pressed during a catch comes back at the start, as she did" {
  var first = Driver.in_descent(1)
  moves = bot.moves_through(first.level())
  first.make_moves(moves[..15])
  first.stand_until_caught()
  first.press_retry()
  first.make_moves(List.filled(4, Input {}))
  expect first.places[1_211] == Vector { x: 67.5, y: 59.64 }

  var race = Driver.in_race(1, first.game.recording.finish(1))
  for place in first.places {
    race.stand()
    expect ghost_place(race.game) == place
  }
}

test "at a race's checkpoint she doesn't shrink, the clock stops, and no ending follows" {
  var driver = Driver.in_race(8, none)
  driver.reach_checkpoint()
  driver.let_pass(40.0)
  expect driver.game.scene == :finished
    and driver.game.journey.depth() == 8
    and driver.game.runner_scale() == 1.0
  expect driver.game.last_run?.ticks == driver.level().clock
  expect tile_of(driver.game.runner_at()) == driver.level().course.checkpoint.center()
}

test "a best of five minutes has a ghost, and one of a tick more has none" {
  expect Driver.in_race(0, idle_run(0, 30_000)).game.ghost is not none
  expect Driver.in_race(0, idle_run(0, 30_001)).game.ghost is none
}

const sideways_phone = window_of(568, 320)

// The part of the arena that a sideways phone shows, in tiles.
fn in_view(game: Game) -> Rect {
  cast.view_of(camera.shot_of(game, sideways_phone).ancestor(0).rect, sideways_phone)
}

test "after a catch beside the ninth checkpoint, the view is at her last drop before she is" {
  set_time_limit(120s)
  var driver = if each(false, true) { Driver.in_race(8, none) } else { Driver.in_descent(8) }
  driver.gather(6, more_ticks: 30)
  driver.stand_until_caught()
  last_drop = Vector { x: 10.5, y: 10.5 }
  expect driver.game.pose.at.y - last_drop.y > 14.0
  for ticks in 1..=70 {
    driver.show_frame(10.0)
    if ticks >= 40 {
      expect (in_view(driver.game).center() - last_drop).length() <= 2.0
    }
  }

  expect driver.game.pose.at == last_drop
}

test "the bit under the ninth level's fifth drop shows 0.3 seconds before she's back above it" {
  set_time_limit(120s)
  var driver = Driver.in_descent(8)
  driver.gather(5)
  driver.stand_until_caught()
  expect driver.level().clock == 1_328
  bit = square_around(Vector { x: 10.5, y: 13.5 }, 3.0)
  for ticks in 1..=70 {
    driver.show_frame(10.0)
    view = in_view(driver.game)
    if ticks >= 40 {
      expect view.has(bit.corner()) and view.has(bit.corner() + Vector { x: 3.0, y: 3.0 })
    }
  }

  // Nothing shields her, so the bit has her at the tick that it always did.
  driver.stand_until_caught()
  expect driver.level().clock == 1_428
}

test "while she's caught, words give way to the bits around the place where she'll come back" {
  var driver = Driver.in_descent(8)
  driver.gather(6, more_ticks: 30)
  driver.stand_until_caught()
  for _ in 0..5 { driver.show_frame(100.0) }

  // A bit is jammed three tiles to the left of her drop, and a tile is 23 pixels.
  bit = sideways_phone.center() - Vector { x: 69.0 }
  expect sights.of(driver.game, sideways_phone).any(sight => sight.is_near and sight.rect.has(bit))
}

// The rules are played on to find this, so that it owes nothing to the camera's own idea of it.
fn where_she_comes_back(take level: Level) -> Vector {
  while not level.tick(Input {}).has(:returned) {}
  in_tiles(level.runner.at)
}

// Watches a catch to its end. R is pressed once `retry_ms` of it have gone by.
fn expect_catch_and_return_in_view(take driver: Driver, frame_ms: F64, retry_ms: F64?) {
  (caught_at, caught_clock) = (driver.game.pose.at, driver.level().clock)
  var place = where_she_comes_back(driver.level())
  while driver.level().state != :running {
    if retry_ms is some(ms) and F64(driver.level().clock - caught_clock) * 10.0 >= ms {
      driver.game.retry()
      place = where_she_comes_back(driver.level())
    }

    driver.show_frame(frame_ms)
    (ticks, view) = (driver.level().clock - caught_clock, in_view(driver.game))
    if ticks <= 20 { expect view.grown(-2.0).has(caught_at) }
    if ticks >= 40 { expect (view.center() - place).length() <= 2.0 }
  }
}

// She's caught where she stops, which is at a drop or well on her way to the next.
test "any catch is seen, and from 0.4 seconds on so is the place where she'll come back" {
  set_time_limit(240s)
  depth = each(1..12)
  var played = Driver.in_descent(depth), catches = 0
  moves = bot.moves_through(played.level())
  for number, move in moves {
    if number % 6 == 0 {
      var driver = Driver { game: played.game }
      driver.stand_until_caught()
      if driver.game.scene != :playing { break }
      catches += 1
      for (frame_ms, retry_ms) in [
        (7.0, none), (16.7, none), (100.0, none), (16.7, some(0.0)), (16.7, some(300.0)),
        (100.0, some(600.0)), (10.0, some(690.0)),
      ] {
        expect_catch_and_return_in_view(copy driver, frame_ms, retry_ms)
      }
    }

    played.make_moves([move])
  }

  expect catches >= 2
}
