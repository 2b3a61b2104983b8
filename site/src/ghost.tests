// The ghost: its place at every tick, and then how it looks on the page.
import json
import test_tabs { wait }
import ./game { Game, run_so_far }
import ./helpers/driver { Driver, tile_of }
import ./helpers/opening { open_at, playing_at, start_level }
import ./helpers/pixels { color, ghost_strides, is_pale }
import ./helpers/races { start_race, store_run }
import ./helpers/routes { follow, route_of }
import ./picture/geometry { Vector }
import ./rules/body { Point }
import ./rules/bot
import ./rules/recording { idle_run }
import ./rules/runner { Input }

fn ghost_place(game: Game) -> Vector? {
  ghost = try game.ghost
  if ghost.is_in_sight() { ghost.pose.at } else { none }
}

// In the second level she's caught at the start, gathers a drop, and is caught again. She comes
// back at the drop, goes back to the start, and then finishes.
fn eventful_run() -> Driver {
  var first = Driver.in_descent(1)
  first.make_moves(List.filled(40, Input {}))
  expect first.game.journey.tally.catches == 1
  for move in bot.moves_through(first.level()) {
    if first.level().gathered() == 0 { first.make_moves([move]) }
  }

  first.stand_until_caught()
  first.retry_and_finish()
  expect first.places.has(Vector { x: 67.5, y: 67.5 })
  first
}

test "the ghost makes a whole run with its catches and its retry, and touches nothing of hers" {
  first = eventful_run()
  run = first.last_run()
  expect run.ticks == first.places.size and first.places.count(it => it is none) == 2 * 70 + 1

  var race = Driver.in_race(1, run), alone = Driver.in_descent(1)
  checkpoint = race.level().course.checkpoint.center()
  for clock in 1..run.ticks + 50 {
    expect race.stand() == alone.stand()
    expect race.game.journey == alone.game.journey
      and race.game.effects.sparks == alone.game.effects.sparks
    expect (race.game.ghost?.journey.level.runner.at.tile() == checkpoint) == (clock >= run.ticks)
    if clock < run.ticks { expect ghost_place(race.game) == first.places[clock - 1] }

    // It's drawn passing through the last wall, like any other, for a tenth of a second.
    if clock == run.ticks + 9 { expect ghost_place(race.game).map(tile_of) == checkpoint }
    if clock >= run.ticks + 10 { expect ghost_place(race.game) is none }
  }

  expect race.level().gathered() == 0
}

// The page saved this when every catch sent her to the start. In the second level she gathers a
// drop, waits in the big hole to be caught, and then goes from her first room to the checkpoint.
const older_best = `{"depth":1,"ticks":1683,"checksum":1569314413,"packed":"`
  + "ABSnAaETEBSnAaETECinAaETEBQgFAAoIBTUAdAT1AHQExD/EP8Q/xCv1AHQEzQBMBM0ATAT1AHQEzQBMBPUAdATNAEw"
  + "EzQBMBM0ATATpwGhEzQBMBM0ATATABQ0ATATACgTARETARQTARETARQDAQEnpwGhE4QBgAI="
  + `"}`

test "an older best's ghost goes back to the start as she did, and finishes in its time" {
  run = json.try_decode<Run>(older_best) else panic("the saved run wasn't read")
  var race = Driver.in_race(1, run)
  ghost_at = List.filled_by(run.ticks, _ => {
    race.stand()
    race.game.ghost?.journey.level else panic("there's no ghost")
  })

  expect ghost_at[1_141].state == :caught(70) and ghost_at[1_141].gathered() == 1
  expect ghost_at[1_211].runner.at == Point { x: 675_000, y: 596_400 }
  expect ghost_at[1_647].runner.at == Point { x: 373_925, y: 653_418 }
  expect ghost_at.find_where(level => level.state == :escaped) == 1_682
}

test "whatever is pressed, the ghost is where she was at every tick" (stretches: List<(Step, u8)>) {
  set_time_limit(120s)
  var first = Driver.in_descent(0)
  for (step, ticks) in stretches[..min(stretches.size, 12)] {
    first.take_step(step)
    for _ in 0..ticks % 40 { first.take_step(Step { input: step.input }) }
  }

  var race = Driver.in_race(0, first.game.last_run else run_so_far(first.game))
  for place in first.places[..max(first.places.size - 1, 0)] {
    race.stand()
    expect ghost_place(race.game) == place
  }
}

test "in a race she comes back at her drop just as in the descent, even beside an older ghost" {
  moves = bot.moves_through(Driver.in_descent(1).level())
  older = json.try_decode<Run>(older_best)
  levels = [Driver.in_descent(1), Driver.in_race(1, none), Driver.in_race(1, older)].map(start => {
    var driver = start
    driver.make_moves(moves[..15] + List.filled(50, Input {}))
    driver.levels
  })

  expect levels[0][1_210].state == :caught(1)
  expect levels[0][1_211].runner.at == Point { x: 675_000, y: 675_000 }
  expect levels[1] == levels[0] and levels[2] == levels[0]
}

test "the ghost of a run with R pressed during a catch comes back at the start, as she did" {
  var first = Driver.in_descent(1)
  moves = bot.moves_through(first.level())
  first.make_moves(moves[..15])
  first.stand_until_caught()
  first.press_retry()
  first.make_moves(List.filled(4, Input {}))
  expect first.places[1_211] == Vector { x: 67.5, y: 59.64 }

  var race = Driver.in_race(1, run_so_far(first.game))
  for place in first.places {
    race.stand()
    expect ghost_place(race.game) == place
  }
}

test "a best of five minutes has a ghost, and one of a tick more has none" {
  expect Driver.in_race(0, idle_run(0, 30_000)).game.ghost is not none
  expect Driver.in_race(0, idle_run(0, 30_001)).game.ghost is none
}

test "an equal time leaves the first ghost, and a better one brings its own" with test_tabs {
  set_time_limit(240s)
  tab = playing_at(0)
  follow(tab, route_of(650, 1), () => {})
  tab.click("Pause")
  start_race(tab, 1)
  expect ghost_strides(tab) == [1]
  for (ticks, strides, ghost) in [(650, 2, 1), (600, 3, 3)] {
    tab.press("r")
    follow(tab, route_of(ticks, strides), () => {})
    tab.click("Race again")
    expect ghost_strides(tab) == [ghost]
  }
}

test "the descent shows no ghost" with test_tabs {
  tab = playing_at(0)
  store_run(tab, route_of(650, 1).run())
  tab.reload()
  start_level(tab)
  expect ghost_strides(tab) == []
}

test "the ghost hides neither her nor a warning" with test_tabs {
  set_time_limit(120s)
  tab = open_at(1)
  store_run(tab, idle_run(1, 2_000))
  start_race(tab, 2)
  wait(1s)
  coat = color(tab, 0.0, 0.08)
  expect (coat.r, coat.g, coat.b) == (255, 250, 240)

  // She steps to the wall, 1.25 tiles away, which shows that it was there.
  tab.key_down("left")
  wait(2s)
  expect is_pale(color(tab, 1.25, 0.08))

  // At 6.7 s the drill's mark has all but filled her room, and its red is over the ghost.
  wait(3_700ms)
  (over_ghost, beside_it) = (color(tab, 1.25, 0.08), color(tab, 2.0, 0.08))
  expect over_ghost.r > over_ghost.b + 60 and over_ghost.b > beside_it.b + 30
}
