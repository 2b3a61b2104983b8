// Frames, scenes and the timing of a run.
import ./controls { Controls }
import ./helpers/boxes { window_of }
import ./helpers/driver { Driver, tile_of }
import ./rules/bot
import ./rules/recording { idle_run }

// The run that she would have if her level ended here.
pub fn run_so_far(game: Game) -> Run { game.recording.finish(game.journey.depth()) }

test "the same buttons held for the same time go the same way at any frame rate" {
  frame_ms = each(4.0, 12.5, 20.0, 100.0)
  var driver = Driver.in_descent(0), controls = Controls()
  controls.hold(:finger(1), [:arrow(:right), :jump])
  for _ in 0..(300.0 / frame_ms).to_int_clamped() {
    _ = driver.game.advance(frame_ms, () => controls.next_input())
  }

  // In 30 ticks she rises 1,100 + 1,066 + … + 114 units. She runs 90, then 145, 200 and so on up to
  // 695, and then 700 for the last 18.
  expect driver.level().runner.at.y == 176_400 - 18_210
  expect driver.level().runner.at.x == 105_000 + 4_710 + 12_600
}

test "a frame after a long absence moves the game on by a tenth of a second" {
  var driver = Driver.in_descent(0)
  driver.show_frame(60_000.0)
  expect driver.game.journey.tally.ticks == 10
}

test "the level's countdown doesn't run until the camera has arrived" {
  var driver = Driver.at_title(0)
  driver.let_pass(5.0)
  driver.game.dive()
  driver.let_pass(1.4)
  expect driver.game.scene == :diving and driver.level().clock == 0
  driver.let_pass(0.2)
  expect driver.game.scene == :playing
}

test "a checkpoint shrinks her to a third, and then the next level begins" {
  var driver = Driver.in_descent(0)
  driver.reach_checkpoint()
  expect driver.game.journey.depth() == 1 and driver.game.runner_scale() == 3.0
  driver.let_pass(1.5)
  expect driver.game.scene == :playing and driver.game.runner_scale() == 1.0
}

test "every ninth checkpoint is followed by the zoom out, and she can then go on down" {
  depth = each(8, 17)
  var driver = Driver.in_descent(depth)
  driver.reach_checkpoint()
  driver.let_pass(1.5)
  expect driver.game.scene == :revealing
  driver.let_pass(30.0)
  expect driver.game.scene == :revealed
  driver.game.dive()
  driver.let_pass(6.1)
  expect driver.game.scene == :playing and driver.game.journey.depth() == depth + 1
}

// This takes bare ticks, since in a whole frame the camera would also move on after her.
test "the picture doesn't jump as she shrinks" {
  var game = Driver.in_descent(1).game
  inputs = bot.inputs_through(game.journey.level)
  var before = copy game
  for input in inputs {
    if game.scene != :playing { break }
    before = game
    _ = game.tick(input)
  }

  screen = window_of(900, 600)
  was = camera.shot_of(before, screen).ancestor(0).rect
  now = camera.shot_of(game, screen).ancestor(1).rect
  expect game.journey.depth() == 2
  expect (now.corner() - was.corner()).length() < 0.001 and now.width().is_near(was.width(), 0.001)
}

test "each level's run is timed from its own countdown, with catches and without zooms" {
  var driver = Driver.at_title(0, tally: Tally { ticks: 9_000 })
  driver.game.dive()
  driver.let_pass(1.5)
  driver.reach_checkpoint()
  first = driver.last_run()
  expect first.depth == 0 and first.ticks == driver.game.journey.tally.ticks - 9_000

  while driver.game.journey.tally.catches == 0 or driver.level().state != :running {
    driver.let_pass(0.02)
  }

  driver.reach_checkpoint()
  second = driver.last_run()
  expect second.depth == 1 and first.ticks + second.ticks == driver.game.journey.tally.ticks - 9_000
  expect second.ticks > 795 and second.steps()?.size == second.ticks
}

test "with the same buttons, a race plays just as the descent did, ghost or no ghost" {
  set_time_limit(120s)
  depth = each(0..11)
  var descent = Driver.in_descent(depth)
  descent.make_moves(List.filled(40, Input {}))
  descent.retry_and_finish()
  run = descent.last_run()
  for best in [none, some(run), some(idle_run(depth, 900))] {
    var race = Driver.in_race(depth, best)
    for step in run.steps() else panic("the run has no steps") { race.take_step(step) }

    // The two differ only in the last tick, when the descent goes on to its next level.
    expect race.levels[..run.ticks - 1] == descent.levels[..run.ticks - 1]
    expect race.game.last_run == run
  }
}

test "at a race's checkpoint she doesn't shrink, the clock stops, and no ending follows" {
  var driver = Driver.in_race(8, none)
  driver.reach_checkpoint()
  driver.let_pass(40.0)
  expect driver.game.scene == :finished
    and driver.game.journey.depth() == 8
    and driver.game.runner_scale() == 1.0
  expect driver.game.last_run?.ticks == driver.level().clock
  expect tile_of(driver.game.runner_at()) == driver.level().course.checkpoint.center()
}
