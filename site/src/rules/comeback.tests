// Where a catch puts her, in the real levels. Places are in tiles from the middle of her first
// room.
import ./hazards
import ./body { Point }
import ./bot
import ./journey { Journey, Tally, hideout_at }
import ./runner { Input, Runner }

fn in_level(number: Size) -> Journey { Journey(hideout_at(number - 1), Tally {}) }

fn place(journey: Journey, right: Int, down: Int) -> Point {
  room = journey.hideout.room
  Point {
    x: room.x * 30_000 + 15_000 + right * 10_000,
    y: room.y * 30_000 + 15_000 + down * 10_000,
  }
}

fn gather_next(edit journey: Journey) {
  for input in bot.inputs_through(journey.level) {
    if journey.tick(input).any(event => event is :gathered(_)) { return }
  }

  panic("there was no drop left")
}

fn wait_for_a_catch(edit journey: Journey) {
  while not journey.tick(Input {}).has(:was_caught) {}
}

// She stands still until she's caught, and comes back 0.7 seconds later.
fn get_caught(edit journey: Journey) {
  catches = journey.tally.catches
  wait_for_a_catch(edit journey)
  (clock, ticks) = (journey.level.clock, journey.tally.ticks)
  while not journey.tick(Input {}).has(:returned) {}
  expect journey.level.clock == clock + 70 and journey.level.walls() == :drilled
  expect journey.tally == Tally { ticks: ticks + 70, catches: catches + 1 }
}

fn expect_at_drop(journey: Journey, right: Int, down: Int, gathered: Size) {
  expect journey.level.runner == Runner { at: place(journey, right, down) }
  expect journey.level.drill == hazards.Drill { at: place(journey, right - 9, down - 4) }
  expect journey.level.gathered() == gathered
}

fn expect_at_start(journey: Journey, gathered: Size) {
  expect journey.level.runner == Runner { at: place(journey, 0, 0).toward(:down, 11_400) }
  expect journey.level.drill == hazards.Drill { at: place(journey, -9, -4) }
  expect journey.level.gathered() == gathered
}

test "in the second level, she comes back at each drop in turn, or at the start after R" {
  var journey = in_level(2)
  get_caught(edit journey)
  expect_at_start(journey, 0)

  gather_next(edit journey)
  get_caught(edit journey)
  expect_at_drop(journey, 0, 9, 1)

  // She gathers the drop in the small room, and dashes back into the big hole to be caught.
  gather_next(edit journey)
  while journey.level.runner.at.x < place(journey, -4, 9).x {
    _ = journey.tick(Input { aim: :right, presses_dash: true })
  }

  for _ in 0..2 {
    get_caught(edit journey)
    expect_at_drop(journey, -9, 9, 2)
  }

  journey.retry()
  expect_at_start(journey, 2)
  get_caught(edit journey)
  expect_at_start(journey, 2)

  gather_next(edit journey)
  get_caught(edit journey)
  expect_at_drop(journey, -18, 9, 3)

  gather_next(edit journey)
  get_caught(edit journey)
  expect_at_drop(journey, -30, 6, 4)

  for input in bot.inputs_through(journey.level) { _ = journey.tick(input) }
  journey.shrink()
  get_caught(edit journey)
  expect journey.depth() == 2
  expect_at_start(journey, 0)
}

test "back in the middle of the big hole she falls to its floor, and can dash before she lands" {
  var falling = in_level(2)
  gather_next(edit falling)
  get_caught(edit falling)
  var dashing = copy falling
  for _ in 0..60 { _ = falling.tick(Input {}) }
  expect falling.level.runner.at == place(falling, 0, 13).toward(:down, 1_400)

  for _ in 0..30 { _ = dashing.tick(Input {}) }
  expect not dashing.level.runner.is_grounded(:drilled)
  expect dashing.tick(Input { presses_dash: true }) == [:moved(:dashed)]
}

test "in the seventh level, the drop in a bit's square leaves the earlier place standing" {
  var journey = in_level(7)
  for _ in 0..2 { gather_next(edit journey) }
  get_caught(edit journey)
  expect_at_drop(journey, 0, -9, 2)

  gather_next(edit journey)
  get_caught(edit journey)
  expect_at_drop(journey, 0, -27, 3)
}

test "R during a catch doesn't hurry it, and she then comes back at the start" {
  var journey = in_level(2)
  gather_next(edit journey)
  wait_for_a_catch(edit journey)
  retry_at = each(0, 35, 69)
  for tick in 0..70 {
    if tick == retry_at { journey.retry() }
    expect journey.tick(Input {}).has(:returned) == (tick == 69)
  }

  expect_at_start(journey, 1)
}

// She may come back above a bit, so this checks that no such place is a trap.
test "after a catch at any drop, the level can be finished without another" {
  set_time_limit(120s)
  var journey = in_level(each(2..=12))
  while not journey.level.drops_left.is_empty() {
    gather_next(edit journey)
    get_caught(edit journey)
    expect bot.solve(journey.level) is not none
  }
}
