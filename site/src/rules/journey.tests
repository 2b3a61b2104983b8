import ./bot

fn finish_level(edit journey: Journey) {
  for input in bot.inputs_through(journey.level) { _ = journey.tick(input) }
  journey.shrink()
}

// The hideout that a player has reached after this many checkpoints.
pub fn hideout_at(depth: Size) -> Hideout {
  var hideout = first_hideout
  for _ in 0..depth { hideout = hideout.shrunk_into(hideout.course().checkpoint) }
  hideout
}

test "each map's start is the room that the checkpoint before it becomes" {
  chapter = each(Chapter.all)
  symbols = course.symbols(chapter.map, chapter.left, chapter.top)
  expect symbols.has((hideout_at(Int(chapter)).room, 'S'))
}

test "a journey goes through the story and on below it, with one round for each level" {
  set_time_limit(120s)
  var journey = Journey(first_hideout, Tally {})
  for depth in 0..12 {
    expect journey.depth() == depth and journey.round() == depth + 3
    expect journey.hideout == Hideout.at(depth)
    finish_level(edit journey)
  }

  expect journey.tally.catches == 0
}

test "she can't shrink before she has reached the checkpoint" {
  var journey = Journey(first_hideout, Tally {})
  journey.shrink()
  expect journey.depth() == 0
}

test "being caught is counted, and choosing to go back isn't" {
  var journey = Journey(hideout_at(1), Tally { ticks: 5, catches: 2 })
  for _ in 0..1_000 { _ = journey.tick(Input {}) }
  journey.retry()
  expect journey.tally == Tally { ticks: 1_005, catches: 3 }
}

// Her height above where she began, at each tick of a jump and a wall-jump.
fn arc_at(depth: Size) -> List<Int> {
  var journey = Journey(hideout_at(depth), Tally {})
  floor = journey.level.runner.at.y
  List.filled_by(150, tick => {
    _ = journey.tick(Input { steer: 1, holds_jump: true, presses_jump: tick % 30 == 0 })
    floor - journey.level.runner.at.y
  })
}

test "a jump is the same two hundred sizes down" {
  expect arc_at(200) == arc_at(1)
  expect arc_at(1).max() == 30_000 - 7_200
}

test "a race begins in the hideout that the descent came to" {
  depth = each(0, 1, 8, 9, 10, 999)
  expect Hideout.at(depth) == hideout_at(depth)
}
