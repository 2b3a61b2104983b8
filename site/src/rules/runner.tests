// This is the floor of a room that covers tiles 9 to 17 in both directions.
fn in_hall() -> Runner { Runner.standing_in(Block { x: 4, y: 5 }) }

const floor_y = 180_000 - 3_600

// Returns the greatest height above the hall's floor that she reaches.
fn hold(edit runner: Runner, input: Input, ticks: Int) -> Int {
  var highest = 0
  for _ in 0..ticks {
    _ = runner.step(:thick, input)
    highest = max(highest, floor_y - runner.at.y)
  }

  highest
}

test "she stands still on the floor" {
  var runner = in_hall()
  _ = hold(edit runner, Input {}, 100)
  expect runner.at == Point { x: 135_000, y: floor_y }
}

test "she runs seven tiles a second, and stops flush against a wall" {
  var runner = in_hall()
  _ = hold(edit runner, Input { steer: -1 }, 10)
  before = runner.at.x
  _ = hold(edit runner, Input { steer: -1 }, 10)
  expect before - runner.at.x == 7_000
  _ = hold(edit runner, Input { steer: -1 }, 100)
  expect runner.at.x == 92_500 and runner.facing == :left
}

test "a held jump rises nearly two tiles, and a tap about half of that" {
  is_held = each(true, false)
  var runner = in_hall()
  expect runner.step(:thick, Input { presses_jump: true, holds_jump: true }) == :jumped
  highest = hold(edit runner, Input { holds_jump: is_held }, 100)
  expect highest / 1_000 == if is_held { 18 } else { 9 }
  expect runner.at.y == floor_y
}

test "she can't jump off thin air, but a press just before she lands is remembered" {
  var runner = Runner { at: Point { x: 135_000, y: floor_y - 30_000 } }
  expect runner.step(:thick, Input { presses_jump: true }) is none
  while runner.at.y < floor_y - 5_000 { _ = runner.step(:thick, Input {}) }
  _ = runner.step(:thick, Input { presses_jump: true })
  while not runner.is_grounded(:thick) { _ = runner.step(:thick, Input {}) }
  expect runner.step(:thick, Input {}) == :jumped
}

test "jumping again and again at one wall climbs it to the ceiling" {
  steer = each(-1, 1)
  var runner = in_hall(), highest = 0
  _ = hold(edit runner, Input { steer }, 100)
  for _ in 0..7 {
    _ = runner.step(:thick, Input { steer, presses_jump: true, holds_jump: true })
    highest = max(highest, hold(edit runner, Input { steer, holds_jump: true }, 44))
  }

  expect highest == 90_000 - 7_200
}

test "leaning on a wall slows her fall" {
  var leaning = Runner { at: Point { x: 92_500, y: 100_000 } }
  var falling = copy leaning
  _ = hold(edit leaning, Input { steer: -1 }, 50)
  _ = hold(edit falling, Input {}, 50)
  expect leaning.speed_y == 280 and falling.speed_y == 1_700
}
