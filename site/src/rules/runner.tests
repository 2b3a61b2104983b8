// This is the floor of a room that covers tiles 9 to 17 in both directions.
fn in_hall() -> Runner { Runner.standing_in(Block { x: 4, y: 5 }) }

const floor_y = 180_000 - 3_600

// Returns the greatest height above the hall's floor that she reaches.
fn hold(edit runner: Runner, input: Input, ticks: Int) -> Int {
  var highest = 0
  for _ in 0..ticks {
    _ = runner.step(:thick, input)
    highest = max(highest, floor_y - runner.at.y)
  }

  highest
}

test "she stands still on the floor" {
  var runner = in_hall()
  _ = hold(edit runner, Input {}, 100)
  expect runner.at == Point { x: 135_000, y: floor_y }
}

test "she runs seven tiles a second, and stops flush against a wall" {
  var runner = in_hall()
  _ = hold(edit runner, Input { steer: -1 }, 10)
  before = runner.at.x
  _ = hold(edit runner, Input { steer: -1 }, 10)
  expect before - runner.at.x == 7_000
  _ = hold(edit runner, Input { steer: -1 }, 100)
  expect runner.at.x == 92_500 and runner.facing == :left
}

test "a held jump rises nearly two tiles, and a tap about half of that" {
  is_held = each(true, false)
  var runner = in_hall()
  expect runner.step(:thick, Input { presses_jump: true, holds_jump: true }) == :jumped
  highest = hold(edit runner, Input { holds_jump: is_held }, 100)
  expect highest / 1_000 == if is_held { 18 } else { 9 }
  expect runner.at.y == floor_y
}

test "she can't jump off thin air, but a press just before she lands is remembered" {
  var runner = Runner { at: Point { x: 135_000, y: floor_y - 30_000 } }
  expect runner.step(:thick, Input { presses_jump: true }) is none
  while runner.at.y < floor_y - 5_000 { _ = runner.step(:thick, Input {}) }
  _ = runner.step(:thick, Input { presses_jump: true })
  while not runner.is_grounded(:thick) { _ = runner.step(:thick, Input {}) }
  expect runner.step(:thick, Input {}) == :jumped
}

test "jumping again and again at one wall climbs it to the ceiling" {
  steer = each(-1, 1)
  var runner = in_hall(), highest = 0
  _ = hold(edit runner, Input { steer }, 100)
  for _ in 0..7 {
    _ = runner.step(:thick, Input { steer, presses_jump: true, holds_jump: true })
    highest = max(highest, hold(edit runner, Input { steer, holds_jump: true }, 44))
  }

  expect highest == 90_000 - 7_200
}

test "leaning on a wall slows her fall" {
  var leaning = Runner { at: Point { x: 92_500, y: 100_000 } }
  var falling = copy leaning
  _ = hold(edit leaning, Input { steer: -1 }, 50)
  _ = hold(edit falling, Input {}, 50)
  expect leaning.speed_y == 280 and falling.speed_y == 1_700
}

// Dashes, and returns all that she does in the next half second.
fn dash_toward(edit runner: Runner, walls: Walls, aim: Direction?) -> List<Feat> {
  List
    .filled_by(50, tick => runner.step(walls, Input { aim, presses_dash: tick == 0 }))
    .filter_map(feat => feat)
}

test "from a pocket she can dash to the next one in each direction" {
  aim = each(Direction.left, Direction.right, Direction.up, Direction.down)
  pocket = Block { x: 8, y: 8 }.center()
  var runner = Runner { at: body.center_of(pocket) }
  expect dash_toward(edit runner, :drilled, aim).has(:pierced)
  expect runner.at.tile() == pocket.toward(aim, steps: 3)
}

test "the same wall stops a dash before the drilling, and lets it through afterward" {
  walls = each(Walls.thick, Walls.drilled)
  var runner = in_hall()
  expect dash_toward(edit runner, walls, :down).has(:bumped) == (walls == :thick)
  expect runner.at.tile() == arena.Tile { x: 13, y: if walls == :thick { 17 } else { 19 } }
}

test "a dash along the floor misses the thin wall above it, but a small hop is enough" {
  height = each(0, 3_000)
  var runner = Runner { at: Point { x: 170_000, y: floor_y - height } }
  expect dash_toward(edit runner, :drilled, none).has(:pierced) == (height > 0)
}

test "she can't dash out of her arena" {
  var runner = Runner { at: body.center_of(Block { x: 0, y: 0 }.center()) }
  expect dash_toward(edit runner, :drilled, each(Direction.left, Direction.up)).has(:bumped)
  expect runner.at.tile() == arena.Tile { x: 1, y: 1 }
}

test "she has one dash in the air, and gets it back on landing" {
  var runner = in_hall()
  expect dash_toward(edit runner, :thick, :up) == [:dashed]
  expect not dash_toward(edit runner, :thick, :up).has(:dashed)
  _ = hold(edit runner, Input {}, 50)
  expect dash_toward(edit runner, :thick, :up) == [:dashed]
}
