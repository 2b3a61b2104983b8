import ./arena { Direction }

// She starts in the room at the top left of the arena, with the map's other blocks around her.
fn level_of(map: Str, drill_speed: Int = 0) -> Level {
  Level(Course.read(map, 0, 1, drill_speed), Block { x: 1, y: 1 })
}

fn wait(edit level: Level, ticks: Int) -> List<Event> {
  var events = List<Event>()
  for _ in 0..ticks { events.append(level.tick(Input {})) }
  events
}

fn dash(edit level: Level, aim: Direction) -> List<Event> {
  level.tick(Input { aim, presses_dash: true }) + wait(edit level, 30)
}

const down_the_shaft = """
  . S
  . C
  . *
  """

test "the round falls once, 2.2 seconds in, and only then can she leave her room" {
  var level = level_of(down_the_shaft)
  expect dash(edit level, :down).has(:moved(:bumped))
  expect not wait(edit level, 188).has(:drilled) and level.walls() == :thick
  expect wait(edit level, 1) == [:drilled] and level.walls() == :drilled
  expect dash(edit level, :down).has(:moved(:pierced))
  expect not wait(edit level, 500).has(:drilled)
}

test "the checkpoint does nothing until every drop is gathered" {
  var level = level_of(down_the_shaft)
  _ = wait(edit level, fuse_ticks)
  expect not dash(edit level, :down).has(:reached_checkpoint)
  expect dash(edit level, :down).has(:gathered(Block { x: 1, y: 3 }))
  expect dash(edit level, :up).count(event => event == :reached_checkpoint) == 1
  expect level.state == :escaped and wait(edit level, 100) == []
}

test "a jammed bit sends her back to her last drop, with her drops and the drilling kept" {
  var level = level_of("C S *\n. *\n. x")
  _ = wait(edit level, fuse_ticks)
  _ = dash(edit level, :down)
  expect dash(edit level, :down).has(:was_caught)
  :caught(ticks_left) = level.state else panic("she isn't caught")
  expect wait(edit level, ticks_left) == [:returned]
  expect level.runner == Runner { at: Point { x: 45_000, y: 75_000 } }
  expect level.drill == Drill { at: Point { x: -45_000, y: 35_000 } }
  expect level.drops_left == [Block { x: 2, y: 1 }] and level.walls() == :drilled
}

test "with no drop yet, or only one in a bit's square, she comes back at the start" {
  (map, gathered) = each(("C S *\n. .\n. x", 0), ("C S *\n. c\n. x", 1))
  var level = level_of(map)
  _ = wait(edit level, fuse_ticks + 40)
  expect not dash(edit level, :down).has(:was_caught)
  expect dash(edit level, :down).has(:was_caught)
  expect wait(edit level, 70).has(:returned)
  expect level.runner.at == Point { x: 45_000, y: 56_400 } and level.gathered() == gathered
}

test "a pulsing bit is safe while it's only marking its block" {
  var level = level_of("C S *\n. 0")
  _ = wait(edit level, fuse_ticks)
  expect not (dash(edit level, :down) + wait(edit level, 48)).has(:was_caught)
  expect wait(edit level, 1) == [:was_caught]
}

test "the drill waits for the round, and then catches a runner who stays where she is" {
  var level = level_of(down_the_shaft, drill_speed: 300)
  expect wait(edit level, 700)
    == [:drilled, :targeted, :struck(Block { x: 1, y: 1 }), :was_caught, :returned]
}

test "she escapes the drill by leaving the block that it marked" {
  var level = level_of(down_the_shaft, drill_speed: 300)
  while not level.tick(Input {}).has(:targeted) {}
  events = wait(edit level, 70) + dash(edit level, :down) + wait(edit level, 30)
  expect events.has(:struck(Block { x: 1, y: 1 })) and not events.has(:was_caught)
}

test "a drop that she gathers in the very tick of a catch counts" {
  // The drop is in her own room, a jump above her. She tries each tick for that jump.
  var level = level_of("C *", drill_speed: 300)
  var ties = 0
  while level.state == :running {
    var jumper = copy level
    var events = jumper.tick(Input { presses_jump: true })
    while jumper.state == :running and jumper.gathered() == 0 { events = jumper.tick(Input {}) }
    if events.has(:gathered(level.start)) and events.has(:was_caught) {
      ties += 1
      expect wait(edit jumper, 70) == [:returned]
      expect jumper.runner.at == Point { x: 45_000, y: 45_000 } and jumper.gathered() == 1
    }

    _ = wait(edit level, 1)
  }

  expect ties == 1
}
