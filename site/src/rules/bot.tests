// A player for the tests. It searches for a way through a level by trying the real rules, and may
// only change its mind five times a second, so what it finds doesn't need superhuman timing.
import ./arena { Block, Direction }
import ./body
import ./hazards
import ./level { Level }
import ./runner { Input }

pub const move_ticks = 20
const most_tries = 20_000

// Each of these can be made on a keyboard, where the up key also jumps.
const moves: List<Input> = [
  Input {},
  Input { steer: -1 },
  Input { steer: 1 },
  Input { steer: -1, holds_jump: true },
  Input { steer: 1, holds_jump: true },
  Input { holds_jump: true, presses_jump: true },
  Input { steer: -1, holds_jump: true, presses_jump: true },
  Input { steer: 1, holds_jump: true, presses_jump: true },
  Input { steer: -1, aim: :left, presses_dash: true },
  Input { steer: 1, aim: :right, presses_dash: true },
  Input { aim: :up, holds_jump: true, presses_jump: true, presses_dash: true },
  Input { aim: :down, presses_dash: true },
]

// A move presses its buttons, and then keeps holding them.
pub fn inputs(move: Input) -> List<Input> {
  [move] + List.filled(move_ticks - 1, Input { ..move, presses_jump: false, presses_dash: false })
}

fn make_move(edit level: Level, move: Input) {
  for input in inputs(move) { _ = level.tick(input) }
}

// How many steps each block is from `target`, going around the jammed bits.
pub fn steps_to(target: Block, bits: [hazards.Bit]) -> Map<Block, Int> {
  jammed = Set.of(bits.filter(bit => bit.rhythm == :jammed).map(bit => bit.block))
  var steps = Map<Block, Int>(), queue = Deque<(Block, Int)>()
  queue.push_back((target, 0))
  while queue.pop_front() is some((block, count)) {
    if steps.has(block) or jammed.has(block) { continue }
    steps[block] = count
    for direction in Direction.all {
      if block.toward(direction) is some(next) { queue.push_back((next, count + 1)) }
    }
  }

  steps
}

data Attempt { level: Level, moves: List<Input>, cost: Int }

// The moves that gather every drop and reach the checkpoint without her ever being caught.
pub fn solve(start: Level) -> List<Input>? {
  var attempt = Attempt { level: start, moves: [], cost: 0 }
  while attempt.level.state != :escaped { attempt = try reach_next_goal(attempt) }
  attempt.moves
}

// The same, for a level that's known to have a way through.
pub fn moves_through(level: Level) -> List<Input> {
  solve(level) else panic("the bot found no way through")
}

// Those moves, a tick at a time.
pub fn inputs_through(level: Level) -> List<Input> { moves_through(level).flat_map(inputs) }

fn reach_next_goal(from: Attempt) -> Attempt? {
  course = from.level.course
  near = steps_to(from.level.runner.at.tile().block(), course.bits)
  goal = from.level.drops_left.min_by(drop => near.get(drop) else 999) else course.checkpoint
  steps = steps_to(goal, course.bits)
  var open = Heap<Attempt>(), seen = Set<List<Int>>()
  open.push(from, (a, b) => a.cost < b.cost)
  for _ in 0..most_tries {
    best = try open.pop((a, b) => a.cost < b.cost)
    if has_progressed(best.level, from.level) and is_safe_for_now(best.level) { return best }
    for move in moves {
      if not can_follow(best.moves.last() else Input {}, move) { continue }
      var level = best.level
      make_move(edit level, move)
      if level.state is :caught(_) or seen.has(situation(level)) { continue }
      seen.add(situation(level))
      cost = if has_progressed(level, from.level) { 0 } else { distance(level, goal, steps) }
      next = Attempt { level, moves: best.moves + [move], cost: cost + best.moves.size * 3 }
      open.push(next, (a, b) => a.cost < b.cost)
    }
  }

  none
}

// The jump button can only be held if it has been pressed.
fn can_follow(last: Input, move: Input) -> Bool {
  move.presses_jump or not move.holds_jump or (last.holds_jump and not last.presses_dash)
}

fn has_progressed(level: Level, before: Level) -> Bool {
  level.state == :escaped or level.drops_left.size < before.drops_left.size
}

fn is_safe_for_now(level: Level) -> Bool {
  moves.any(move => {
    var later = copy level
    for _ in 0..2 { make_move(edit later, move) }
    later.state is not :caught(_)
  })
}

// This is in tenths of a tile, with a block counted as three tiles.
fn distance(level: Level, goal: Block, steps: Map<Block, Int>) -> Int {
  (at, target) = (level.runner.at, body.center_of(goal.center()))
  straight = ((at.x - target.x).abs() + (at.y - target.y).abs()) / 1_000
  (steps.get(at.tile().block()) else 99) * 30 + straight / 2
}

// Two attempts that agree on these are alike enough that only one needs to be followed.
fn situation(level: Level) -> List<Int> {
  runner = level.runner
  dash = if runner.has_dash { 1 } else { 0 }
  time = level.clock / hazards.beat_ticks % 4
  [
    runner.at.x / 5_000,
    runner.at.y / 5_000,
    runner.speed_y / 600,
    dash,
    time,
    level.drops_left.size,
  ]
}
