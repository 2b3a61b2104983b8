import ./bot
import ./level { Level }

// After a checkpoint she's always in one of the smallest rooms.
const starts = all_blocks.filter(block => block.x % 3 == 1 and block.y % 3 == 1)

test "from any start, there's a way around the jammed bits to every goal" (depth: u16) {
  start = starts[depth % starts.size]
  course = course_at(depth, start)
  steps = bot.steps_to(start, course.bits)
  expect course.drops.size == 4 and course.drops.all(drop => steps.has(drop))
  expect steps.has(course.checkpoint)
  expect course.bits.all(bit => bit.block != start and bit.block != course.checkpoint)
}

test "even the hardest levels can be finished without being caught" {
  set_time_limit(120s)
  start = Block { x: each(1, 16, 25), y: each(7, 22) }
  expect bot.solve(Level(course_at(100 + start.x, start), start)) is not none
}
