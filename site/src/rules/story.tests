import ./arena { Block }
import ./bot
import ./hazards { Bit }
import ./level { Level }

test "each map shows the rooms and the pockets where the sponge really has them" {
  chapter = each(Chapter.all)
  for (block, symbol) in course.symbols(chapter.map, chapter.left, chapter.top) {
    if symbol is '_' | 'S' { expect block.is_room() }
    if symbol is '.' | 'C' { expect not block.is_room() }
  }
}

test "the drill leaves a beginner alone in the first level, and hunts in all the others" {
  chapter = each(Chapter.all)
  expect (chapter.course().drill_speed == 0) == (chapter == :first_cut)
}

test "every level can be finished without being caught" {
  chapter = each(Chapter.all)
  symbols = course.symbols(chapter.map, chapter.left, chapter.top)
  (start, _) = symbols.first_where(((_, symbol)) => symbol == 'S') else panic("there's no start")
  expect bot.solve(Level(chapter.course(), start)) is not none
}

test "the maze has a way through of its own, with no need to go around by the great room" {
  maze = Chapter.maze.course()
  great_room_top = List.filled_by(27, x => Bit { block: Block { x, y: 9 }, rhythm: :jammed })
  steps = bot.steps_to(Block { x: 7, y: 4 }, maze.bits + great_room_top)
  expect maze.drops.all(drop => steps.has(drop)) and steps.has(maze.checkpoint)
}
