import ./bot
import ./level { Level }

test "each map shows the rooms and the pockets where the sponge really has them" {
  chapter = each(Chapter.all)
  for (block, symbol) in course.symbols(chapter.map, chapter.left, chapter.top) {
    if symbol is '_' | 'S' { expect block.is_room() }
    if symbol is '.' | 'C' { expect not block.is_room() }
  }
}

test "the drill leaves a beginner alone in the first level, and hunts in all the others" {
  chapter = each(Chapter.all)
  expect (chapter.course().drill_speed == 0) == (chapter == :first_cut)
}

test "every level can be finished without being caught" {
  chapter = each(Chapter.all)
  symbols = course.symbols(chapter.map, chapter.left, chapter.top)
  (start, _) = symbols.first_where(((_, symbol)) => symbol == 'S') else panic("there's no start")
  expect bot.solve(Level(chapter.course(), start)) is not none
}
