import ../rules/hazards { fuse_ticks }
import ../rules/journey { first_hideout }
import ../rules/runner { Input }
import ../rules/story { Chapter }

fn first_level() -> Level { Level(Chapter.first_cut.course(), first_hideout.room) }

test "the thin walls around her are shown once they're open" {
  var level = Level(Chapter.pursuit.course(), Block { x: 22, y: 19 })
  expect thin_walls(level) == []
  for _ in 0..fuse_ticks { _ = level.tick(Input {}) }
  expect thin_walls(level) == [
    (Tile { x: 65, y: 58 }, :left),
    (Tile { x: 69, y: 58 }, :right),
    (Tile { x: 67, y: 56 }, :up),
    (Tile { x: 67, y: 60 }, :down),
  ]
}

test "the pointer leads to the nearest drop" {
  expect next_goal(first_level()) == Vector { x: 16.5, y: 16.5 }
}

test "no arrow invites her into a jammed bit" {
  var level = Level(Chapter.maze.course(), Block { x: 7, y: 4 })
  for _ in 0..fuse_ticks { _ = level.tick(Input {}) }
  expect thin_walls(level).map(((_, direction)) => direction) == [:left, :up, :down]
}
