fn row(walls: Walls, y: Int) -> Text {
  List.filled_by(27, x => if walls.is_open(Tile { x, y }) { "." } else { "#" }).join("")
}

test "drilling opens the pockets, and leaves the rooms as they were" {
  expect row(:thick, 13) == "###...###.........###...###"
  expect row(:drilled, 13) == "#.#...#.#.........#.#...#.#"
  expect row(:thick, 1) == "###########################"
  expect row(:drilled, 1) == "#.##.##.##.##.##.##.##.##.#"
}

test "a block is a room only if it was open before the pockets were drilled" {
  expect Block { x: 1, y: 1 }.is_room() and Block { x: 9, y: 17 }.is_room()
  expect not Block { x: 2, y: 1 }.is_room() and not Block { x: 8, y: 17 }.is_room()
}

test "nothing is open beyond the arena's rim" {
  expect Walls.drilled.is_open(Tile { x: 1, y: 1 })
  expect not Walls.drilled.is_open(Tile { x: -2, y: 1 })
  expect not Walls.drilled.is_open(Tile { x: 82, y: 1 })
  expect Block { x: 26, y: 0 }.toward(:right) is none
}
