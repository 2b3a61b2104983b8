test "no wall is thin until the pockets are drilled" {
  for i in 0..81 * 81 {
    tile = Tile { x: i % 81, y: i / 81 }
    expect Direction.all.all(direction => exit_beyond(:thick, tile, direction) is none)
  }
}

test "a dash through a wall can always be undone by dashing back" {
  var passages = 0
  for i in 0..81 * 81 {
    tile = Tile { x: i % 81, y: i / 81 }
    for (there, back) in [(Direction.right, Direction.left), (Direction.down, Direction.up)] {
      exit = exit_beyond(:drilled, tile, there) else continue
      expect exit_beyond(:drilled, exit, back) == tile
      passages += 1
    }
  }

  // The 512 pockets have 2,048 sides. Of those, 108 are on the rim, and 388 face a room.
  expect passages == 388 + (2_048 - 108 - 388) / 2
}
