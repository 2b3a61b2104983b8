// A level is played in an arena: one square of the sponge, cut four times into 81 by 81 tiles.
// Every arena looks the same from inside, so nothing here knows how deep it is.
import ./sponge { Ninth, middle }

pub const tiles_across = 81
pub const blocks_across = 27

// A pocket is a hole of one tile, and a room is any larger hole. The rooms are there when a level
// begins, and its round of drilling opens the pockets.
pub table Walls | rounds: Size {
  thick         | 3
  drilled       | 4
}

pub table Direction | dx: Int | dy: Int {
  left              | -1      | 0
  right             | 1       | 0
  up                | 0       | -1
  down              | 0       | 1
}

pub data Tile { x: Int, y: Int }

pub fn Tile.is_inside(self) -> Bool { 0 <= @x < tiles_across and 0 <= @y < tiles_across }

pub fn Tile.toward(self, direction: Direction, steps: Int = 1) -> Tile {
  Tile { x: @x + direction.dx * steps, y: @y + direction.dy * steps }
}

// The ninth that this tile is in, among squares that are `size` tiles across.
fn Tile.ninth(self, size: Int) -> Ninth {
  require @is_inside() and size > 0

  Ninth { column: @x / size % 3, row: @y / size % 3 }
}

// The way to this tile from the top of its arena.
pub fn Tile.address(self) -> List<Ninth> {
  require @is_inside()

  // Its steps are the digits of the tile's column and row, in base three.
  claim result.size == 4
  claim @x == result[0].column * 27 + result[1].column * 9 + result[2].column * 3 + result[3].column
  claim @y == result[0].row * 27 + result[1].row * 9 + result[2].row * 3 + result[3].row

  [@ninth(27), @ninth(9), @ninth(3), @ninth(1)]
}

// The runner can't leave her arena, so a tile outside it is never open.
pub fn Walls.is_open(self, tile: Tile) -> Bool {
  if not tile.is_inside() { return false }
  is_in_room = tile.ninth(27) == middle or tile.ninth(9) == middle or tile.ninth(3) == middle
  is_in_room or (self == :drilled and tile.ninth(1) == middle)
}

// The walls that she runs into are exactly those of the real sponge, wherever the arena is.
pub proof fn walls_follow_the_address(path: [Ninth], walls: Walls, tile: Tile) {
  require not path.has(middle) and tile.is_inside()
  claim walls.is_open(tile) == not sponge.remains(path + tile.address(), path.size + walls.rounds)
}

// A hole is a square of `size` tiles, in this column and row of the squares of that size.
pub spec data Hole { size: Int, column: Int, row: Int }

// The hole that an open tile is part of, which is the largest middle ninth around it.
pub spec fn Tile.hole(self) -> Hole {
  if @x / 27 == 1 and @y / 27 == 1 { return Hole { size: 27, column: 1, row: 1 } }
  if @x / 9 % 3 == 1 and @y / 9 % 3 == 1 { return Hole { size: 9, column: @x / 9, row: @y / 9 } }
  if @x / 3 % 3 == 1 and @y / 3 % 3 == 1 { return Hole { size: 3, column: @x / 3, row: @y / 3 } }
  Hole { size: 1, column: @x, row: @y }
}

// Whether two tiles are the same, or touch at a side or a corner.
pub spec fn Tile.is_beside(self, other: Tile) -> Bool {
  -1 <= @x - other.x <= 1 and -1 <= @y - other.y <= 1
}

pub proof fn holes_never_touch(walls: Walls, a: Tile, b: Tile) {
  require walls.is_open(a) and walls.is_open(b) and a.is_beside(b)
  claim a.hole() == b.hole()
}

// So to stay in one hole is to cross no wall.
pub proof fn a_hole_has_no_wall_in_it(walls: Walls, a: Tile, b: Tile, between: Tile) {
  require walls.is_open(a) and walls.is_open(b) and a.hole() == b.hole()
  require min(a.x, b.x) <= between.x <= max(a.x, b.x)
  require min(a.y, b.y) <= between.y <= max(a.y, b.y)
  claim walls.is_open(between)
}

pub type BlockIndex = Int where 0 <= it < blocks_across

// Three tiles by three. A block is either part of a room, or else has a pocket at its center.
pub data Block { x: BlockIndex, y: BlockIndex }

pub fn Block.center(self) -> Tile { Tile { x: @x * 3 + 1, y: @y * 3 + 1 } }
pub fn Block.is_room(self) -> Bool { Walls.thick.is_open(@center()) }

pub type Room = Block where it.is_room()
pub type Pocket = Block where not it.is_room()

pub fn Block.toward(self, direction: Direction) -> Block? {
  Block { x: try BlockIndex.of(@x + direction.dx), y: try BlockIndex.of(@y + direction.dy) }
}

pub fn Tile.block(self) -> Block {
  require @is_inside()

  Block { x: @x / 3, y: @y / 3 }
}
