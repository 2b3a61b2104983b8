// A level is played in an arena: one square of the sponge, cut four times into 81 by 81 tiles.
// Every arena looks the same from inside, so nothing here knows how deep it is.
import ./sponge { Ninth, middle }

pub const tiles_across = 81
pub const blocks_across = 27

// A pocket is a hole of one tile, and a room is any larger hole. The rooms are there when a level
// begins, and its round of drilling opens the pockets.
pub table Walls | rounds: Size {
  thick         | 3
  drilled       | 4
}

pub table Direction | dx: Int | dy: Int {
  left              | -1      | 0
  right             | 1       | 0
  up                | 0       | -1
  down              | 0       | 1
}

pub data Tile { x: Int, y: Int }

pub fn Tile.is_inside(self) -> Bool { 0 <= @x < tiles_across and 0 <= @y < tiles_across }

pub fn Tile.toward(self, direction: Direction, steps: Int = 1) -> Tile {
  Tile { x: @x + direction.dx * steps, y: @y + direction.dy * steps }
}

// The ninth that this tile is in, among squares that are `size` tiles across.
fn Tile.ninth(self, size: Int) -> Ninth {
  require @is_inside() and size > 0

  Ninth { column: @x / size % 3, row: @y / size % 3 }
}

// The way to this tile from the top of its arena.
pub fn Tile.address(self) -> List<Ninth> {
  require @is_inside()

  [@ninth(27), @ninth(9), @ninth(3), @ninth(1)]
}

// The runner can't leave her arena, so a tile outside it is never open.
pub fn Walls.is_open(self, tile: Tile) -> Bool {
  if not tile.is_inside() { return false }
  is_in_room = tile.ninth(27) == middle or tile.ninth(9) == middle or tile.ninth(3) == middle
  is_in_room or (self == :drilled and tile.ninth(1) == middle)
}

// The walls that she runs into are exactly those of the real sponge, wherever the arena is.
pub proof fn walls_follow_the_address(path: [Ninth], walls: Walls, tile: Tile) {
  require not path.has(middle) and tile.is_inside()
  claim walls.is_open(tile) == not sponge.remains(path + tile.address(), path.size + walls.rounds)
}

pub type BlockIndex = Int where 0 <= it < blocks_across

// Three tiles by three. A block is either part of a room, or else has a pocket at its center.
pub data Block { x: BlockIndex, y: BlockIndex }

pub fn Block.center(self) -> Tile { Tile { x: @x * 3 + 1, y: @y * 3 + 1 } }
pub fn Block.is_room(self) -> Bool { Walls.thick.is_open(@center()) }

pub type Room = Block where it.is_room()
pub type Pocket = Block where not it.is_room()

pub fn Block.toward(self, direction: Direction) -> Block? {
  Block { x: try BlockIndex.of(@x + direction.dx), y: try BlockIndex.of(@y + direction.dy) }
}

pub fn Tile.block(self) -> Block {
  require @is_inside()

  Block { x: @x / 3, y: @y / 3 }
}
