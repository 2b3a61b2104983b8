// Where the runner's body can be. Lengths are whole numbers of units, and a tile is always 10,000
// of them, so shrinking never rounds anything.
import ./arena { Direction, Tile, Walls }

pub const tile_size = 10_000
pub const half_width = 2_500
pub const half_height = 3_600

// The runner's position is the point at the center of her body.
pub data Point { x: Int, y: Int }

pub fn Point.tile(self) -> Tile {
  Tile { x: @x.floor_div(tile_size), y: @y.floor_div(tile_size) }
}

pub fn Point.toward(self, direction: Direction, distance: Int) -> Point {
  Point { x: @x + direction.dx * distance, y: @y + direction.dy * distance }
}

pub fn Point.is_within(self, distance: Int, other: Point) -> Bool {
  (across, down) = (@x - other.x, @y - other.y)
  across * across + down * down <= distance * distance
}

pub fn center_of(tile: Tile) -> Point {
  Point { x: tile.x * tile_size + tile_size / 2, y: tile.y * tile_size + tile_size / 2 }
}

// She's smaller than a tile, so the tiles under her corners are all that she covers.
pub fn covered_tiles(at: Point) -> [Tile; 4] {
  first = Point { x: at.x - half_width, y: at.y - half_height }.tile()
  last = Point { x: at.x + half_width - 1, y: at.y + half_height - 1 }.tile()
  [first, Tile { x: last.x, y: first.y }, Tile { x: first.x, y: last.y }, last]
}

pub fn fits(walls: Walls, at: Point) -> Bool {
  if not at.tile().is_inside() { return false }
  [a, b, c, d] = covered_tiles(at)
  walls.is_open(a) and walls.is_open(b) and walls.is_open(c) and walls.is_open(d)
}

pub proof fn no_part_of_her_is_in_a_wall(walls: Walls, at: Point, part: Point) {
  require fits(walls, at)
  require at.x - half_width <= part.x < at.x + half_width
  require at.y - half_height <= part.y < at.y + half_height
  claim walls.is_open(part.tile())
}

// Goes as far as the walls allow, up to `distance`. That's less than a tile, so she can't skip one.
pub fn slide(walls: Walls, from: Point, direction: Direction, distance: Int) -> Point {
  require 0 <= distance < tile_size
  claim if fits(walls, from) { fits(walls, result) }

  var at = from, remaining = distance, stride = distance
  while stride > 0 {
    next = at.toward(direction, stride)
    if fits(walls, next) {
      at = next
      remaining -= stride
      stride = min(stride, remaining)
    } else {
      stride /= 2
    }
  }

  at
}
