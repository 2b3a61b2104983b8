// Where the runner's body can be. Lengths are whole numbers of units, and a tile is always 10,000
// of them, so shrinking never rounds anything.
import ./arena { Direction, Tile, Walls }

pub const tile_size = 10_000
pub const half_width = 2_500
pub const half_height = 3_600

// The runner's position is the point at the center of her body.
pub data Point { x: Int, y: Int }

pub fn Point.tile(self) -> Tile {
  Tile { x: @x.floor_div(tile_size), y: @y.floor_div(tile_size) }
}

pub fn Point.toward(self, direction: Direction, distance: Int) -> Point {
  Point { x: @x + direction.dx * distance, y: @y + direction.dy * distance }
}

pub fn Point.is_within(self, distance: Int, other: Point) -> Bool {
  (across, down) = (@x - other.x, @y - other.y)
  across * across + down * down <= distance * distance
}

pub fn center_of(tile: Tile) -> Point {
  Point { x: tile.x * tile_size + tile_size / 2, y: tile.y * tile_size + tile_size / 2 }
}

// She's smaller than a tile, so the tiles under her corners are all that she covers.
pub fn covered_tiles(at: Point) -> [Tile; 4] {
  first = Point { x: at.x - half_width, y: at.y - half_height }.tile()
  last = Point { x: at.x + half_width - 1, y: at.y + half_height - 1 }.tile()
  [first, Tile { x: last.x, y: first.y }, Tile { x: first.x, y: last.y }, last]
}

pub fn fits(walls: Walls, at: Point) -> Bool {
  if not at.tile().is_inside() { return false }
  [a, b, c, d] = covered_tiles(at)
  walls.is_open(a) and walls.is_open(b) and walls.is_open(c) and walls.is_open(d)
}

pub proof fn no_part_of_her_is_in_a_wall(walls: Walls, at: Point, part: Point) {
  require fits(walls, at)
  require at.x - half_width <= part.x < at.x + half_width
  require at.y - half_height <= part.y < at.y + half_height
  claim walls.is_open(part.tile())
}

proof fn no_wall_is_skipped(walls: Walls, at: Point, direction: Direction, stride: Int) {
  require 0 < stride < tile_size and fits(walls, at) and fits(walls, at.toward(direction, stride))
  claim fits(walls, at.toward(direction, 1))
}

// Goes as far as the walls allow, up to `distance`. That's less than a tile, so she can't skip one.
pub fn slide(walls: Walls, from: Point, direction: Direction, distance: Int) -> Point {
  require 0 <= distance < tile_size
  claim if fits(walls, from) { fits(walls, result) }

  // She goes straight ahead, and stops short only if she's then flush against a wall.
  spec moved = (result.x - from.x) * direction.dx + (result.y - from.y) * direction.dy
  claim 0 <= moved <= distance and result == from.toward(direction, moved)
  claim moved == distance or not fits(walls, result.toward(direction, 1))
  claim if fits(walls, from) { result.tile().hole() == from.tile().hole() }
  claim if fits(walls, from) and not fits(walls, from.toward(direction, 1)) { result == from }

  var at = from, remaining = distance, stride = distance
  while stride > 0 {
    invariant 0 <= stride <= remaining <= distance
    invariant at == from.toward(direction, distance - remaining)
    invariant stride > 0 or remaining == 0 or not fits(walls, at.toward(direction, 1))
    invariant if fits(walls, from) { fits(walls, at) and at.tile().hole() == from.tile().hole() }

    invariant if fits(walls, from) and not fits(walls, from.toward(direction, 1)) { at == from }

    next = at.toward(direction, stride)
    if fits(walls, next) {
      prove if fits(walls, at) { next.tile().hole() == at.tile().hole() } by {
        no_part_of_her_is_in_a_wall(walls, at, at)
        no_part_of_her_is_in_a_wall(walls, next, next)
        arena.holes_never_touch(walls, next.tile(), at.tile())
      }

      prove if fits(walls, at) { fits(walls, at.toward(direction, 1)) } by {
        no_wall_is_skipped(walls, at, direction, stride)
      }

      at = next
      remaining -= stride
      stride = min(stride, remaining)
    } else {
      stride /= 2
    }
  }

  at
}
