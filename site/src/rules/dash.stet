// Which walls are thin enough to dash through, and where she comes out.
import ./arena { Direction, Tile, Walls }
import ./body { Point, fits, half_height, half_width, tile_size }

// How far she can be from the middle of a row or column, and still be drawn into it.
const aim_forgiveness = 9_000

// The open tile on the far side of the wall that's next to `from`, if that wall is thin.
pub fn exit_beyond(walls: Walls, from: Tile, direction: Direction) -> Tile? {
  spec is_at_wall = walls.is_open(from) and not walls.is_open(from.toward(direction))
  spec near = from.toward(direction, steps: 2)
  spec far = from.toward(direction, steps: 3)
  claim (result is not none) == (is_at_wall and (walls.is_open(near) or walls.is_open(far)))
  claim if result is some(exit) {
    exit == if walls.is_open(near) { near } else { far }
  }

  if not walls.is_open(from) or walls.is_open(from.toward(direction)) { return none }
  for thickness in 1..=2 {
    exit = from.toward(direction, steps: thickness + 1)
    if walls.is_open(exit) { return exit }
  }

  none
}

pub spec fn entry_behind(walls: Walls, to: Tile, direction: Direction) -> Tile {
  near = to.toward(direction, steps: -2)
  if walls.is_open(near) { near } else { to.toward(direction, steps: -3) }
}

// Whether a wall of one or two tiles is all that's behind `to`, with `from` in the hole on its
// other side, and at most a tile away from where it was entered.
pub spec fn is_through_thin_wall(walls: Walls, from: Tile, to: Tile, direction: Direction) -> Bool {
  entry = entry_behind(walls, to, direction)
  walls.is_open(to)
    and not walls.is_open(to.toward(direction, steps: -1))
    and walls.is_open(entry)
    and entry.is_beside(from)
    and entry.hole() == from.hole()
}

// Where she comes out, having met a wall at `at`. If her own row or column has no thin wall, the
// next one will do as long as she's nearly in line with it.
pub fn pierce(walls: Walls, at: Point, direction: Direction) -> Point? {
  claim if result is some(out) { fits(walls, out) }
  claim if result is some(out) and fits(walls, at) {
    is_through_thin_wall(walls, at.tile(), out.tile(), direction)
  }

  // She may be drawn sideways, but never forward.
  claim if result is some(out) {
    entry = entry_behind(walls, out.tile(), direction)
    if direction.dx == 0 { entry.y == at.tile().y } else { entry.x == at.tile().x }
  }

  // A thin wall that's straight ahead always lets her through.
  claim if exit_beyond(walls, at.tile(), direction) is some(exit) {
    result is some(out) and out.tile() == exit
  }

  sideways: Direction = if direction.dx == 0 { :right } else { :down }
  for tries, shift in [0, -1, 1] {
    invariant tries == 0 or exit_beyond(walls, at.tile(), direction) is none

    lane = at.tile().toward(sideways, steps: shift)
    center = body.center_of(lane)
    miss = (center.x - at.x) * sideways.dx + (center.y - at.y) * sideways.dy
    if miss.abs() > aim_forgiveness { continue }
    exit = exit_beyond(walls, lane, direction) else continue
    prove if fits(walls, at) { lane.hole() == at.tile().hole() } by {
      body.no_part_of_her_is_in_a_wall(walls, at, at)
      arena.holes_never_touch(walls, lane, at.tile())
    }

    return just_inside(exit, direction)
  }

  none
}

// In the middle of the tile, but with her back against the wall that she came through.
fn just_inside(exit: Tile, direction: Direction) -> Point {
  claim result.tile() == exit

  half_length = if direction.dx == 0 { half_height } else { half_width }
  body.center_of(exit).toward(direction, half_length - tile_size / 2)
}
