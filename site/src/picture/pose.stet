// How the runner looks from moment to moment. None of this affects where she can go.
import ../rules/arena { Block, Tile }
import ../rules/body { Point, tile_size }
import ../rules/level { Event }
import ../rules/runner { Runner, emerging_ticks }
import ./geometry { Vector }

// Things in an arena are drawn in tiles, from its top left corner.
pub fn in_tiles(point: Point) -> Vector {
  Vector { x: F64(point.x), y: F64(point.y) } / F64(tile_size)
}

pub fn middle_of(tile: Tile) -> Vector { in_tiles(body.center_of(tile)) }

// The same place, in the tiles of the arena that she shrinks into at this checkpoint.
pub fn in_next_arena(at: Vector, checkpoint: Block) -> Vector {
  corner = Vector { x: F64(checkpoint.x / 9), y: F64(checkpoint.y / 9) } * 27.0
  (at - corner) * 3.0
}

const scarf_links = 7
const scarf_link_length = 0.11
pub const neck = Vector { x: 0.0, y: -0.08 }

// `stretch` is above zero when she's taller and thinner than usual, and below when she's squashed.
pub data Pose { at: Vector, previous: Vector, scarf: List<Vector>, stretch: F64 = 0.0 }

pub fn Pose.new(runner: Runner) -> Pose {
  at = in_tiles(runner.at)
  Pose { at, previous: at, scarf: List.filled(scarf_links, at + neck) }
}

// The rules put her beyond a wall at once, and the picture shows her passing through it.
fn shown_at(runner: Runner) -> Vector {
  :emerging(from, ticks_left) = runner.motion else return in_tiles(runner.at)
  remaining = F64(ticks_left) / F64(emerging_ticks)
  in_tiles(runner.at).toward(in_tiles(from), remaining * remaining)
}

// Shows a tick of the rules, which left her as `runner` and had these events.
pub fn Pose.tick(edit self, runner: Runner, events: [Event], seconds: F64) {
  @move_to(shown_at(runner), runner, seconds)
  for event in events {
    match event {
      :moved(:jumped | :kicked) => @stretch = 0.3
      :moved(:landed | :bumped) => @stretch = -0.3
      :returned => @cut_to(runner)
      else => {}
    }
  }
}

// After a catch or a retry she's put in her place, and neither she nor her scarf is drawn on the
// way there.
pub fn Pose.cut_to(edit self, runner: Runner) { self = Pose(runner) }

// The rules stop her as she enters the checkpoint, and the picture finishes her way through its
// wall.
pub fn Pose.settle(edit self, runner: Runner, seconds: F64) {
  @move_to(@at.toward(in_tiles(runner.at), 0.3), runner, seconds)
}

fn Pose.move_to(edit self, at: Vector, runner: Runner, seconds: F64) {
  @previous = @at
  @at = at
  @stretch *= 0.9

  var ahead = @at + neck
  for i in 0..@scarf.size {
    flutter = (seconds * 11.0 - F64(i) * 0.9).sin() * 0.012
    drift = Vector { x: F64(-runner.facing.dx) * 0.012, y: 0.002 + flutter }
    pull = @scarf[i] + drift - ahead
    reach = if i == 0 { 0.0 } else { scarf_link_length }
    ahead += pull * min(1.0, reach / max(pull.length(), 0.001))
    @scarf[i] = ahead
  }
}
