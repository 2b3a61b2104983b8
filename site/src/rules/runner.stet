// How the runner moves, a tick at a time. She's told only her arena's walls and the player's input,
// and never her size, which is why a jump is the same at every size.
import ./arena { Block, Direction, Walls }
import ./body { Point, fits, slide }
import ./dash
import ./sponge { Offset }

pub const ticks_per_second = 100

// Speeds are in units a tick, and a tile is 10,000 units.
const run_speed = 700
const ground_grip = 90
const air_grip = 55
const gravity = 34
const jump_speed = 1_100
const kick_speed = 620
const fastest_fall = 1_800
const wall_slide_speed = 280

// A wall can be kicked from a little way off, and a press that's a little early still counts.
const kick_reach = 2_500
const press_memory = 12

// After a kick the wall's push wins for a moment, even if she's steered back at it.
const kick_ticks = 10

const dash_speed = 2_400
const dash_ticks = 12
const dash_rest_ticks = 10

// She hangs for a moment beyond a wall, which is time enough to dash on along the same line.
pub const emerging_ticks = 10

// A dash goes the way that she's facing, unless it's aimed.
pub data Input {
  steer: Offset = 0,
  aim: Direction? = none,
  holds_jump: Bool = false,
  presses_jump: Bool = false,
  presses_dash: Bool = false,
}

// Something that she did in a tick, for the page to show and sound.
pub type Feat = jumped | kicked | landed | dashed | pierced | bumped

pub type Motion =
  | free
  | dashing(direction: Direction, ticks_left: Int)
  | emerging(from: Point, ticks_left: Int)

// She never covers a whole tile in a tick, which `slide` relies on.
type Speed = Int where -fastest_fall <= it <= fastest_fall

pub data Runner {
  at: Point,
  speed_x: Speed = 0,
  speed_y: Speed = 0,
  facing: Direction = :right,
  motion: Motion = :free,
  has_dash: Bool = true,
  jump_wish: Size = 0,
  dash_wish: Size = 0,
  dash_aim: Direction? = none,
  kick_left: Size = 0,
  rest_left: Size = 0,
}

// She starts at the bottom of a block, which is the floor if that's the lowest of its room.
pub fn Runner.standing_in(block: Block) -> Runner {
  claim if block.is_room() { fits(:thick, result.at) and fits(:drilled, result.at) }
  claim result.at.tile() == block.center().toward(:down)
  claim result.has_dash and not result.means_to_dash()

  center = body.center_of(block.center())
  Runner { at: center.toward(:down, body.tile_size * 3 / 2 - body.half_height) }
}

pub fn Runner.touches(self, walls: Walls, direction: Direction, reach: Int = 1) -> Bool {
  not fits(walls, @at.toward(direction, reach))
}

pub fn Runner.is_grounded(self, walls: Walls) -> Bool { @touches(walls, :down) }

// Whether she's in a dash, or has a press of its button waiting.
pub spec fn Runner.means_to_dash(self) -> Bool { @motion is :dashing(_, _) or @dash_wish != 0 }

spec fn Runner.is_ready_to_dash(self) -> Bool { @motion is :free and @has_dash and @rest_left == 0 }

// The only way from one hole to another is a dash, straight through a thin wall.
pub spec fn Runner.may_reach(self, walls: Walls, to: Point) -> Bool {
  to.tile().hole() == @at.tile().hole()
    or (@motion is :dashing(direction, _)
      and dash.is_through_thin_wall(walls, @at.tile(), to.tile(), direction))
}

pub fn Runner.step(edit self, walls: Walls, input: Input) -> Feat? {
  proved require fits(walls, @at)
  claim never panics
  claim terminates
  claim fits(walls, @at) and (old self).may_reach(walls, @at)
  claim (result == :pierced) == (@at.tile().hole() != (old @at).tile().hole())
  claim if @means_to_dash() { (old self).means_to_dash() or input.presses_dash }

  // A press starts a dash if she's ready for one. One that has to wait is soon forgotten.
  claim if input.presses_dash and (old self).is_ready_to_dash() {
    @motion is :dashing(direction, _) and direction == (input.aim else old @facing)
  }

  claim @dash_wish <= if input.presses_dash { press_memory } else { old @dash_wish }
  claim if old @motion is :free and not input.presses_dash {
    @dash_wish == 0 or @dash_wish < old @dash_wish
  }

  // A dash keeps to its line, and runs out.
  claim if old @motion is :dashing(line, had) and @motion is :dashing(direction, has) {
    direction == line and 0 < has < had
  }

  // Starting a dash uses up its press and her one dash, and nothing else takes that from her.
  claim if @motion is :dashing(_, _) and old @motion is not :dashing(_, _) {
    old @has_dash and not @has_dash and @dash_wish == 0
  } else {
    @has_dash or not old @has_dash
  }

  // It comes back when she's on the ground or passes through a wall.
  claim if not old @has_dash {
    @has_dash == (result == :pierced or (old @motion is :free and (old self).is_grounded(walls)))
  }

  // A dash that has come up against a thin wall goes through it.
  claim if old @motion is :dashing(direction, _)
      and (old self).touches(walls, direction)
      and dash.exit_beyond(walls, (old @at).tile(), direction) is some(exit) {
    @at.tile() == exit
  }

  @remember(input)
  match @motion {
    :dashing(direction, ticks_left) => @dash_on(walls, direction, ticks_left)
    :emerging(from, ticks_left) => {
      @motion = if ticks_left > 1 { :emerging(from, ticks_left - 1) } else { :free }
      none
    }
    :free => if @try_dash() { :dashed } else { @move_freely(walls, input) }
  }
}

// A press that's made during a dash waits for it to end.
fn Runner.remember(edit self, input: Input) {
  if @motion is :free {
    (@jump_wish, @dash_wish) = (max(@jump_wish - 1, 0), max(@dash_wish - 1, 0))
  }

  if input.presses_jump { @jump_wish = press_memory }
  if input.presses_dash { (@dash_wish, @dash_aim) = (press_memory, input.aim) }
}

fn Runner.try_dash(edit self) -> Bool {
  if @dash_wish == 0 or not @has_dash or @rest_left > 0 { return false }
  direction = @dash_aim else @facing
  if direction.dx != 0 { @facing = direction }
  @motion = :dashing(direction, dash_ticks)
  (@speed_x, @speed_y) = (direction.dx * run_speed, direction.dy * run_speed)
  (@has_dash, @dash_wish, @kick_left) = (false, 0, 0)
  true
}

// She crosses a thin wall within one tick, so there's no moment at which she's inside it.
fn Runner.dash_on(edit self, walls: Walls, direction: Direction, ticks_left: Int) -> Feat? {
  proved require @motion == :dashing(direction, ticks_left)
  claim if fits(walls, old @at) { fits(walls, @at) and (old self).may_reach(walls, @at) }
  claim if fits(walls, old @at) {
    (result == :pierced) == (@at.tile().hole() != (old @at).tile().hole())
  }

  @at = slide(walls, @at, direction, dash_speed)
  is_blocked = @touches(walls, direction)
  if is_blocked and dash.pierce(walls, @at, direction) is some(out) {
    spec entry = dash.entry_behind(walls, out.tile(), direction)
    prove if fits(walls, old @at) { entry.is_beside(@at.tile()) }
    prove if fits(walls, old @at) { entry.is_beside((old @at).tile()) } by { cases direction }
    prove if fits(walls, old @at) { entry.hole() == (old @at).tile().hole() }
    prove if fits(walls, old @at) {
      dash.is_through_thin_wall(walls, (old @at).tile(), out.tile(), direction)
    }

    prove if fits(walls, old @at) and out.tile().hole() == entry.hole() { false } by {
      arena.a_hole_has_no_wall_in_it(
        walls,
        entry,
        out.tile(),
        out.tile().toward(direction, steps: -1),
      )
    }

    @motion = :emerging(@at, emerging_ticks)
    @at = out
    @has_dash = true
    return :pierced
  }

  if is_blocked or ticks_left <= 1 {
    @motion = :free
    @rest_left = dash_rest_ticks
  } else {
    @motion = :dashing(direction, ticks_left - 1)
  }

  if is_blocked { :bumped } else { none }
}

fn Runner.move_freely(edit self, walls: Walls, input: Input) -> Feat? {
  claim if fits(walls, old @at) {
    fits(walls, @at) and @at.tile().hole() == (old @at).tile().hole()
  }

  @rest_left = max(@rest_left - 1, 0)
  if @is_grounded(walls) { @has_dash = true }
  @run(walls, input)
  @fall(walls, input)
  leap = @try_jump(walls)
  was_falling = @speed_y > wall_slide_speed
  @travel(walls)
  if was_falling and @is_grounded(walls) { :landed } else { leap }
}

fn Runner.run(edit self, walls: Walls, input: Input) {
  if @kick_left > 0 {
    @kick_left -= 1
    return
  }

  if input.steer != 0 {
    @facing = if input.steer < 0 { :left } else { :right }
  }

  grip = if @is_grounded(walls) { ground_grip } else { air_grip }
  @speed_x += (input.steer * run_speed - @speed_x).clamp(-grip, grip)
}

// Letting go of the button cuts a jump short, and leaning on a wall slows a fall.
fn Runner.fall(edit self, walls: Walls, input: Input) {
  pull = if @speed_y < 0 and not input.holds_jump { gravity * 2 } else { gravity }
  is_leaning = input.steer != 0 and @touches(walls, @facing)
  @speed_y = min(@speed_y + pull, if is_leaning { wall_slide_speed } else { fastest_fall })
}

fn Runner.try_jump(edit self, walls: Walls) -> Feat? {
  if @jump_wish == 0 { return none }
  is_grounded = @is_grounded(walls)
  if not is_grounded {
    @facing = try @way_off_wall(walls)
    @speed_x = @facing.dx * kick_speed
    @kick_left = kick_ticks
  }

  @jump_wish = 0
  @speed_y = -jump_speed
  if is_grounded { :jumped } else { :kicked }
}

fn Runner.way_off_wall(self, walls: Walls) -> Direction? {
  if @touches(walls, :left, reach: kick_reach) { return :right }
  if @touches(walls, :right, reach: kick_reach) { return :left }
  none
}

fn Runner.travel(edit self, walls: Walls) {
  claim if fits(walls, old @at) {
    fits(walls, @at) and @at.tile().hole() == (old @at).tile().hole()
  }

  across: Direction = if @speed_x < 0 { :left } else { :right }
  @at = slide(walls, @at, across, @speed_x.abs())
  if @touches(walls, across) { @speed_x = 0 }

  vertical: Direction = if @speed_y < 0 { :up } else { :down }
  @at = slide(walls, @at, vertical, @speed_y.abs())
  if @touches(walls, vertical) { @speed_y = 0 }
}
