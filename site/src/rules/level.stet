// One level in play: a round of drilling, some drops to gather, and a checkpoint to reach.
//
// The claims and spec functions here spell out their numbers: 70 ticks for a catch, 9_000 for her
// reach, and 30_000 for a block of three tiles. If they used the code's constants, a slip in one
// would change the rule along with the code, and still be proved.
import ./arena { Block, Room, Walls }
import ./body { Point, fits, tile_size }
import ./course { Course }
import ./hazards { Danger, Drill, fuse_ticks }
import ./runner { Feat, Input, Runner }

const drop_reach = 9_000
pub const caught_ticks = 70

pub type State = running | caught(ticks_left: Int) | escaped

// Something that happened in a tick, for the page to show and sound.
pub type Event =
  | moved(Feat)
  | drilled
  | gathered(Block)
  | targeted
  | struck(Block)
  | was_caught
  | returned
  | reached_checkpoint

pub type Level {
  pub readonly course: Course,
  pub readonly start: Room,
  pub readonly clock: Size = 0,
  pub readonly state: State = :running,
  pub readonly runner: Runner,
  pub readonly drill: Drill,
  pub readonly drops_left: List<Block>,
  // The drop that a catch brings her back to. With none, she comes back at the start.
  pub readonly return_drop: Block? = none,
}
  claim fits(walls_at(@clock), @runner.at)
  claim if @state == :escaped {
    @clock >= fuse_ticks
      and @drops_left.is_empty()
      and @runner.at.tile() == @course.checkpoint.center()
  }
  claim @drops_left.size <= @course.drops.size
  claim every drop in @drops_left { @course.drops.has(drop) }
  // She never comes back at a drop in a bit's square, nor before the round has opened its pocket.
  claim if @return_drop is some(drop) {
    @course.drops.has(drop) and every bit in @course.bits { bit.block != drop }
  }
  claim if @state is :caught(_) { @clock >= fuse_ticks }
  claim @drill.is_sound()
  claim if @drill.strike is not none { @clock >= fuse_ticks }
  claim every pub method { (old self).may_lead_to(self) }
  // A drop goes only when she's near it, and never comes back.
  claim every pub method {
    (every drop in old @drops_left { @drops_left.has(drop) or can_gather(@runner.at, drop) })
      and (every drop in @drops_left { (old @drops_left).has(drop) })
  }
  // She gets to another hole only by a dash through a thin wall, by going back to the start, or by
  // coming back at her drop after a catch.
  claim every pub method {
    (old @runner).may_reach(@walls(), @runner.at)
      or @runner == Runner.standing_in(@start)
      or (old @state is :caught(_) and old @return_drop is some(drop) and @is_back_at(drop))
  }

// What can happen to the dangers from one moment of a level to the next. No tick is skipped, a
// strike is never moved or hurried, and she's caught only by a bite.
pub spec fn Level.may_lead_to(self, next: Level) -> Bool {
  ticks = next.clock - @clock
  keeps_to_its_warning = if next.drill.strike is some(strike) {
    (strike.age == 0 and ticks == 1)
      or (@drill.strike is some(was)
        and was.block == strike.block
        and was.age <= strike.age <= was.age + ticks)
  } else {
    true
  }

  is_fair = @state is :caught(_)
    or next.state is not :caught(_)
    or is_under_a_bite(next.course.bits, next.drill, next.clock, next.runner.at)
  next.course == @course and 0 <= ticks <= 1 and keeps_to_its_warning and is_fair
}

pub fn walls_at(clock: Int) -> Walls {
  if clock < fuse_ticks { :thick } else { :drilled }
}

// She's within nine tenths of a tile of the drop.
pub spec fn can_gather(at: Point, drop: Block) -> Bool {
  (across, down) = (at.x - (drop.x * 30_000 + 15_000), at.y - (drop.y * 30_000 + 15_000))
  across * across + down * down <= 9_000 * 9_000
}

proof fn she_gathers_only_in_her_own_block(at: Point, drop: Block) {
  require at.tile().is_inside() and can_gather(at, drop)
  claim drop == at.tile().block()

  (across, down) = (at.x - (drop.x * 30_000 + 15_000), at.y - (drop.y * 30_000 + 15_000))
  each_side_is_within_reach(across, down)
  each_side_is_within_reach(down, across)
}

proof fn each_side_is_within_reach(side: Int, other: Int) {
  require side * side + other * other <= 9_000 * 9_000
  claim -9_000 <= side <= 9_000
}

// She's centered on the drop, at rest and with her dash. The drill is nine tiles to the left of it
// and four above, and has marked nothing.
spec fn Level.is_back_at(self, drop: Block) -> Bool {
  (x, y) = (drop.x * 30_000 + 15_000, drop.y * 30_000 + 15_000)
  @runner == Runner { at: Point { x, y }, speed_x: 0, speed_y: 0, has_dash: true }
    and @drill == Drill { at: Point { x: x - 90_000, y: y - 40_000 }, strike: none }
}

pub fn Level.new(course: Course, start: Room) -> Level {
  claim result.course == course and result.start == start and result.drops_left == course.drops
  claim result.clock == 0 and result.state == :running
  claim result.runner == Runner.standing_in(start) and result.return_drop is none

  (runner, drill) = (Runner.standing_in(start), waiting_drill(start))
  Level { course, start, runner, drill, drops_left: course.drops }
}

fn waiting_drill(block: Block) -> Drill {
  center = body.center_of(block.center())
  Drill { at: Point { x: center.x - 9 * tile_size, y: center.y - 4 * tile_size } }
}

pub fn Level.walls(self) -> Walls { walls_at(@clock) }
pub fn Level.gathered(self) -> Size { @course.drops.size - @drops_left.size }

// Every block that a bit or the drill has its eye on. Both the picture and the catch go by this.
pub fn Level.dangers(self) -> List<(Block, Danger)> {
  claim every bit in @course.bits { result.has((bit.block, bit.danger(@clock))) }
  claim if @drill.strike is some(strike) { result.has((strike.block, strike.danger())) }
  claim result.size == @course.bits.size + if @drill.strike is none { 0 } else { 1 }

  var found = @course.bits.map(bit => (bit.block, bit.danger(@clock)))
  if @drill.strike is some(strike) { found.push((strike.block, strike.danger())) }
  found
}

fn Level.is_bitten(self) -> Bool {
  here = @runner.at.tile().block()
  @dangers().any(((block, danger)) => block == here and danger is :biting(_))
}

pub fn Level.tick(edit self, input: Input) -> List<Event> {
  claim never panics except [clock_ran_out]
  claim terminates
  claim @clock == old @clock + 1 and @course == old @course and @start == old @start

  // How she moves.
  claim if old @state == :running { has_moved_on(old self, self, input) }
  claim if old @state == :running { (old @runner).may_reach(@walls(), @runner.at) }
  claim if @runner.means_to_dash() { (old @runner).means_to_dash() or input.presses_dash }

  // What becomes of her.
  claim has_noted_her_drop(old self, self)
  claim if old @state == :running { has_met_what_is_there(old self, self) }
  claim if old @state is :caught(ticks_left) { has_waited_a_tick(old self, self, ticks_left) }

  var events = List<Event>()
  @clock = Size.of(@clock + 1) else clock_ran_out()
  if @clock == fuse_ticks { events.push(:drilled) }
  match @state {
    :running => @play(input, edit events)
    :caught(ticks_left) if ticks_left > 1 => @state = :caught(ticks_left - 1)
    :caught(_) => {
      @come_back()
      events.push(:returned)
    }
    :escaped => {}
  }

  events
}

// That would take twenty million years.
pub fn clock_ran_out() -> never { panic("the level's clock has run out") }

// Nothing but the walls and the player has any say in how she moves, except that a drop gives her
// dash back.
spec fn has_moved_on(before: Level, after: Level, input: Input) -> Bool {
  require fits(after.walls(), before.runner.at)

  moved = stepped(before.runner, after.walls(), input)
  has_gathered = after.drops_left.size < before.drops_left.size
  after.runner == Runner { ..moved, has_dash: moved.has_dash or has_gathered }
}

// A drop that she gathers becomes her place to come back to, unless it's in a bit's square. That
// holds even if she's caught in the same tick, and nothing else changes that place.
spec fn has_noted_her_drop(before: Level, after: Level) -> Bool {
  if after.drops_left.size == before.drops_left.size {
    return after.return_drop == before.return_drop
  }

  here = after.runner.at.tile().block()
  is_with_a_bit = any bit in after.course.bits { bit.block == here }
  before.drops_left.has(here)
    and after.return_drop == if is_with_a_bit { before.return_drop } else { some(here) }
}

// If she's near a drop she gathers one. She's caught, for 0.7 seconds, exactly when she's in a
// block that's being bitten. Otherwise the checkpoint takes her if she's in it with no drops left.
spec fn has_met_what_is_there(before: Level, after: Level) -> Bool {
  at = after.runner.at
  is_near_a_drop = any drop in before.drops_left { can_gather(at, drop) }
  has_gathered = after.drops_left.size == before.drops_left.size - 1
  is_bitten = is_under_a_bite(after.course.bits, after.drill, after.clock, at)
  is_through = after.drops_left.is_empty() and at.tile() == after.course.checkpoint.center()
  (has_gathered or not is_near_a_drop) and match after.state {
    :caught(ticks_left) => is_bitten and ticks_left == 70
    :running => not is_bitten and not is_through
    :escaped => not is_bitten
  }
}

// All that a tick does while she's caught. The catch runs down, and ends with her back at her drop,
// or at the start if she has none. That's just where the camera was told that she would be.
spec fn has_waited_a_tick(before: Level, after: Level, ticks_left: Int) -> Bool {
  is_back = after.state == :running
    and after.runner == before.returning_runner()
    and match before.return_drop {
      some(drop) => after.is_back_at(drop)
      none => after.runner == Runner.standing_in(after.start)
    }

  after.drops_left == before.drops_left
    and after.returning_runner() == before.returning_runner()
    and if ticks_left > 1 { after.state == :caught(ticks_left - 1) } else { is_back }
}

// Only the claims call this. It isn't a spec function, since the proofs are then much slower.
fn stepped(take runner: Runner, walls: Walls, input: Input) -> Runner {
  proved require fits(walls, runner.at)

  _ = runner.step(walls, input)
  runner
}

pub spec fn is_under_a_bite(bits: [hazards.Bit], drill: Drill, clock: Size, at: Point) -> Bool {
  here = at.tile().block()
  by_bit = any bit in bits { bit.block == here and bit.danger(clock) is :biting(_) }
  by_drill = drill.strike is some(strike)
    and strike.block == here
    and strike.age >= hazards.warning_ticks
    and strike.danger() is not :clear
  by_bit or by_drill
}

fn Level.play(edit self, input: Input, edit events: List<Event>) {
  require @state == :running

  walls = @walls()
  if @runner.step(walls, input) is some(feat) { events.push(:moved(feat)) }

  // This step only makes the proof quicker.
  prove @runner == stepped(old @runner, walls, input)
  if walls == :drilled { @move_drill(edit events) }
  @gather(edit events)
  if @is_bitten() {
    @state = :caught(caught_ticks)
    events.push(:was_caught)
  } else if @drops_left.is_empty() and @runner.at.tile() == @course.checkpoint.center() {
    // A pocket is solid until the round, so she can't be here any sooner.
    proof body.no_part_of_her_is_in_a_wall(walls, @runner.at, @runner.at)
    @state = :escaped
    events.push(:reached_checkpoint)
  }
}

fn Level.move_drill(edit self, edit events: List<Event>) {
  proved require @walls() == :drilled

  @drill.hunt(@runner.at, @course.drill_speed)
  strike = @drill.strike else return
  if strike.age == 0 { events.push(:targeted) }
  if strike.danger() == :biting(0) { events.push(:struck(strike.block)) }
}

// A drop also gives her dash back.
fn Level.gather(edit self, edit events: List<Event>) {
  claim has_noted_her_drop(old self, self)

  at = @runner.at
  index = @drops_left.find_where(drop => at.is_within(drop_reach, body.center_of(drop.center())))
    else return
  gathered = @drops_left.remove(index)
  proof she_gathers_only_in_her_own_block(at, gathered)
  events.push(:gathered(gathered))
  @runner.has_dash = true
  if not @course.bits.any(bit => bit.block == gathered) { @return_drop = gathered }
}

// She keeps the drops that she has, and the drilling isn't undone.
fn Level.come_back(edit self) {
  proved require @return_drop is none or @walls() == :drilled

  @state = :running
  @runner = @returning_runner()
  @drill = waiting_drill(@return_drop else @start)
}

// How she'll be as she comes back from a catch. Both the camera and her return go by this.
pub fn Level.returning_runner(self) -> Runner {
  match @return_drop {
    some(drop) => Runner { at: body.center_of(drop.center()) }
    none => Runner.standing_in(@start)
  }
}

// If she's caught, she still waits that out, and then comes back at the start.
pub fn Level.return_to_start(edit self) {
  claim @drops_left == old @drops_left and @clock == old @clock and @return_drop is none
  claim if old @state == :running {
    @state == :running and @runner == Runner.standing_in(@start) and @drill.strike is none
  } else {
    identical(self, (old self).without_return_drop())
  }

  @return_drop = none
  if @state == :running { @come_back() }
}

pub spec fn Level.without_return_drop(self) -> Level { Level { ..self, return_drop: none } }
