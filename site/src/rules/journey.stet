// The whole descent: one level inside another, with the drilling rounds counted from the top.
import ./arena { Block, Pocket, Room }
import ./course { Course }
import ./endless
import ./hazards { fuse_ticks }
import ./level { Event, Level }
import ./runner { Input }
import ./sponge { Ninth, middle }
import ./story { Chapter }

// The camera pulls back to show the whole sponge after this many checkpoints.
pub const levels_per_descent = 9

// The address of an arena. It never steps into a middle, since that would be one great hole.
pub type Path = List<Ninth> where not it.has(middle)

// The hole that a level starts in. It's all that's needed to take up a journey again.
pub data Hideout { path: Path, room: Room }

pub const first_hideout = Hideout { path: [], room: Block { x: 3, y: 5 } }

pub fn Hideout.depth(self) -> Size { @path.size }
pub fn Hideout.address(self) -> List<Ninth> { @path + @room.center().address()[..3] }
pub fn Hideout.chapter(self) -> Chapter? { Chapter.all.get(@depth()) }
pub fn Hideout.ends_a_descent(self) -> Bool { @depth() > 0 and @depth() % levels_per_descent == 0 }

pub fn title_at(depth: Size) -> Str { Chapter.all.get(depth)?.title else "Deeper Still" }

fn Hideout.course(self) -> Course { @chapter()?.course() else endless.course_at(@depth(), @room) }

// The ninth of the arena that holds the pocket becomes the next arena, and the pocket one of its
// rooms.
pub fn Hideout.shrunk_into(self, pocket: Pocket) -> Hideout {
  claim result.depth() == @depth() + 1

  // She shrinks where she is, so her new room is the very same square of the sponge.
  claim result.address() == @path + pocket.center().address()

  tile = pocket.center()
  ninth = Ninth { column: tile.x / 27, row: tile.y / 27 }
  Hideout { path: (copy @path) + [ninth], room: Block { x: tile.x % 27, y: tile.y % 27 } }
}

// Each level has one checkpoint, so every descent comes to the same hideout at this depth.
pub fn Hideout.at(depth: Size) -> Hideout {
  claim result.depth() == depth

  var hideout = first_hideout
  for _ in 0..depth { hideout = hideout.shrunk_into(hideout.course().checkpoint) }
  hideout
}

// A saved tally may hold any count, so each stops at its limit.
pub data Tally { ticks: Size = 0, catches: Size = 0 }

pub type Journey {
  pub readonly hideout: Hideout,
  pub readonly level: Level,
  pub readonly tally: Tally,
}
  claim @level.start == @hideout.room
  // A level is only ever played on, or replaced by one whose countdown is still to come.
  claim every pub method { (old @level).may_lead_to(@level) or @level.clock == 0 }
  // The only round is the one at the end of that countdown.
  claim every pub method {
    @round() == old @round() + if old @level.clock < fuse_ticks <= @level.clock { 1 } else { 0 }
  }

pub fn Journey.new(hideout: Hideout, tally: Tally) -> Journey {
  claim result.hideout == hideout and result.level.clock == 0 and result.level.return_drop is none

  Journey { hideout, level: Level(hideout.course(), hideout.room), tally }
}

pub fn Journey.depth(self) -> Size { @hideout.depth() }

// How many rounds of drilling the whole sponge has had.
pub fn Journey.round(self) -> Int { @depth() + @level.walls().rounds }

pub fn Journey.tick(edit self, input: Input) -> List<Event> {
  claim never panics except [level.clock_ran_out]
  claim terminates
  claim @hideout == old @hideout
  claim @round() == old @round() + if @level.clock == fuse_ticks { 1 } else { 0 }

  events = @level.tick(input)
  @tally.ticks.increment_capped()
  if events.has(:was_caught) { @tally.catches.increment_capped() }
  events
}

// Does nothing unless she has reached the checkpoint.
pub fn Journey.shrink(edit self) {
  claim if old @level.state == :escaped {
    @depth() == old @depth() + 1 and @level.clock == 0 and @level.return_drop is none
  } else {
    identical(self, old self)
  }

  claim if old @level.state == :escaped {
    @hideout.address() == old @hideout.path + (old @level.course.checkpoint).center().address()
      and @level.start == @hideout.room
  }

  // Shrinking shows more of the sponge, and changes none of it.
  claim @round() == old @round()

  if @level.state != :escaped { return }
  self = Journey(@hideout.shrunk_into(@level.course.checkpoint), @tally)
}

// Takes her back to her room, at the player's wish. That doesn't count as being caught.
pub fn Journey.retry(edit self) {
  claim @round() == old @round()
  claim @hideout == old @hideout and @tally == old @tally
  claim @level.return_drop is none
  claim if old @level.state == :running {
    @level.runner == runner.Runner.standing_in(@hideout.room)
  } else {
    identical(@level, (old @level).without_return_drop())
  }

  @level.return_to_start()
}
