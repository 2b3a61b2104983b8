// The two things that can catch the runner: bits that are left turning in holes, and the drill that
// hunts her. Neither changes what's solid, and each marks a block before it bites there.
import ./arena { Block }
import ./body { Point, tile_size }

// No block is bitten until it has been marked for this long.
pub const warning_ticks = 80

// The numbers count the ticks since the mark or the bite began.
pub type Danger = clear | marked(ticks: Int) | biting(ticks: Int)

pub const beat_ticks = 60
pub const bite_ticks = 70
const cycle_ticks = 4 * beat_ticks

// A jammed bit never stops. A pulsing one bites once in every four beats.
pub type Beat = Int where 0 <= it <= 3
pub type Rhythm = jammed | pulsing(Beat)

pub data Bit { block: Block, rhythm: Rhythm }

// A level's clock starts as she arrives, and its round of drilling falls at this tick.
pub const fuse_ticks = 220

// Bits come in with the round, so until then each one only marks its block.
pub fn Bit.danger(self, clock: Size) -> Danger {
  if clock < fuse_ticks {
    return :marked(max(clock - (@first_bite() - warning_ticks), 0))
  }

  :pulsing(beat) = @rhythm else return :biting(clock - fuse_ticks)
  phase = phase_of(beat, clock)
  if phase < warning_ticks { return :marked(phase) }
  if phase < warning_ticks + bite_ticks { :biting(phase - warning_ticks) } else { :clear }
}

// The ticks since this beat's latest warning began.
fn phase_of(beat: Beat, clock: Size) -> Int {
  (clock - fuse_ticks - beat * beat_ticks).floor_mod(cycle_ticks)
}

// That's at the round, unless the round falls between two of the bit's bites.
fn Bit.first_bite(self) -> Int {
  :pulsing(beat) = @rhythm else return fuse_ticks
  since_bite = (phase_of(beat, fuse_ticks) - warning_ticks).floor_mod(cycle_ticks)
  if since_bite < bite_ticks { fuse_ticks } else { fuse_ticks + cycle_ticks - since_bite }
}

pub proof fn a_bit_never_bites_unannounced(bit: Bit, clock: Size, earlier: Size) {
  require bit.danger(clock) is :biting(_) and clock - warning_ticks <= earlier <= clock
  claim clock >= warning_ticks
  claim bit.danger(earlier) is not :clear
}

// From one tick to the next, a mark is a true countdown. It starts from nothing, never stops once
// it has begun to grow, and turns into a bite just when it's full.
spec fn counts_down(now: Danger, next: Danger) -> Bool {
  match now {
    :clear => next is :clear | :marked(0)
    :marked(0) => next is :clear | :marked(0 | 1)
    :marked(ticks) if ticks < warning_ticks - 1 => next == :marked(ticks + 1)
    :marked(_) => next is :biting(_)
    :biting(_) => next is :biting(_) | :clear | :marked(0)
  }
}

pub proof fn a_bit_bites_just_as_its_mark_fills(bit: Bit, clock: Size, next: Size) {
  require next == clock + 1
  claim bit.danger(0) == :marked(0) and counts_down(bit.danger(clock), bit.danger(next))
}

pub proof fn the_drill_bites_just_as_its_mark_fills(strike: Strike, next: Strike) {
  require strike.age >= 0 and next.age == strike.age + 1
  claim counts_down(strike.danger(), next.danger())
  claim if strike.age == 0 { strike.danger() == :marked(0) }
}

// After it bites, the drill takes a moment to pull out.
const plunge_ticks = 35
const recovery_ticks = 50

pub data Strike { block: Block, age: Int = 0 }

pub fn Strike.danger(self) -> Danger {
  if @age < warning_ticks { return :marked(@age) }
  if @age < warning_ticks + plunge_ticks { :biting(@age - warning_ticks) } else { :clear }
}

// The drill glides over the face of the sponge, so walls don't slow it.
pub data Drill { at: Point, strike: Strike? = none }

// The drill is never far from the arena, and a strike ends in time, so no sum here can overflow.
pub spec fn Drill.is_sound(self) -> Bool {
  is_near_arena(@at)
    and if @strike is some(strike) {
      0 <= strike.age < warning_ticks + plunge_ticks + recovery_ticks
    } else {
      true
    }
}

spec fn is_near_arena(at: Point) -> Bool {
  -10 * tile_size <= at.x <= 81 * tile_size and -10 * tile_size <= at.y <= 81 * tile_size
}

pub fn Drill.hunt(edit self, runner: Point, speed: Int) {
  require runner.tile().is_inside()
  proved require @is_sound()
  claim never panics
  claim @is_sound()

  // A strike is never moved or hurried, so its block is marked for the whole of the warning.
  claim if @strike is some(strike) {
    strike.age == 0 or old @strike == Strike { block: strike.block, age: strike.age - 1 }
  }

  if edit @strike is some(strike) {
    @at = approach(@at, body.center_of(strike.block.center()), tile_size / 20)
    strike.age += 1
    if strike.age >= warning_ticks + plunge_ticks + recovery_ticks { @strike = none }
  } else if speed > 0 {
    @at = approach(@at, runner, speed)
    if @at.is_within(tile_size, runner) { @strike = Strike { block: runner.tile().block() } }
  }
}

fn approach(from: Point, to: Point, speed: Int) -> Point {
  proved require is_near_arena(from) and is_near_arena(to) and speed > 0
  claim never panics
  claim min(from.x, to.x) <= result.x <= max(from.x, to.x)
  claim min(from.y, to.y) <= result.y <= max(from.y, to.y)

  (across, down) = (to.x - from.x, to.y - from.y)
  distance = (across * across + down * down).isqrt()
  if distance <= speed { return to }
  Point { x: from.x + across * speed / distance, y: from.y + down * speed / distance }
}
