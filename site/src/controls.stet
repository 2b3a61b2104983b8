// Turns presses and releases, from keys or fingers, into the input for each tick.
import ./rules/arena { Direction }
import ./rules/runner { Input }

// `middle` is the middle of the pad, where a thumb rests without steering.
pub type Button = arrow(Direction) | middle | jump | dash

pub type Source = key(code: Text) | finger(id: Int)

// Keys go by their place on the keyboard, so that W, A, S and D work in any layout.
pub table buttons_for_key(code: Str) -> List<Button> {
  "ArrowLeft" or "KeyA"  => [:arrow(:left)]
  "ArrowRight" or "KeyD" => [:arrow(:right)]
  "ArrowUp" or "KeyW"    => [:arrow(:up), :jump]
  "ArrowDown" or "KeyS"  => [:arrow(:down)]
  "Space" or "KeyZ"      => [:jump]
  "KeyX" or "KeyK"       => [:dash]
  else                   => []
}

// Two fingers never land at quite the same time, so a dash with no aim waits this long for one.
const aim_patience_ticks = 5

// Two keys or fingers may hold the same button. A hold that's asleep does nothing to her.
data Hold { source: Source, button: Button, is_asleep: Bool = false }
data WantedDash { aim: Direction?, ticks_waited: Int = 0 }

pub type Controls {
  holds: List<Hold> = [],
  wants_jump: Bool = false,
  wanted_dash: WantedDash? = none,
}

pub fn Controls.new() -> Controls { Controls {} }

// Makes these the buttons that `source` holds. Those that it didn't hold before are pressed.
pub fn Controls.hold(edit self, source: Source, buttons: [Button]) {
  @holds.retain(hold => hold.source != source or (buttons.has(hold.button) and not hold.is_asleep))
  for button in buttons {
    hold = Hold { source, button }
    if @holds.has(hold) { continue }
    @holds.push(hold)
    match button {
      :jump => @wants_jump = true
      :dash => @wanted_dash = WantedDash { aim: @aim() }
      :arrow(_) => if @wanted_dash is not none { @wanted_dash = WantedDash { aim: @aim() } }
      :middle => {}
    }
  }
}

pub fn Controls.release(edit self, source: Source) { @hold(source, []) }

pub fn Controls.release_fingers(edit self) { @holds.retain(hold => hold.source is :key(_)) }

// Forgets any waiting press. Keys go on as they were, and a finger is asleep until it next moves.
pub fn Controls.restart(edit self) {
  self = Controls {
    holds: @holds.map(hold => Hold { ..hold, is_asleep: hold.source is :finger(_) }),
  }
}

pub fn Controls.is_down(self, source: Source) -> Bool { @holds.any(hold => hold.source == source) }

pub fn Controls.arrows_under_fingers(self) -> List<Direction> {
  Direction.all.filter(arrow => {
    @holds.any(hold => hold.source is :finger(_) and hold.button == :arrow(arrow))
  })
}

fn Controls.is_held(self, button: Button) -> Bool {
  @holds.any(hold => hold.button == button and not hold.is_asleep)
}

// If left and right are both held, the later one wins.
fn Controls.sideways(self) -> Direction? {
  last = try @holds.last_where(hold => hold.button is :arrow(:left | :right) and not hold.is_asleep)
  if last.button is :arrow(direction) { direction } else { none }
}

// Up is also a jump, so it only aims a dash when no other arrow is held.
fn Controls.aim(self) -> Direction? {
  if @is_held(:arrow(:down)) { return :down }
  if @sideways() is some(direction) { return direction }
  if @is_held(:arrow(:up)) { :up } else { none }
}

// The input for one tick. A press is given out once, even if it was let go before the tick came.
pub fn Controls.next_input(edit self) -> Input {
  steer = match @sideways() {
    some(:left) => -1
    some(_) => 1
    none => 0
  }

  input = Input {
    steer,
    holds_jump: @is_held(:jump),
    presses_jump: replace(edit @wants_jump, false),
  }

  wanted = @wanted_dash.take() else return input
  if wanted.aim is none and wanted.ticks_waited < aim_patience_ticks {
    @wanted_dash = WantedDash { aim: none, ticks_waited: wanted.ticks_waited + 1 }
    return input
  }

  Input { ..input, aim: wanted.aim, presses_dash: true }
}
