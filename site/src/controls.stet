// Turns presses and releases, from keys or fingers, into the input for each tick.
import ./rules/arena { Direction }
import ./rules/runner { Input }

pub type Button = arrow(Direction) | jump | dash

// Keys go by their place on the keyboard, so that W, A, S and D work in any layout.
pub table buttons_for_key(code: Str) -> List<Button> {
  "ArrowLeft" or "KeyA"  => [:arrow(:left)]
  "ArrowRight" or "KeyD" => [:arrow(:right)]
  "ArrowUp" or "KeyW"    => [:arrow(:up), :jump]
  "ArrowDown" or "KeyS"  => [:arrow(:down)]
  "Space" or "KeyZ"      => [:jump]
  "KeyX" or "KeyK"       => [:dash]
  else                   => []
}

// Two fingers never land at quite the same time, so a dash with no aim waits this long for one.
const aim_patience_ticks = 5

// `source` names the key or the finger, since two of them may hold the same button.
data Hold { source: Text, button: Button }
data WantedDash { aim: Direction?, ticks_waited: Int = 0 }

pub type Controls {
  holds: List<Hold> = [],
  wants_jump: Bool = false,
  wanted_dash: WantedDash? = none,
}

pub fn Controls.new() -> Controls { Controls {} }

// Makes these the buttons that `source` holds. Those that it didn't hold before are pressed.
pub fn Controls.hold(edit self, source: Str, buttons: [Button]) {
  @holds.retain(hold => hold.source != source or buttons.has(hold.button))
  for button in buttons {
    hold = Hold { source, button }
    if @holds.has(hold) { continue }
    @holds.push(hold)
    match button {
      :jump => @wants_jump = true
      :dash => @wanted_dash = WantedDash { aim: @aim() }
      :arrow(_) => if @wanted_dash is not none { @wanted_dash = WantedDash { aim: @aim() } }
    }
  }
}

pub fn Controls.release(edit self, source: Str) { @hold(source, []) }

// A fresh race inherits no waiting press, and no finger, which may have lifted unheard.
pub fn Controls.keep_only_held_keys(edit self) {
  self = Controls { holds: @holds.filter(hold => not buttons_for_key(hold.source).is_empty()) }
}

pub fn Controls.is_down(self, source: Str) -> Bool { @holds.any(hold => hold.source == source) }

fn Controls.is_held(self, button: Button) -> Bool { @holds.any(hold => hold.button == button) }

// If left and right are both held, the later one wins.
fn Controls.sideways(self) -> Direction? {
  last = try @holds.last_where(hold => hold.button is :arrow(:left | :right))
  if last.button is :arrow(direction) { direction } else { none }
}

// Up is also a jump, so it only aims a dash when no other arrow is held.
fn Controls.aim(self) -> Direction? {
  if @is_held(:arrow(:down)) { return :down }
  if @sideways() is some(direction) { return direction }
  if @is_held(:arrow(:up)) { :up } else { none }
}

// The input for one tick. A press is given out once, even if it was let go before the tick came.
pub fn Controls.next_input(edit self) -> Input {
  steer = match @sideways() {
    some(:left) => -1
    some(_) => 1
    none => 0
  }

  input = Input {
    steer,
    holds_jump: @is_held(:jump),
    presses_jump: replace(edit @wants_jump, false),
  }

  wanted = @wanted_dash.take() else return input
  if wanted.aim is none and wanted.ticks_waited < aim_patience_ticks {
    @wanted_dash = WantedDash { aim: none, ticks_waited: wanted.ticks_waited + 1 }
    return input
  }

  Input { ..input, aim: wanted.aim, presses_dash: true }
}
