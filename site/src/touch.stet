// Controls for two thumbs. They show only where a finger is the main pointer.
import icons { Icon }
import ./controls { Button }
import ./rules/arena { Direction }
import ./session

// A thumb that's this close to the pad's center, in pixels, is only resting there.
const dead_zone = 14.0

pub view TouchControls() {
  <div class="touch">
    <ArrowPad/>
    <ThumbButton label="Dash" button={:dash}/>
    <ThumbButton label="Jump" button={:jump}/>
  </div>
}

// The thumb can roll from one arrow to another without lifting.
view ArrowPad() {
  var finger: Int? = none
  var direction: Direction? = none

  fn steer(event: PointerEvent) {
    if @finger != event.id { return }
    @direction = direction_of(event.x - event.width / 2.0, event.y - event.height / 2.0)
    session.hold("pad", if @direction is some(toward) { [:arrow(toward)] } else { [] })
  }

  fn lift(event: PointerEvent) {
    if @finger != event.id { return }
    @finger = none
    @direction = none
    session.release("pad")
  }

  <div
    class="pad"
    role="group"
    aria-label="Arrows"
    on.pointerdown={
      @finger = event.id
      steer(event)
    }
    on.pointermove={steer(event)}
    on.pointerup={lift(event)}
    on.pointercancel={lift(event)}
  >
    for arrow in Direction.all {
      <Icon name={icons.chevron_up} class="arrow-{arrow.name}" class.held={@direction == arrow}/>
    }
  </div>
}

fn direction_of(right: F64, down: F64) -> Direction? {
  if right.hypot(down) < dead_zone { return none }
  if right.abs() >= down.abs() {
    return if right < 0.0 { :left } else { :right }
  }

  if down < 0.0 { :up } else { :down }
}

// The empty pointermove keeps the finger's events coming here if it slides off.
view ThumbButton(label: Str, button: Button) {
  <button
    class="plain thumb"
    on.pointerdown={session.hold(label, [button])}
    on.pointermove={}
    on.pointerup={session.release(label)}
    on.pointercancel={session.release(label)}
    on.contextmenu.prevent={}
  >
    {label}
  </button>
}
