// Controls for two thumbs. They show only where a finger is the main pointer.
import icons { Icon }
import ./controls { Button, Source }
import ./held
import ./picture/geometry { Vector }
import ./rules/arena { Direction }

// A thumb that's this close to the pad's center, in pixels, is only resting there.
const dead_zone = 14.0

// A browser gives a button the touches that land just outside it, so a finger has slid off only
// once it's also this many pixels from where it landed.
const least_slide = 8.0

pub view TouchControls() {
  <div class="touch">
    <ArrowPad/>
    <ThumbButton label="Dash" button={:dash}/>
    <ThumbButton label="Jump" button={:jump}/>
  </div>
}

// Each finger holds its own buttons, so that lifting one doesn't let go of another's.
fn finger_of(event: PointerEvent) -> Source { :finger(event.id) }

// The thumb can roll from one arrow to another without lifting.
view ArrowPad() {
  fn steer(event: PointerEvent) {
    direction = direction_of(event.x - event.width / 2.0, event.y - event.height / 2.0)
    held.hold(finger_of(event), [if direction is some(toward) { :arrow(toward) } else { :middle }])
  }

  <div
    class="glass pad"
    role="group"
    aria-label="Arrows"
    on.pointerdown={steer(event)}
    on.pointermove={if held.is_down(finger_of(event)) { steer(event) }}
    on.pointerup={held.release(finger_of(event))}
    on.pointercancel={held.release(finger_of(event))}
  >
    for arrow in Direction.all {
      <Icon
        name={icons.chevron_up}
        class="arrow-{arrow.name}"
        class.held={held.lit_arrows.has(arrow)}
      />
    }
  </div>
}

fn direction_of(right: F64, down: F64) -> Direction? {
  if right.hypot(down) < dead_zone { return none }
  if right.abs() >= down.abs() {
    return if right < 0.0 { :left } else { :right }
  }

  if down < 0.0 { :up } else { :down }
}

// The empty pointermove keeps the finger's events coming here if it slides off.
view ThumbButton(label: Str, button: Button) {
  <button
    class="glass plain thumb"
    on.pointerdown={held.hold(finger_of(event), [button])}
    on.pointermove={}
    on.pointerup={held.release(finger_of(event))}
    on.pointercancel={held.release(finger_of(event))}
  >
    {label}
  </button>
}

// A browser sends no click for a finger while another is down, so this follows fingers itself. It
// stops a lone finger's click, which would act again, or land on whatever the press has opened.
pub view TapButton(children: view(), on.press, ...button) {
  // Where each finger that's pressing it landed.
  var fingers = Map<Int, Vector>()

  fn follow(event: PointerEvent) {
    landed = @fingers.get(event.id) else return
    is_inside = 0.0 <= event.x <= event.width and 0.0 <= event.y <= event.height
    has_slid = (place_of(event) - landed).length() > least_slide
    if has_slid and not is_inside { _ = @fingers.swap_remove(event.id) }
  }

  fn lift(event: PointerEvent) {
    follow(event)
    if not @fingers.has(event.id) { return }
    @fingers.clear()
    on.press()
  }

  <button
    ...
    on.pointerdown={if is_finger(event) { @fingers[event.id] = place_of(event) }}
    on.pointermove={follow(event)}
    on.pointerup={lift(event)}
    on.pointercancel={_ = @fingers.swap_remove(event.id)}
    on.touchend.prevent={}
    on.click={if not is_finger(event) { on.press() }}
  >
    children()
  </button>
}

// A pen counts, since some browsers treat one as a finger.
fn is_finger(event: PointerEvent) -> Bool { event.touch or event.pen }

fn place_of(event: PointerEvent) -> Vector { Vector { x: event.x, y: event.y } }
