fn holding(codes: [Str]) -> Controls {
  var controls = Controls()
  for code in codes { controls.hold(:key(code), buttons_for_key(code)) }
  controls
}

test "the later of left and right wins, and the other takes over when it's let go" {
  var controls = holding(["ArrowRight", "KeyA"])
  expect controls.next_input().steer == -1
  controls.release(:key("KeyA"))
  expect controls.next_input().steer == 1
}

test "a button stays held until both of its keys are let go" {
  var controls = holding(["ArrowLeft", "KeyA"])
  controls.release(:key("KeyA"))
  expect controls.next_input().steer == -1
}

test "a tap between two ticks still jumps, once" {
  var controls = holding(["Space"])
  controls.release(:key("Space"))
  expect controls.next_input() == Input { presses_jump: true }
  expect controls.next_input() == Input {}
}

test "a key that repeats doesn't jump again" {
  var controls = holding(["Space"])
  _ = controls.next_input()
  controls.hold(:key("Space"), [:jump])
  expect controls.next_input() == Input { holds_jump: true }
}

test "down aims a dash before sideways does, and sideways before up" {
  for (codes, aim) in [
    (["ArrowDown", "ArrowRight", "KeyX"], Direction.down),
    (["ArrowLeft", "ArrowUp", "KeyX"], Direction.left),
    (["KeyW", "ArrowUp", "KeyK"], Direction.up),
  ] {
    var controls = holding(codes)
    input = controls.next_input()
    expect input.presses_dash and input.aim == aim
  }
}

test "an arrow that comes a moment after the dash key still aims it" {
  var controls = holding(["KeyX"])
  for _ in 0..3 { expect not controls.next_input().presses_dash }
  controls.hold(:key("ArrowDown"), [:arrow(:down)])
  expect controls.next_input() == Input { aim: :down, presses_dash: true }
}

test "a dash with no arrow goes off unaimed, once" {
  var controls = holding(["KeyX"])
  inputs = List.filled_by(20, _ => controls.next_input())
  expect inputs.filter(input => input.presses_dash) == [Input { presses_dash: true }]
}

test "a fresh race keeps the keys that are held, but no finger and no waiting press" {
  var controls = Controls()
  controls.hold(:key("ArrowRight"), [:arrow(:right)])
  controls.hold(:key("KeyX"), [:dash])
  controls.hold(:finger(2), [:arrow(:left), :jump])
  controls.restart()
  expect controls.next_input() == Input { steer: 1 }
}

test "after a restart, a finger's arrow is still lit, and it steers again once it has moved" {
  var controls = holding(["ArrowRight"])
  controls.hold(:finger(2), [:arrow(:left)])
  controls.restart()
  expect controls.arrows_under_fingers() == [:left] and controls.next_input().steer == 1
  controls.hold(:finger(2), [:arrow(:left)])
  expect controls.next_input().steer == -1
}

test "letting go of the fingers leaves the keys held" {
  var controls = holding(["ArrowRight"])
  controls.hold(:finger(2), [:arrow(:left)])
  controls.release_fingers()
  expect not controls.is_down(:finger(2)) and controls.next_input().steer == 1
}
