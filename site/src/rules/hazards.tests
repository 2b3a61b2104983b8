const block = Block { x: 4, y: 4 }

fn letter(danger: Danger) -> Str {
  match danger {
    :clear => "."
    :marked(_) => "m"
    :biting(_) => "B"
  }
}

// Four seconds from the round of drilling, with a letter for each fifth of a second.
fn timeline(rhythm: Rhythm) -> Text {
  List.filled_by(20, i => Text(letter(Bit { block, rhythm }.danger(fuse_ticks + i * 20)))).join("")
}

test "pulsing bits take turns, a beat apart, and a jammed one never stops" {
  expect timeline(:pulsing(0)) == "mmmmBBBB....mmmmBBBB"
  expect timeline(:pulsing(1)) == "...mmmmBBBB....mmmmB"
  expect timeline(:pulsing(3)) == "mBBBB....mmmmBBBB..."
  expect timeline(:jammed) == "BBBBBBBBBBBBBBBBBBBB"
}

test "no bit bites before the round" (rhythm: Rhythm) {
  expect Bit { block, rhythm }.danger(fuse_ticks - 1) is :marked(_)
}

test "the drill catches up with a runner who stays still, marks her block, and then bites it" {
  runner = body.center_of(block.center())
  var drill = Drill { at: runner.toward(:right, 5 * tile_size) }
  var seen = ""
  for _ in 0..265 {
    drill.hunt(runner, 400)
    seen.add(letter(drill.strike?.danger() else :clear))
    if drill.strike is some(strike) { expect strike.block == block }
  }

  expect seen == ".".repeat(99) + "m".repeat(80) + "B".repeat(35) + ".".repeat(51)
}

test "a strike stays where it was marked when the runner leaves" {
  runner = body.center_of(block.center())
  var drill = Drill { at: runner }
  drill.hunt(runner, 400)
  for _ in 0..80 { drill.hunt(runner.toward(:left, 3 * tile_size), 400) }
  expect drill.strike == Strike { block, age: 80 }
}

test "a drill with no speed never strikes" {
  runner = body.center_of(block.center())
  var drill = Drill { at: runner }
  drill.hunt(runner, 0)
  expect drill.strike is none
}

test "a bit's red square doesn't fill up at the round if the bit isn't about to bite" {
  bit = Bit { block, rhythm: :pulsing(1) }
  expect bit.danger(fuse_ticks) == :clear
  expect bit.danger(fuse_ticks - 1) == :marked(0)
}
