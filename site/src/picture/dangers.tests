import test_tabs { BrowserTab, TestColor, wait }
import ../helpers/opening { open_with, start_level }
import ../helpers/pixels { color, is_bright_red, seen_from }
import ../rules/journey { Hideout, hideout_at }
import ../rules/progress { Progress }
import ../rules/story { Chapter }

with test_tabs

const corners = [
  Vector { x: -1.0, y: -1.0 },
  Vector { x: 1.0, y: -1.0 },
  Vector { x: -1.0, y: 1.0 },
  Vector { x: 1.0, y: 1.0 },
]

// A spark or the drill's sight may pass over one corner, so this goes by most of them.
fn has_red_corners(tab: BrowserTab, center: Vector, reach: F64) -> Bool {
  spots = corners.map(corner => center + corner * reach)
  spots.count(spot => is_bright_red(color(tab, spot.x, spot.y))) >= 3
}

// A bite fills its block with red, and a warning has red brackets at its corners.
fn letter(tab: BrowserTab, block: Block, center: Vector) -> Str {
  (inside, bracket) = if block.is_room() { (1.15, 1.41) } else { (0.42, 0.66) }
  if has_red_corners(tab, center, inside) { return "B" }
  if has_red_corners(tab, center, bracket) { "m" } else { "." }
}

// What the block looks like in each of the next frames, which are a tenth of a second apart.
fn watch(tab: BrowserTab, block: Block, center: Vector, frames: Int) -> Text {
  var seen = ""
  for _ in 0..frames {
    seen.add(letter(tab, block, center))
    wait(100ms)
  }

  seen
}

// She stays on the floor of her room, and the picture doesn't shake.
fn standing_in(hideout: Hideout) -> BrowserTab {
  tab = open_with(Progress { hideout })
  tab.set_reduced_motion(true)
  start_level(tab)
  tab
}

test "a pulsing bit shows red brackets for 0.8 seconds before each bite, in a room or a pocket" {
  set_time_limit(120s)
  (depth, block) = each((3, Block { x: 4, y: 13 }), (7, Block { x: 19, y: 8 }))
  hideout = hideout_at(depth)
  tab = standing_in(hideout)

  // The round falls in the 23rd frame, and both of these bits are on the first beat.
  expect watch(tab, block, seen_from(hideout.room, block), 50)
    == "m".repeat(22) + "mmmmmmmmBBBBBBB.........mmmm"
}

test "every jammed bit on the screen is marked all through the countdown, and then bites" {
  set_time_limit(120s)
  hideout = hideout_at(4)
  tab = standing_in(hideout)
  bits = Chapter.maze.course().bits.filter(bit => {
    center = seen_from(hideout.room, bit.block)
    reach = if bit.block.is_room() { 1.5 } else { 0.75 }
    bit.rhythm == :jammed and center.x.abs() + reach < 15.0 and center.y.abs() + reach < 11.25
  })

  expect bits.size == 10
  for (pause, expected) in [(0ms, "m"), (1_100ms, "m"), (1s, "m"), (1s, "B")] {
    wait(pause)
    for bit in bits {
      expect (bit, letter(tab, bit.block, seen_from(hideout.room, bit.block))) == (bit, expected)
    }
  }
}

test "the drill's brackets show for 0.8 seconds before it bites" {
  set_time_limit(120s)
  hideout = hideout_at(1)
  tab = standing_in(hideout)
  wait(6_300ms)
  expect watch(tab, hideout.room, seen_from(hideout.room, hideout.room), 11) == "..mmmmmmmmB"
}

test "a sleeping checkpoint doesn't hide the drill's warning, when she's resting in it" {
  set_time_limit(120s)
  checkpoint = Block { x: 13, y: 20 }
  tab = standing_in(Hideout { ..hideout_at(1), room: Block { x: 13, y: 19 } })
  wait(2_300ms)
  tab.key_down("down")
  tab.press("x")
  wait(4_500ms)

  // On a pocket's floor, she's 0.14 of a tile below its center.
  expect watch(tab, checkpoint, Vector { y: -0.14 }, 11) == "..mmmmmmmmB"
}
