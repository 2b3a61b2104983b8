import test_tabs { BrowserTab, TestColor, css, wait }
import ../helpers/opening { open_at, playing_at }
import ../helpers/pixels { Display, brightness, color, seen_from }
import ../rules/arena { Block, Tile }
import ../rules/journey { Journey, Tally, hideout_at }
import ../rules/sponge { Ninth, middle }

with test_tabs

// A hole is dark, and a marked tile is darker at its middle than at its corner.
fn symbol_on_screen(tab: BrowserTab, display: Display, center: Vector) -> Str {
  corner = brightness(color(tab, center.x - 0.33, center.y - 0.33, display: display))
  if corner < 280 { return "." }
  if brightness(color(tab, center.x, center.y, display: display)) < corner - 30 { "x" } else { "#" }
}

// Either the tile itself is doomed, or once the level's round has fallen, its middle ninth is.
fn symbol_by_address(address: [Ninth], round: Size) -> Str {
  if not sponge.is_solid(address, round) { return "." }
  if sponge.is_doomed(address + [middle], round) { "x" } else { "#" }
}

// The blocks below her and to either side, apart from those that have something drawn over them.
fn bare_blocks(journey: Journey) -> List<Block> {
  (room, course) = (journey.hideout.room, journey.level.course)
  taken = course.drops + course.bits.map(bit => bit.block) + [course.checkpoint]
  var blocks = List<Block>()
  for y in room.y + 1..=min(room.y + 2, 26) {
    for x in max(room.x - 3, 0)..=min(room.x + 3, 26) {
      block = Block { x, y }
      if x != room.x and not taken.has(block) { blocks.push(block) }
    }
  }

  blocks
}

// Compares each tile of those blocks with its address, and returns the symbols that it found.
fn expect_true_tiles(
  tab: BrowserTab,
  display: Display,
  journey: Journey,
  round: Size,
) -> Set<Text> {
  var found = Set<Text>()
  for block in bare_blocks(journey) {
    for i in 0..9 {
      tile = Tile { x: block.x * 3 + i % 3, y: block.y * 3 + i / 3 }
      offset = Vector { x: F64(i % 3 - 1), y: F64(i / 3 - 1) }
      shown = symbol_on_screen(tab, display, seen_from(journey.hideout.room, block) + offset)
      expect (tile, shown)
        == (tile, symbol_by_address(journey.hideout.path + tile.address(), round))
      found.add(shown)
    }
  }

  found
}

test "the canvas has holes and marks just where the addresses say, before a round and after it" {
  set_time_limit(120s)
  (depth, display) =
    each((1, Display.small), (60, Display.small), (1, Display.large), (60, Display.sideways_phone))
  journey = Journey(hideout_at(depth), Tally {})
  tab = playing_at(depth, device: display.device())
  tab.set_reduced_motion(true)

  // These are the first frame of the countdown and the last.
  expect expect_true_tiles(tab, display, journey, depth + 3) == Set.of(["#", "x", "."])
  wait(2_100ms)
  expect expect_true_tiles(tab, display, journey, depth + 3) == Set.of(["#", "x", "."])

  // The crumbs have settled, and each tile that's left has a small mark for the round after.
  wait(1s)
  expect expect_true_tiles(tab, display, journey, depth + 4) == Set.of(["x", "."])
}

test "a doomed square is tinted beside its cross, and darkens as its round comes closer" {
  tab = playing_at(1)

  // The second tile under her floor is doomed, and its cross doesn't reach its left side.
  (plain, early) = (brightness(color(tab, -0.6, 1.86)), brightness(color(tab, -0.4, 1.86)))
  wait(2s)
  expect plain - 50 > early > brightness(color(tab, -0.4, 1.86)) + 30
}

test "the sponge beyond her arena is dimmed" {
  tab = playing_at(1)

  // She's 13.5 tiles from the arena's right edge, and the tiles on both sides of that are solid.
  inside = brightness(color(tab, 13.0, 1.0))
  expect inside > 330 and 100 < brightness(color(tab, 14.0, 1.0)) < inside * 2 / 3
}

test "on the whole sponge, the stamps have the third and fourth rounds' holes in their places" {
  set_time_limit(120s)
  tab = open_at(9)
  wait(7_500ms)

  // The sponge is 384 pixels wide from (384, 108). A solid tile has a hole at its own middle too.
  for i in 0..81 {
    tile = Tile { x: 54 + i % 9, y: 9 + i / 9 }
    at = Vector { x: F64(tile.x) + 0.2, y: F64(tile.y) + 0.2 } * (384.0 / 81.0)
    looks_solid = brightness(tab.color_at(css("canvas"), 384.0 + at.x, 108.0 + at.y)) > 270
    expect (tile, looks_solid) == (tile, sponge.is_solid(tile.address(), 4))
  }
}

// The distant sponge shows through the room below her, in the second level.
fn colors_in_the_distance(tab: BrowserTab, display: Display) -> List<TestColor> {
  List.filled_by(40, i => {
    color(tab, F64(i % 10) * 0.77 - 3.5, F64(i / 10) * 0.73 + 3.55, display: display)
  })
}

test "nothing in the distance is marked, so in any window a round leaves it just as it was" {
  set_time_limit(120s)
  display = each(Display.all)
  tab = playing_at(1, device: display.device())
  tab.set_reduced_motion(true)
  before = colors_in_the_distance(tab, display)
  wait(3_500ms)
  expect colors_in_the_distance(tab, display) == before

  // There's a sponge there to see, with holes in it.
  expect before.any(it => brightness(it) < 75) and before.any(it => brightness(it) > 85)
}
