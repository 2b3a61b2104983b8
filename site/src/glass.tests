// She's seldom quite in the middle of the screen, so what's near her can be behind the words.
import test_tabs { BrowserTab, css, wait }
import ./controls { Button, Controls }
import ./game { Game }
import ./helpers/boxes { overlays, rects, window_of }
import ./helpers/driver { Driver }
import ./helpers/opening { Device, playing_at, touch_screen }
import ./helpers/pixels { is_bright_red }
import ./helpers/playing { moves_at, play_by_frames }
import ./picture/camera
import ./picture/geometry { Rect, Vector, square_around }
import ./rules/arena { Block }
import ./rules/runner { Input }

with test_tabs

fn buttons_of(move: Input) -> List<Button> {
  var buttons = List<Button>()
  if move.aim is some(aim) { buttons.push(:arrow(aim)) }
  if move.steer != 0 {
    buttons.push(:arrow(if move.steer < 0 { :left } else { :right }))
  }

  if move.holds_jump { buttons.push(:jump) }
  if move.presses_dash { buttons.push(:dash) }
  buttons
}

// Plays a level on the page and in a Game beside it, which tells `watch` where things are. A save
// fails first, so that its notice is among the words.
fn watch_level(width: Int, height: Int, depth: Size, watch: fn(BrowserTab, Game, Rect)) {
  tab = playing_at(depth, device: touch_screen(width, height))
  tab.set_reduced_motion(true)
  tab.set_storage_full(true)
  tab.click("Mute")
  screen = window_of(width, height)
  var game = Driver.in_descent(depth).game, controls = Controls()
  var is_new_move = true
  play_by_frames(tab, moves_at(depth), (move, is_over) => {
    if is_new_move {
      controls.hold(
        :finger(1),
        if move.holds_jump and not move.presses_jump { [:jump] } else { [] },
      )
      controls.hold(:finger(1), buttons_of(move))
    }

    is_new_move = is_over
    _ = game.advance(100.0, () => controls.next_input())
    watch(tab, game, screen)
  })

  expect game.journey.depth() == depth + 1 and tab.has_text(css(".banner"), "Now she’s")
}

fn hole_in_tiles(block: Block) -> Rect {
  center = Vector { x: F64(block.x) * 3.0 + 1.5, y: F64(block.y) * 3.0 + 1.5 }
  square_around(center, if block.is_room() { 3.0 } else { 1.0 })
}

fn hole_on_screen(game: Game, screen: Rect, block: Block) -> Rect {
  arena = camera.shot_of(game, screen).ancestor(0).rect
  (hole, tile) = (hole_in_tiles(block), arena.width() / 81.0)
  square_around(arena.corner() + hole.center() * tile, hole.width() * tile)
}

// Where a block's hole is on the screen, or none unless some of it is within six tiles of her.
fn near_hole(game: Game, screen: Rect, block: Block) -> Rect? {
  her = game.runner_at()
  if (hole_in_tiles(block).nearest_to(her) - her).length() > 6.0 { return none }
  hole_on_screen(game, screen, block)
}

// test/glass.js checks that the picture really does show through whatever has this attribute.
fn opaque_overlays(tab: BrowserTab) -> List<Rect> {
  rects(tab, "{overlays}:not([data-see-through])")
}

fn has_a_red_corner(tab: BrowserTab, screen: Rect, mark: Rect) -> Bool {
  reach = 23.0 * if mark.width() > 50.0 { 1.41 } else { 0.66 }
  [(-1.0, -1.0), (1.0, -1.0), (-1.0, 1.0), (1.0, 1.0)].any(((x, y)) => {
    at = mark.center() + Vector { x, y } * reach
    screen.has(at) and is_bright_red(tab.color_at(css("canvas"), at.x, at.y))
  })
}

test "on a sideways phone, each warning near her in the fourth level shows in every frame" {
  set_time_limit(240s)
  var marks_during_advice = 0
  watch_level(568, 320, 3, (tab, game, screen) => {
    opaque = opaque_overlays(tab)
    for (block, danger) in game.journey.level.dangers() {
      if danger is not :marked(_) or game.scene != :playing { continue }
      mark = near_hole(game, screen, block) else continue
      expect opaque.filter(it => it.overlaps(mark)) == []
      if screen.grown(-8.0).has(mark.center()) { expect has_a_red_corner(tab, screen, mark) }
      if tab.has_text(css("main"), "These bits keep a beat") { marks_during_advice += 1 }
    }
  })

  expect marks_during_advice > 20
}

fn blocks_that_matter(game: Game) -> List<Block> {
  level = game.journey.level
  dangerous = level.dangers().filter(it => it.1 is not :clear).map(it => it.0)
  dangerous + level.drops_left + [level.course.checkpoint]
}

test "no warning, bit, drop or checkpoint within six tiles of her is ever behind anything dark" {
  set_time_limit(240s)
  ((width, height), depth) = (each((568, 320), (320, 568)), each(1, 2, 6))
  var let_through = 0
  watch_level(width, height, depth, (tab, game, screen) => {
    near = blocks_that_matter(game).filter_map(block => near_hole(game, screen, block))
    opaque = opaque_overlays(tab)
    expect near.filter(hole => opaque.any(it => it.overlaps(hole))) == []
    let_through += rects(tab, overlays).count(it => near.any(hole => it.overlaps(hole)))
  })

  expect let_through > 0
}

test "the pad is see-through while the badge of a far drop is behind it, and dark again afterward" {
  set_time_limit(120s)
  tab = playing_at(3, device: touch_screen(568, 320))
  wait(1s)

  // The nearest drop is nine tiles to her left and eight below, which a taller screen shows.
  expect tab.color_at(css("canvas"), 79.0, 248.0).b > 200
  expect rects(tab, "[data-see-through]") == rects(tab, ".pad")
  tab.resize(568, 500)
  wait(100ms)
  expect rects(tab, "[data-see-through]") == []
}

test "at 1280 by 720, the second level's advice lets its dewdrop through" {
  set_time_limit(120s)
  tab = playing_at(1, device: Device { width: 1_280, height: 720 })
  wait(4s)

  // The drop is 7.86 tiles below her, and a tile is 36.9 pixels.
  color = tab.color_at(css("canvas"), 643.0, 652.0)
  expect color.b > 200 and color.r < 120
  expect rects(tab, ".advice p").any(it => it.has(Vector { x: 643.0, y: 652.0 }))
  expect rects(tab, "[data-see-through]") == rects(tab, ".advice p")
}

test "advice is see-through over a warning, a bit, a drop or the checkpoint at any distance" {
  set_time_limit(240s)
  (width, height, depth) = each((1_280, 720, 1), (568, 320, 0), (800, 600, 3))
  var far_ones_let_through = 0, frames_with_a_back = 0
  watch_level(width, height, depth, (tab, game, screen) => {
    (advice, opaque) = (rects(tab, ".advice p"), rects(tab, ".advice p:not([data-see-through])"))
    frames_with_a_back += opaque.size
    for block in blocks_that_matter(game) {
      hole = hole_on_screen(game, screen, block)
      expect opaque.filter(it => it.overlaps(hole)) == []
      if near_hole(game, screen, block) is none {
        far_ones_let_through += advice.count(it => it.overlaps(hole))
      }
    }
  })

  expect far_ones_let_through > 0 and frames_with_a_back > 0
}
