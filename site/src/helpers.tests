// Steps that the page tests share.
import json
import test_tabs { BrowserTab, TestColor, css, open_blank_tab, wait }
import ./picture/geometry { Rect, Vector }
import ./rules/arena { Block }
import ./rules/bot
import ./rules/journey { Hideout, Journey, Tally, hideout_at }
import ./rules/progress { Progress }
import ./rules/recording { Recording, Run }
import ./rules/runner { Input }

// The windows that the picture is checked in, and how many pixels wide a tile is in each.
pub table Display | width: Int | height: Int | pixel_ratio: F64 | tile: F64 {
  small           | 800        | 600         | 1.0              | 26.647
  large           | 1_920      | 1_080       | 1.0              | 55.385
  sideways_phone  | 844        | 390         | 3.0              | 23.0
}

// Opens the page for a player who has already passed this many checkpoints.
pub fn open_at(depth: Size, tally: Tally = Tally {}) -> BrowserTab {
  open_in(hideout_at(depth), tally: tally)
}

// A frame is exactly ten ticks, which keeps a test quick and lets it repeat the bot's moves to the
// tick.
pub fn open_in(hideout: Hideout, tally: Tally = Tally {}, display: Display = :small) -> BrowserTab {
  tab = open_blank_tab()
  tab.set_frame_rate(10)
  tab.resize(display.width, display.height, pixel_ratio: display.pixel_ratio)
  tab.visit("/")
  store_progress(tab, Progress { hideout, tally })
  tab.reload()
  tab
}

pub fn store_progress(tab: BrowserTab, progress: Progress) {
  tab.store(:unsent, "progress", json.encode(progress))
}

// Opens the title for a player who has passed this many checkpoints, and is owed the ending.
pub fn owed_at(depth: Size) -> BrowserTab {
  tab = open_at(0)
  store_progress(tab, Progress { hideout: hideout_at(depth), owes_ending: true })
  tab.reload()
  tab
}

// Returns when the level's clock is at zero.
pub fn start_level(tab: BrowserTab) {
  tab.click(css("button.primary"))
  while tab.count(css("progress")) == 0 { wait(100ms) }
}

pub fn playing_at(depth: Size, display: Display = :small) -> BrowserTab {
  tab = open_in(hideout_at(depth), display: display)
  start_level(tab)
  tab
}

// Opens the title on a touch screen, or in a plain window, of this size.
pub fn title_in(width: Int, height: Int, progress: Progress, is_touch: Bool = true) -> BrowserTab {
  tab = open_blank_tab()
  if is_touch { tab.add_touch_screen() }
  tab.set_frame_rate(10)
  tab.resize(width, height)
  tab.visit("/")
  store_progress(tab, progress)
  tab.reload()
  tab
}

pub fn playing_in(
  width: Int,
  height: Int,
  depth: Size,
  is_touch: Bool = true,
  tally: Tally = Tally {},
) -> BrowserTab {
  tab = title_in(width, height, Progress { hideout: hideout_at(depth), tally }, is_touch: is_touch)
  start_level(tab)
  tab
}

pub fn moves_at(depth: Size) -> List<Input> {
  bot.moves_through(Journey(hideout_at(depth), Tally {}).level)
}

// Makes the bot's moves on the keyboard, and calls `watch` after each.
pub fn play(tab: BrowserTab, moves: [Input], watch: fn()) {
  play_by_frames(tab, moves, (_, is_over) => if is_over { watch() })
}

// The same, but calls `watch` after each frame, with the move and whether that's now over.
pub fn play_by_frames(tab: BrowserTab, moves: [Input], watch: fn(Input, Bool)) {
  var is_space_down = false
  for move in moves {
    holds_space = move.holds_jump and not move.presses_dash
    if is_space_down and (move.presses_jump or not holds_space) { tab.key_up("space") }
    if holds_space and move.presses_jump { tab.key_down("space") }
    is_space_down = holds_space

    arrow = move.aim?.name else ["left", "", "right"][move.steer + 1]
    if arrow != "" { tab.key_down(arrow) }
    if move.presses_dash { tab.press("x") }
    for ticks in 10..=bot.move_ticks by 10 {
      wait(100ms)
      watch(move, ticks == bot.move_ticks)
    }

    if arrow != "" { tab.key_up(arrow) }
  }

  if is_space_down { tab.key_up("space") }
}

// In the first level, the spot to her right is in her room until she has run across to its wall.
pub fn is_at_far_wall(tab: BrowserTab) -> Bool {
  canvas = tab.bounding_box(css("canvas"))
  tab.color_at(css("canvas"), canvas.width / 2.0 + 45.0, canvas.height / 2.0 - 8.0).r > 180
}

// The color that's so many tiles from the middle of the screen, where she stands as a level begins.
pub fn color(tab: BrowserTab, right: F64, down: F64, display: Display = :small) -> TestColor {
  (x, y) = (F64(display.width) / 2.0, F64(display.height) / 2.0)
  tab.color_at(css("canvas"), x + right * display.tile, y + down * display.tile)
}

// How many tiles the center of a block is from her, while she stands on the floor of `room`.
pub fn seen_from(room: Block, block: Block) -> Vector {
  Vector { x: F64(block.x - room.x) * 3.0, y: F64(block.y - room.y) * 3.0 - 1.14 }
}

pub fn brightness(color: TestColor) -> Int { color.r + color.g + color.b }

// The least that's promised, some real screens, and the corners of each layout in hud.css.
pub const windows: List<(Int, Int)> = [
  (568, 320), (667, 330), (568, 400), (640, 360), (844, 390), (2_000, 320), (569, 568), (568, 568),
  (320, 568), (360, 568), (390, 740), (521, 568), (320, 1_400), (799, 600), (799, 1_100),
  (800, 599), (800, 600), (800, 1_400), (1_350, 600), (1_351, 600), (1_920, 950), (3_440, 1_300),
]

// All that's shown over a level.
pub const overlays = ":is(.plate, .hud button, .pad, .thumb, .save-notice)"

// Where each match is that shows.
pub fn rects(tab: BrowserTab, selector: Str) -> List<Rect> {
  if not tab.is_visible(css(selector)) { return [] }
  tab.bounding_boxes(css(selector)).map(box => {
    Rect { left: box.x, top: box.y, right: box.x + box.width, bottom: box.y + box.height }
  })
}

// A way through the first level: she runs right for `strides` moves, stands there, and then the bot
// takes over.
pub data Route { strides: Size, rest_ticks: Size, moves: List<Input> }

fn Route.inputs(self) -> List<Input> {
  List.filled(@strides * bot.move_ticks, Input { steer: 1 })
    + List.filled(@rest_ticks, Input {})
    + @moves.flat_map(bot.inputs)
}

fn after(depth: Size, inputs: [Input]) -> (Journey, Run) {
  var journey = Journey(hideout_at(depth), Tally {}), steps = Recording()
  for input in inputs {
    if journey.level.state == :escaped { break }
    steps.add(input)
    _ = journey.tick(input)
  }

  (journey, steps.finish(depth))
}

pub fn Route.run(self) -> Run { after(0, @inputs()).1 }

// The route that takes exactly this many ticks.
pub fn route_of(ticks: Size, strides: Size) -> Route {
  var rest_ticks = ticks - 300
  for _ in 0..10 {
    opening = Route { strides, rest_ticks, moves: [] }
    moves = bot.moves_through(after(0, opening.inputs()).0.level)
    route = Route { ..opening, moves }
    if route.run().ticks == ticks { return route }
    rest_ticks += ticks - route.run().ticks
  }

  panic("no route takes just that long")
}

// The odd ticks go by in frames of one tick each.
pub fn wait_ticks(tab: BrowserTab, ticks: Size) {
  wait(100ms * (ticks / 10))
  if ticks % 10 == 0 { return }
  tab.set_frame_rate(100)
  wait(10ms * (ticks % 10))
  tab.set_frame_rate(10)
}

// Call this with the level's clock at zero. It calls `meanwhile` as she begins her rest.
pub fn follow(tab: BrowserTab, route: Route, meanwhile: fn()) {
  play(tab, List.filled(route.strides, Input { steer: 1 }), () => {})
  meanwhile()
  wait_ticks(tab, route.rest_ticks)
  play(tab, route.moves, () => {})
}

// The bot's run through the level at this depth.
pub fn bot_run(depth: Size) -> Run { after(depth, moves_at(depth).flat_map(bot.inputs)).1 }

// Saves a run as another tab would.
pub fn store_run(tab: BrowserTab, run: Run) {
  tab.store_file("runs/0 {run.depth} {run.ticks}", json.encode(run))
}

// Opens the list, reads the rows that are drawn, and closes it.
pub fn listed(tab: BrowserTab) -> List<Text> {
  tab.click("Levels")
  rows = tab.texts(css("tbody tr:has(td + td)"))
  tab.click("Close")
  rows
}

// Chooses a row of the list, and returns when the race's clock is at zero.
pub fn start_race(tab: BrowserTab, level: Int) {
  tab.click("Levels")
  if level > 9 {
    tab.type("Search", "{level}")
    wait(1s)
  }

  tab.click(css("button[aria-label^='Race level {level},']"))
  while tab.count(css("progress")) == 0 { wait(100ms) }
}

// A race's running time, and the best.
pub fn race_times(tab: BrowserTab) -> List<Text> { tab.texts(css(".times > *")) }

// A result's time, and how it compares.
pub fn outcome(tab: BrowserTab) -> List<Text> { tab.texts(css(".outcome > *")) }

pub fn dash_down(tab: BrowserTab) {
  tab.key_down("down")
  tab.press("x")
  tab.key_up("down")
}

pub fn is_pale(color: TestColor) -> Bool { 110 < color.r < 215 and color.b > color.r + 15 }

// How many strides to her right the ghost is resting, a second into a race of the first level in
// which she stands still. A stride is 0.2 seconds of running, which is 1.4 tiles.
pub fn ghost_strides(tab: BrowserTab) -> List<Int> {
  wait(1s)
  [1, 2, 3].filter(strides => is_pale(color(tab, F64(strides) * 1.4 - 0.06, 0.08)))
}
