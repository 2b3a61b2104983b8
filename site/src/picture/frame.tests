import test_tabs { BrowserTab, TestColor, css, wait }
import ../helpers/boxes { window_of }
import ../helpers/opening { open_at, playing_at }
import ../helpers/pixels { brightness }
import ../helpers/playing { moves_at, play }
import ./geometry { Vector }

with test_tabs

fn pixel(tab: BrowserTab, x: Int, y: Int) -> TestColor {
  tab.color_at(css("canvas"), F64(x), F64(y))
}

fn brightness_at(tab: BrowserTab, at: Vector) -> Int {
  brightness(tab.color_at(css("canvas"), at.x, at.y))
}

fn is_white(tab: BrowserTab, x: Int, y: Int) -> Bool { brightness(pixel(tab, x, y)) > 720 }

// A label is a white tag, whose top edge is clear of its words. Its width goes by the machine's
// font.
fn label_width(tab: BrowserTab, x: Int, y: Int) -> Int {
  var half = 0
  while is_white(tab, x - half, y - 10) and is_white(tab, x + half, y - 10) { half += 1 }
  half * 2
}

fn has_words(tab: BrowserTab, x: Int, y: Int) -> Bool {
  List.filled_by(30, i => brightness(pixel(tab, x - 15 + i, y))).count(it => it < 300) >= 4
}

// The sponge is 384 pixels wide around (576, 300). After nine levels she's at (459, 217), and the
// lens is 77 pixels in radius around (668, 392), with tiles of 25.6 pixels.
fn expect_her_in_the_lens(tab: BrowserTab) {
  // The line from her place on the sponge leads to its rim.
  expect is_white(tab, 522, 270) and is_white(tab, 584, 322)
  expect is_white(tab, 668, 315) and is_white(tab, 744, 392) and is_white(tab, 668, 468)

  // Her room is three tiles across, with plain sponge on every side, and she stands on its floor.
  for (right, down) in [(-1, -1), (1, -1), (-1, 1), (1, 1)] {
    expect brightness(pixel(tab, 668 + right * 35, 388 + down * 34)) < 280
    expect brightness(pixel(tab, 668 + right * 42, 388 + down * 34)) > 400
    expect brightness(pixel(tab, 668 + right * 35, 388 + down * 42)) > 400
  }

  expect is_white(tab, 668, 419)
}

test "the zoom out labels the arenas as they pass, and ends with a lens on her hiding place" {
  set_time_limit(240s)
  tab = playing_at(8)
  play(tab, moves_at(8), () => {})

  // "2.8 cm" is on an edge that two arenas share, and the outer one's line doesn't cross it.
  wait(7_200ms)
  expect has_words(tab, 504, 473) and is_white(tab, 504 + label_width(tab, 504, 473) / 2, 470)

  // The arena that's two out from hers is now 296 pixels across, with "8.3 cm" on its lower edge.
  wait(800ms)
  expect is_white(tab, 292, 220) and is_white(tab, 440, 71)
  expect has_words(tab, 440, 367)
  longer_label = label_width(tab, 440, 367)

  wait(9_500ms)
  expect tab.is_visible("Keep going down")
  expect_her_in_the_lens(tab)

  // The whole sponge's label, "182 m", is a letter shorter.
  expect has_words(tab, 576, 492)
  expect 30 < label_width(tab, 576, 492) < longer_label
}

test "the title shows a returning player the same lens, once it has replayed the rounds" {
  set_time_limit(120s)
  tab = open_at(9)
  wait(5_500ms)
  expect not is_white(tab, 668, 419)
  wait(2s)
  expect_her_in_the_lens(tab)
}

test "the title marks the fifth round's squares before it drills them" {
  set_time_limit(120s)
  tab = open_at(9)
  tab.resize(1_280, 800)

  // One of them is 2.5 pixels wide around (1027.8, 506.2), and goes five seconds in.
  wait(3_900ms)
  plain = brightness(pixel(tab, 1_027, 506))
  wait(1s)
  marked = brightness(pixel(tab, 1_027, 506))
  wait(200ms)
  expect plain - 50 > marked > brightness(pixel(tab, 1_027, 506)) + 50
}

// A square of this round, on the diagonal beyond the sponge's center, where the drill never is.
fn square_of_round(sponge: Rect, round: Int) -> Rect {
  size = sponge.width() / 3.0.powi(round)
  along = sponge.width() * 2.0 / 3.0 + if round == 1 { -size / 6.0 } else { size * 1.5 }
  geometry.square_around(sponge.corner() + Vector { x: along, y: along }, size)
}

test "in any window, the title marks every square of a pixel or more until its round" {
  set_time_limit(120s)
  (width, height) = each((300, 200), (390, 800), (800, 600), (1_920, 1_080))
  tab = open_at(9)
  tab.resize(width, height)
  sponge = camera.whole_sponge(window_of(width, height))
  wait(100ms)
  plain = brightness_at(tab, square_of_round(sponge, 2).center())

  // A round falls in each second.
  var unmarked_rounds = List<Int>()
  for round in 1..=12 {
    square = square_of_round(sponge, round)
    if square.width() < 1.0 { break }
    wait(800ms)
    before = brightness_at(tab, square.center())
    wait(200ms)
    after = brightness_at(tab, square.center())
    if not (plain - 10 > before > after + 10) { unmarked_rounds.push(round) }
  }

  expect unmarked_rounds == []
}
