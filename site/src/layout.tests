// Where the words and buttons go, over a level.
import test_tabs { BrowserTab, becomes_true, css, wait }
import ./helpers { moves_at, overlays, play, playing_in, rects }
import ./picture/camera
import ./picture/geometry { Rect, Vector, square_around }
import ./rules/journey { Tally }

with test_tabs

fn expect_all_whole(tab: BrowserTab, width: Int, height: Int) {
  shown = rects(tab, overlays)
  cut_off = shown.filter(
    it => it.left < 0.0 or it.top < 0.0 or it.right > F64(width) or it.bottom > F64(height)
  )
  overlapping = shown.filter(it => shown.count(other => other.overlaps(it)) > 1)
  expect (width, height, cut_off, overlapping) == (width, height, [], [])
  expect not tab.overflows_horizontally(css(".plate"))
}

test "on a small phone, all of the second level's words can be read whole" {
  set_time_limit(120s)
  (width, height) = each((568, 320), (667, 330), (320, 568))
  tab = playing_in(width, height, 1)
  wait(1s)
  expect tab.texts(css(".place > *")) == ["Something Is Following", "Level 2 of 9 · 54 cm tall"]
  expect tab.is_visible("Round 5 takes every square marked ✕")
  expect tab.is_visible("The drill is after you now. Dash down, and stay out of red squares.")
  expect rects(tab, overlays).size == 9
  expect_all_whole(tab, width, height)
}

// The drop itself is just off the screen, and this is the badge that points to it.
test "on a sideways phone, nothing covers the dewdrop that the second level's advice is about" {
  set_time_limit(120s)
  tab = playing_in(568, 320, 1)
  drop = Vector { x: 284.0, y: 248.0 }
  for pause in [1s, 3s] {
    wait(pause)
    color = tab.color_at(css("canvas"), drop.x + 2.0, drop.y)
    expect color.b > 200 and color.r < 120
    expect tab.is_visible(css(".advice p"))
    expect rects(tab, overlays).filter(it => it.overlaps(square_around(drop, 40.0))) == []
  }
}

// The least that's promised, some real screens, and the corners of each layout in hud.css.
const windows: List<(Int, Int)> = [
  (568, 320), (667, 330), (568, 400), (640, 360), (844, 390), (2_000, 320), (569, 568), (568, 568),
  (320, 568), (360, 568), (390, 740), (521, 568), (320, 1_400), (799, 600), (799, 1_100),
  (800, 599), (800, 600), (800, 1_400), (1_350, 600), (1_351, 600), (1_920, 950), (3_440, 1_300),
]

// She's in the middle of the window whenever she's at rest.
fn expect_good_layout_in_every_window(tab: BrowserTab) {
  for (width, height) in windows {
    tab.resize(width, height)
    expect_all_whole(tab, width, height)
    screen = Rect { left: 0.0, top: 0.0, right: F64(width), bottom: F64(height) }
    too_near = rects(tab, ".banner, .advice p").filter(it => {
      (it.nearest_to(screen.center()) - screen.center()).length() < 6.0 * camera.tile_pixels(screen)
    })

    expect (width, height, too_near) == (width, height, [])
  }

  tab.resize(568, 320)
}

// The first four levels have all of the advice, but for that on being caught.
test "in any window, no two things overlap, and advice and banners are six tiles from the middle" {
  set_time_limit(240s)
  (is_touch, depth) = (each(true, false), each(0..4))
  tab = playing_in(568, 320, depth, is_touch: is_touch)
  var seen = Set<List<Text>>()
  play(tab, moves_at(depth), () => {
    words = tab.texts(css(".banner, .advice"))
    if not seen.has(words) { expect_good_layout_in_every_window(tab) }
    seen.add(words)
  })

  expect seen.size >= 3 and tab.has_text(css(".banner"), "Now she’s")
}

test "the same holds with the most drops, a long way down, after ten hours, and when she's caught" {
  set_time_limit(240s)
  (is_touch, depth) = (each(true, false), each(8, 100))
  tab = playing_in(568, 320, depth, is_touch: is_touch, tally: Tally { ticks: 3_600_000 })
  expect_good_layout_in_every_window(tab)
  expect becomes_true(10s, () => tab.is_visible("Caught! You keep your dewdrops."))
  expect_good_layout_in_every_window(tab)
}

test "nothing overlaps a thousand levels down, with the longest time that can be saved" {
  set_time_limit(120s)
  tab = playing_in(568, 320, 1_000, tally: Tally { ticks: 2.pow(56) })
  for (width, height) in [(568, 320), (320, 568), (800, 600)] {
    tab.resize(width, height)
    expect_all_whole(tab, width, height)
  }
}
