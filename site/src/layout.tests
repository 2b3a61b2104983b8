// Where the words and buttons go, over a level.
import test_tabs { BrowserTab, TestColor, becomes_true, css, wait }
import ./helpers/boxes { overlays, rects, window_of, windows }
import ./helpers/opening { Device, open_at, owed_at, playing_at, touch_screen, wait_for_countdown }
import ./helpers/playing { dash_down, moves_at, play }
import ./helpers/races { outcome, race_times, start_race, store_run }
import ./helpers/thumbs { touch_pad }
import ./picture/camera
import ./picture/geometry { Rect, Vector, square_around }
import ./rules/journey { Tally, hideout_at }
import ./rules/progress { Progress }
import ./rules/recording { idle_run }

with test_tabs

fn expect_all_whole(tab: BrowserTab, width: Int, height: Int) {
  shown = rects(tab, overlays)
  cut_off = shown.filter(
    it => it.left < 0.0 or it.top < 0.0 or it.right > F64(width) or it.bottom > F64(height)
  )
  overlapping = shown.filter(it => shown.count(other => other.overlaps(it)) > 1)
  expect (width, height, cut_off, overlapping) == (width, height, [], [])
  expect not tab.overflows_horizontally(css(".plate"))
}

test "on a small phone, all of the second level's words can be read whole" {
  set_time_limit(120s)
  (width, height) = each((568, 320), (667, 330), (320, 568))
  tab = playing_at(1, device: touch_screen(width, height))
  wait(1s)
  expect tab.texts(css(".place > *")) == ["Something Is Following", "Level 2 of 9 · 54 cm tall"]
  expect tab.is_visible("Round 5 takes every square marked ✕")
  expect tab.is_visible("The drill is after you now. Dash down, and stay out of red squares.")
  expect rects(tab, overlays).size == 9
  expect_all_whole(tab, width, height)
}

// The drop itself is just off the screen, and this is the badge that points to it.
test "on a sideways phone, nothing covers the dewdrop that the second level's advice is about" {
  set_time_limit(120s)
  tab = playing_at(1, device: touch_screen(568, 320))
  drop = Vector { x: 284.0, y: 248.0 }
  for pause in [1s, 3s] {
    wait(pause)
    color = tab.color_at(css("canvas"), drop.x + 2.0, drop.y)
    expect color.b > 200 and color.r < 120
    expect tab.is_visible(css(".advice p"))
    expect rects(tab, overlays).filter(it => it.overlaps(square_around(drop, 40.0))) == []
  }
}

// She's in the middle of the window whenever she's at rest.
fn expect_good_layout_in_every_window(tab: BrowserTab) {
  for (width, height) in windows {
    tab.resize(width, height)
    expect_all_whole(tab, width, height)
    screen = window_of(width, height)
    too_near = rects(tab, ".banner, .advice p").filter(it => {
      (it.nearest_to(screen.center()) - screen.center()).length() < 6.0 * camera.tile_pixels(screen)
    })

    expect (width, height, too_near) == (width, height, [])
  }

  tab.resize(568, 320)
}

// The first four levels have all of the advice, but for that on being caught.
test "in any window, no two things overlap, and advice and banners are six tiles from the middle" {
  set_time_limit(240s)
  (is_touch, depth) = (each(true, false), each(0..4))
  tab = playing_at(depth, device: Device { width: 568, height: 320, is_touch })
  var seen = Set<List<Text>>()
  play(tab, moves_at(depth), () => {
    words = tab.texts(css(".banner, .advice"))
    if not seen.has(words) { expect_good_layout_in_every_window(tab) }
    seen.add(words)
  })

  expect seen.size >= 3 and tab.has_text(css(".banner"), "Now she’s")
}

test "the same holds with the most drops, a long way down, after ten hours, and when she's caught" {
  set_time_limit(240s)
  (is_touch, depth) = (each(true, false), each(8, 100))
  device = Device { width: 568, height: 320, is_touch }
  tab = playing_at(depth, tally: Tally { ticks: 3_600_000 }, device: device)
  expect_good_layout_in_every_window(tab)
  expect becomes_true(10s, () => tab.is_visible("Caught! You keep your dewdrops."))
  expect_good_layout_in_every_window(tab)
}

test "nothing overlaps a thousand levels down, with the longest time that can be saved" {
  set_time_limit(120s)
  tab = playing_at(1_000, tally: Tally { ticks: 2.pow(56) }, device: touch_screen(568, 320))
  for (width, height) in [(568, 320), (320, 568), (800, 600)] {
    tab.resize(width, height)
    expect_all_whole(tab, width, height)
  }
}

test "in any window, a race's time and the best are whole, and nothing overlaps" {
  set_time_limit(240s)
  (is_touch, level) = (each(true, false), each(2, 9))
  tab = open_at(9, device: Device { width: 568, height: 320, is_touch })
  store_run(tab, idle_run(8, 360_000))
  start_race(tab, level)
  expect race_times(tab) == ["0:00.00", if level == 9 { "Best 60:00.00" } else { "No time yet" }]
  expect_good_layout_in_every_window(tab)
}

// Each pixel of a coarse grid over the canvas.
fn picture(tab: BrowserTab, width: Int, height: Int) -> List<TestColor> {
  List.filled_by(12 * 12, i => {
    (x, y) = (F64(i % 12 * width) / 12.0, F64(i / 12 * height) / 12.0)
    tab.color_at(css("canvas"), x + 5.0, y + 5.0)
  })
}

test "a thousand levels down on a phone, a race is found by touch and looks as its descent did" {
  set_time_limit(240s)
  (width, height) = each((568, 320), (320, 568))
  (level, row) = each((10, "10 Deeper Still 82 µm"), (1_000, "1000 Deeper Still 3.7 × 10⁻⁴⁷⁷ m"))
  descent = playing_at(level - 1, device: touch_screen(width, height))
  wait(1s)
  expected = picture(descent, width, height)
  descent.close()

  tab = open_at(1_000, device: touch_screen(width, height))
  store_run(tab, idle_run(level - 1, 30_001))
  tab.tap("Levels")
  tab.scroll_by(css(".rows"), 0.0, if level == 10 { 300.0 } else { 100_000.0 })
  wait(200ms)
  expect tab.texts(css("tbody tr")).has("{row} 5:00.01")
  expect not tab.overflows_horizontally(css(".rows, .rows td"))
  tab.tap(css("#race-{level}"))
  wait_for_countdown(tab)
  wait(1s)
  expect race_times(tab) == ["0:01.00", "Best 5:00.01"] and rects(tab, overlays).size == 8
  expect_all_whole(tab, width, height)

  // Only what bobs or spins can differ, since that goes by how long the page has been open.
  found = picture(tab, width, height)
  expect List.filled_by(found.size, i => found[i] == expected[i]).count(is_same => not is_same) <= 2
}

// A tap or a click fails the test if its button is covered, or can't be scrolled to.
test "on the smallest screens, every button of every screen can be reached" {
  set_time_limit(240s)
  ((width, height), is_touch) = (each((568, 320), (320, 568)), each(true, false))
  tab = owed_at(9, device: Device { width, height, is_touch })
  for label in [
    "Levels", "Close", "Start over", "Cancel", "See the ending", "Skip", "Levels", "Close",
    "Start over", "Cancel", "Keep going down", "Pause", "Resume", "Pause",
    "Back to the level’s start", "Pause", "Start over", "Cancel", "Levels",
    "Race level 9, The Last Hiding Place", "Pause", "Restart the race", "Pause", "Levels", "Close",
    "Leave the race", "Start over", "Forget my progress",
  ] {
    // The page takes a press that's in the same place and instant as the last for a double press.
    wait(600ms)
    if is_touch { tab.tap(label) } else { tab.click(label) }
    expect not tab.overflows_horizontally(css("html, .screen, dialog"))
  }

  expect tab.texts(css("button")) == ["Start"]
}

test "a result is whole and clear of the thumbs, and its buttons work while one is down" {
  set_time_limit(240s)
  tab = open_at(1, device: touch_screen(568, 320))
  store_run(tab, idle_run(0, 360_000))
  start_race(tab, 1)
  thumbs = windows.map(((width, height)) => {
    tab.resize(width, height)
    rects(tab, ".pad, .thumb")
  })

  tab.resize(568, 320)
  moves = moves_at(0)
  play(tab, moves[..moves.size - 1], () => {})
  dash_down(tab)
  touch_pad(tab, :down, finger: 2)
  wait(100ms)
  expect outcome(tab) == ["0:03.02", "New best! 3596.98 s faster"]
  tab.tap("Race again")
  expect race_times(tab) == ["0:00.00", "Best 0:03.02"]
  tab.finger_up(finger: 2)

  store_run(tab, idle_run(0, 1))
  play(tab, moves, () => {})
  for i, (width, height) in windows {
    tab.resize(width, height)
    screen = window_of(width, height)
    result = rects(tab, ".result")[0]
    expect screen.has(result.corner()) and screen.has(Vector { x: result.right, y: result.bottom })
    expect (width, height, thumbs[i].filter(it => it.overlaps(result))) == (width, height, [])
    expect not tab.overflows_horizontally(css(".result"))
  }
}

test "on the smallest phones, the title's and the closing screen's buttons show without scrolling" {
  set_time_limit(120s)
  (width, height) = each((568, 320), (320, 568))
  tab = owed_at(9, device: touch_screen(width, height))
  for clicks in [[], ["See the ending", "Skip"]] {
    for label in clicks { tab.tap(label) }
    (screen, shown) = (rects(tab, ".screen")[0], rects(tab, ".screen :is(h1, h2, button)"))
    expect shown.size == 4
    expect shown.filter(it => it.top < screen.top or it.bottom > screen.bottom) == []
  }
}

test "on the smallest phones, the pause menu says where a catch puts her, and needs no scrolling" {
  set_time_limit(120s)
  ((width, height), is_race) = (each((568, 320), (320, 568)), each(false, true))
  tab = playing_at(1, device: touch_screen(width, height))
  tab.tap("Pause")
  if is_race {
    start_race(tab, 1)
    tab.tap("Pause")
  }

  wait(1s)
  expect tab.has_text(css(".pause p"), "A catch puts her back at her last dewdrop")
  (menu, shown) = (rects(tab, ".pause")[0], rects(tab, ".pause :is(h2, p, button)"))
  expect shown.size == 6 and menu.top >= 0.0 and menu.bottom <= F64(height)
  expect shown.filter(it => it.top < menu.top + 12.0 or it.bottom > menu.bottom - 12.0) == []
}
