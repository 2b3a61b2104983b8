// The notice of a failed save.
import test_tabs { BrowserTab, css, wait }
import ./helpers/boxes { overlays, rects, window_of, windows }
import ./helpers/opening { Device, open_at, owed_at, playing_at, start_level, touch_screen }
import ./helpers/playing { drops, moves_at, play }
import ./helpers/races { start_race }
import ./helpers/thumbs { touch_pad }
import ./picture/camera

with test_tabs

const notice = "[role=alert]"

fn is_told(tab: BrowserTab) -> Bool { tab.has_text(css("body"), "be saved on this device") }

test "after a checkpoint that couldn't be saved, she's told, and the down arrow and Dash work" {
  set_time_limit(120s)
  (width, height) = each((320, 568), (390, 844), (568, 320))
  tab = playing_at(0, device: touch_screen(width, height))
  tab.set_storage_full(true)
  expect not is_told(tab)
  play(tab, moves_at(0), () => {})
  expect is_told(tab)

  wait(3_700ms)
  touch_pad(tab, :down)
  for _ in 0..4 {
    tab.finger_down("Dash", 30.0, 30.0, finger: 2)
    tab.finger_up(finger: 2)
    wait(400ms)
  }

  expect drops(tab) == "1 of 4 dewdrops" and is_told(tab)
}

// A menu's outline stands for all that's in it, since what's scrolled out of it doesn't show.
fn expect_notice_clear_in_every_window(tab: BrowserTab) {
  for (width, height) in windows {
    tab.resize(width, height)
    screen = window_of(width, height)
    [words] = rects(tab, notice) else panic("there should be just one notice")
    others = rects(tab, ":is({overlays}, .screen, .result, .skip, dialog):not({notice})")
    expect (width, height, others.filter(it => it.overlaps(words))) == (width, height, [])
    expect words.left >= 0.0 and words.right <= screen.right and words.bottom <= screen.bottom
    expect not tab.overflows_horizontally(css(notice))
    tiles =
      (words.nearest_to(screen.center()) - screen.center()).length() / camera.tile_pixels(screen)
    expect (width, height, tiles >= 6.0) == (width, height, true)
  }

  tab.resize(568, 320)
}

test "on every screen the notice is whole, covers nothing, and keeps six tiles from the middle" {
  set_time_limit(300s)
  tab = owed_at(9, device: Device { width: 568, height: 320, is_touch: each(true, false) })
  tab.click("See the ending")
  tab.set_storage_full(true)
  tab.click("Skip")
  expect_notice_clear_in_every_window(tab)
  for labels in [
    ["Start over"],
    ["Cancel", "Levels"],
    ["Close", "Keep going down", "Pause"],
    ["Levels", "Race level 1, The First Cut"],
    ["Pause", "Leave the race"],
  ] {
    for label in labels {
      wait(600ms)
      tab.click(label)
    }

    expect_notice_clear_in_every_window(tab)
  }
}

test "over a level it keeps clear of the countdown and advice, and lets a touch through" {
  set_time_limit(240s)
  tab = playing_at(1, device: Device { width: 568, height: 320, is_touch: each(true, false) })
  tab.set_storage_full(true)
  tab.click("Mute")
  expect_notice_clear_in_every_window(tab)

  // This step fails if anything but the canvas is at that point.
  middle = rects(tab, notice)[0].center()
  tab.point_at(css("canvas"), middle.x, middle.y)
}

test "on a sideways phone's closing screen, it stops short of the sponge and its label" {
  set_time_limit(120s)
  tab = owed_at(9, device: touch_screen(568, 320))
  tab.click("See the ending")
  tab.set_storage_full(true)
  tab.click("Skip")
  sponge = camera.whole_sponge(rects(tab, "main")[0])
  expect rects(tab, notice)[0].right < sponge.center().x - 60.0
}

test "it keeps clear of Skip" {
  set_time_limit(240s)
  tab = playing_at(8, device: touch_screen(568, 320))
  tab.set_storage_full(true)
  play(tab, moves_at(8), () => {})
  wait(2s)
  expect tab.is_visible("Skip")
  expect_notice_clear_in_every_window(tab)
}

test "a race's new best that couldn't be saved brings it, and the result's buttons all work" {
  set_time_limit(240s)
  tab = open_at(1, device: touch_screen(568, 320))
  start_race(tab, 1)
  tab.set_storage_full(true)
  play(tab, moves_at(0), () => {})
  expect_notice_clear_in_every_window(tab)
  for label in ["Levels", "Close", "Race again"] {
    wait(600ms)
    tab.tap(label)
  }

  play(tab, moves_at(0), () => {})
  tab.tap("Leave the race")
  expect tab.is_visible("Continue at 54 cm") and is_told(tab)
}

test "starting over brings it too, and it goes once a later save has worked" {
  set_time_limit(120s)
  tab = open_at(1, device: touch_screen(568, 320))
  tab.set_storage_full(true)
  tab.click("Start over")
  tab.click("Forget my progress")
  expect is_told(tab)
  tab.set_storage_full(false)
  start_level(tab)
  play(tab, moves_at(0), () => {})
  expect not is_told(tab)
}

test "a save that works takes it away only if it's of the same thing that failed" {
  set_time_limit(120s)
  tab = playing_at(0)
  tab.set_storage_full(true)
  tab.press("m")
  expect is_told(tab)
  tab.set_storage_full(false)
  tab.press("m")
  expect not is_told(tab)

  tab.set_storage_full(true)
  play(tab, moves_at(0), () => {})
  expect is_told(tab)
  tab.set_storage_full(false)
  was_muted = tab.stored(:local, "muted")
  tab.press("m")
  expect tab.stored(:local, "muted") != was_muted and is_told(tab)
}
