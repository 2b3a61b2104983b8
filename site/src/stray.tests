// Fingers that land outside the controls.
import test_tabs { BrowserTab, css, wait }
import ./helpers { playing_in }

with test_tabs

const canvas = "canvas"

fn hold_down_arrow(tab: BrowserTab) { tab.finger_down(css(".pad"), 70.0, 125.0, finger: 2) }

fn tap_beside_others(tab: BrowserTab, target: Str) {
  tab.finger_down(target, 19.0, 19.0, finger: 3)
  tab.finger_up(finger: 3)
}

test "after a thumb has missed Jump and slid, the pad, Dash and Pause still work" {
  set_time_limit(120s)
  ((width, height), lifts) = (each((844, 390), (390, 844), (568, 320)), each(true, false))
  tab = playing_in(width, height, 1)
  wait(2_200ms)
  jump = tab.bounding_box("Jump")
  (x, y) = (jump.x + jump.width / 2.0, jump.y - 45.0)
  tab.finger_down(css(canvas), x, y)
  tab.finger_move(css(canvas), x, y + 20.0)
  hold_down_arrow(tab)
  if lifts { tab.finger_up() }
  for _ in 0..4 {
    tap_beside_others(tab, "Dash")
    wait(400ms)
  }

  expect tab.name_of(css(".drops")) == "1 of 4 dewdrops"
  tap_beside_others(tab, "Pause")
  expect tab.is_visible("Paused")
}
