// The notice of a failed save.
import test_tabs { BrowserTab, css, wait }
import ./helpers { moves_at, play, playing_in }

with test_tabs

fn is_told(tab: BrowserTab) -> Bool { tab.has_text(css("body"), "be saved on this device") }

test "after a checkpoint that couldn't be saved, she's told, and the down arrow and Dash work" {
  set_time_limit(120s)
  (width, height) = each((320, 568), (390, 844), (568, 320))
  tab = playing_in(width, height, 0)
  tab.set_storage_full(true)
  expect not is_told(tab)
  play(tab, moves_at(0), () => {})
  expect is_told(tab)

  wait(3_700ms)
  tab.finger_down(css(".pad"), 70.0, 125.0)
  for _ in 0..4 {
    tab.finger_down("Dash", 30.0, 30.0, finger: 2)
    tab.finger_up(finger: 2)
    wait(400ms)
  }

  expect tab.name_of(css(".drops")) == "1 of 4 dewdrops" and is_told(tab)
}
