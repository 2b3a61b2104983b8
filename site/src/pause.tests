import test_tabs { BrowserTab, css, role, wait }
import ./helpers/opening { open_at, playing_at }
import ./helpers/pixels { is_at_far_wall }

with test_tabs

fn ticks_to_round(tab: BrowserTab) -> Text? { tab.attribute(css("progress"), "value") }

test "nothing moves while the game is paused" {
  tab = playing_at(0)
  wait(200ms)
  tab.press("escape")
  expect tab.is_visible("Paused") and ticks_to_round(tab) == "200"
  wait(500ms)
  expect ticks_to_round(tab) == "200"
  tab.press("escape")
  wait(200ms)
  expect not tab.is_visible("Paused") and ticks_to_round(tab) == "180"
}

test "leaving the tab pauses the game, and lets go of her keys" {
  tab = playing_at(0)
  tab.key_down("right")
  tab.hide()
  tab.show()
  tab.click("Resume")
  wait(2s)
  expect not is_at_far_wall(tab)
}

test "R takes her back to the level's start" {
  tab = playing_at(0)
  tab.key_down("right")
  wait(1_500ms)
  tab.key_up("right")
  expect is_at_far_wall(tab)
  tab.press("r")
  wait(500ms)
  expect not is_at_far_wall(tab)
}

test "after the pause button has been used, Space jumps and doesn't press it again" {
  tab = playing_at(0)
  tab.click("Pause")
  tab.click("Resume")
  tab.press("space")
  expect tab.count(role(:dialog)) == 0
}

test "starting over from the pause menu leads to the title, and declining stays paused" {
  tab = playing_at(1)
  tab.click("Pause")
  tab.click("Start over")
  tab.press("escape")
  expect tab.is_visible("Paused")
  tab.click("Start over")
  tab.click("Forget my progress")
  expect tab.texts(css("button")) == ["Start"]
}

test "the title can't be paused" {
  tab = open_at(0)
  tab.press("escape")
  tab.hide()
  tab.show()
  expect tab.count(role(:dialog)) == 0
}

test "a key that's held does no more than it did as it went down" {
  set_time_limit(120s)
  clicks: List<Text> = each([], ["Pause"], ["Pause", "Start over"])
  tab = playing_at(1)
  key = each("escape", "r", "m", "enter")
  for label in clicks { tab.click(label) }
  tab.key_down(key)
  shown = tab.screen()
  for _ in 0..2 {
    tab.key_repeat(key)
    expect tab.screen() == shown
  }
}
