// A race on the page, from the list to the checkpoint.
import test_tabs { BrowserTab, css, role, wait }
import ./helpers/opening { open_at, playing_at, start_level }
import ./helpers/pixels { brightness, color, is_at_far_wall }
import ./helpers/playing { drops, moves_at, play }
import ./helpers/races { race_times, start_race, store_run }
import ./rules/journey { Tally }
import ./rules/recording { idle_run }

with test_tabs

test "a race has its whole countdown, its own time and the best, and no advice" {
  set_time_limit(120s)
  tab = open_at(3, tally: Tally { ticks: 9_000 })
  store_run(tab, idle_run(1, 1_234))
  start_race(tab, 2)
  expect tab.texts(css(".place > *")) == ["Something Is Following", "Level 2 of 9 · 54 cm tall"]
  expect tab.attribute(css("progress"), "value") == "220"
  expect race_times(tab) == ["0:00.00", "Best 0:12.34"] and tab.count(css(".advice")) == 0

  // She's caught at 7.25 s, and the clock goes on. It stops for a pause.
  wait(7_500ms)
  expect brightness(color(tab, 0.0, 0.08)) < 700 and tab.count(css(".advice")) == 0
  wait(1s)
  expect brightness(color(tab, 0.0, 0.08)) > 700
  tab.press("escape")
  wait(1s)
  expect race_times(tab) == ["0:08.50", "Best 0:12.34"]
}

test "R or the pause menu begins a race afresh, with no zoom" {
  set_time_limit(120s)
  tab = open_at(2)
  start_race(tab, 2)
  for is_by_key in [true, false] {
    play(tab, moves_at(1)[..20], () => {})
    expect drops(tab) != "0 of 4 dewdrops" and tab.count(css("progress")) == 0
    if is_by_key {
      tab.press("r")
    } else {
      tab.click("Pause")
      tab.click("Restart the race")
    }

    expect race_times(tab) == ["0:00.00", "No time yet"] and drops(tab) == "0 of 4 dewdrops"
    expect tab.attribute(css("progress"), "value") == "220" and tab.count(role(:dialog)) == 0
  }

  // The doomed square under her floor is solid again, with its cross.
  wait(1s)
  (solid, mark) = (brightness(color(tab, 0.0, 1.05)), brightness(color(tab, 0.0, 1.86)))
  expect 100 < mark < solid - 120 and brightness(color(tab, 0.0, 2.2)) > 250
}

test "an arrow that's held through R still runs her" {
  tab = open_at(1)
  start_race(tab, 1)
  tab.key_down("right")
  tab.press("r")
  wait(2s)
  expect is_at_far_wall(tab)
}

test "leaving a race or reloading goes to the title, and the descent's level starts afresh" {
  set_time_limit(120s)
  tab = playing_at(1, tally: Tally { ticks: 650 })
  play(tab, moves_at(1)[..20], () => {})
  tab.click("Pause")
  start_race(tab, 1)
  wait(1s)
  if each(true, false) {
    tab.click("Pause")
    expect tab.texts(css("dialog button"))
      == ["Resume", "Restart the race", "Levels", "Leave the race"]
    tab.click("Leave the race")
  } else {
    tab.reload()
  }

  expect tab.texts(css("button")) == ["Continue at 54 cm", "Levels", "Start over"]
  expect tab.is_focused("Continue at 54 cm")
  start_level(tab)
  expect tab.texts(role(:timer)) == ["0:06"] and drops(tab) == "0 of 4 dewdrops"
  expect tab.attribute(css("progress"), "value") == "220"
}
