// Coming back after a catch, on the page. rules/comeback.tests has the exact places.
import test_tabs { BrowserTab, css, wait }
import ./helpers/opening { open_at, playing_at, start_level }
import ./helpers/pixels { brightness, color }
import ./helpers/playing { drops, moves_at, play }
import ./helpers/races { start_race }

with test_tabs

// She gathers the drop in the second level's big hole, and is caught on its floor at 11.42 s.
fn get_caught_in_the_big_hole(tab: BrowserTab) {
  play(tab, moves_at(1)[..15], () => {})
  wait(8_400ms)
  expect is_in_sight(tab)
  wait(100ms)
  expect not is_in_sight(tab)
}

fn is_in_sight(tab: BrowserTab) -> Bool { brightness(color(tab, 0.0, 0.08)) > 700 }

fn is_solid(tab: BrowserTab, right: F64, down: F64) -> Bool {
  brightness(color(tab, right, down)) > 250
}

// Her drops, and where she's standing once she and the camera have settled. Her first room's wall
// is less than two tiles to her right.
fn whereabouts(tab: BrowserTab) -> (Text, Str) {
  wait(2_500ms)
  expect is_in_sight(tab)
  is_walled = is_solid(tab, 2.0, 0.0)
  (drops(tab), if is_walled { "first room" } else { "big hole" })
}

test "she comes back in the big hole, but not after a race is restarted or the page is reloaded" {
  set_time_limit(240s)
  is_race = each(false, true)
  tab = open_at(if is_race { 2 } else { 1 })
  if is_race { start_race(tab, 2) } else { start_level(tab) }
  get_caught_in_the_big_hole(tab)
  expect whereabouts(tab) == ("1 of 4 dewdrops", "big hole")

  if is_race {
    tab.press("r")
  } else {
    tab.reload()
    start_level(tab)
  }

  wait(7_500ms)
  expect not is_in_sight(tab)
  expect whereabouts(tab) == ("0 of 4 dewdrops", "first room")
}

test "R or the pause menu takes her to the start even while she's caught" {
  set_time_limit(240s)
  tab = playing_at(1)
  get_caught_in_the_big_hole(tab)
  if each(true, false) {
    tab.press("r")
  } else {
    tab.click("Pause")
    tab.click("Back to the level’s start")
  }

  expect whereabouts(tab) == ("1 of 4 dewdrops", "first room")
}

// The big hole's floor is half a tile under where she's caught, and 4.5 under her drop.
test "the picture stays on a catch, and then shows her drop, or the start once R is pressed" {
  set_time_limit(240s)
  is_race = each(false, true)
  tab = open_at(if is_race { 2 } else { 1 })
  if is_race { start_race(tab, 2) } else { start_level(tab) }
  tab.set_reduced_motion(true)
  get_caught_in_the_big_hole(tab)
  expect is_solid(tab, 4.0, 1.0)
  wait(400ms)
  expect [1.0, 4.0, 5.0].map(down => is_solid(tab, 4.0, down)) == [false, false, true]
  if is_race { return }

  tab.press("r")
  wait(100ms)
  expect not is_in_sight(tab) and is_solid(tab, 2.0, 0.0)
}
