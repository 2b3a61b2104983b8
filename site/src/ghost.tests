// The ghost on the screen. game.tests checks its place at every tick.
import test_tabs { wait }
import ./helpers/opening { open_at, playing_at, start_level }
import ./helpers/pixels { color, ghost_strides, is_pale }
import ./helpers/races { start_race, store_run }
import ./helpers/routes { follow, route_of }
import ./rules/recording { idle_run }

with test_tabs

test "an equal time leaves the first ghost, and a better one brings its own" {
  set_time_limit(240s)
  tab = playing_at(0)
  follow(tab, route_of(650, 1), () => {})
  tab.click("Pause")
  start_race(tab, 1)
  expect ghost_strides(tab) == [1]
  for (ticks, strides, ghost) in [(650, 2, 1), (600, 3, 3)] {
    tab.press("r")
    follow(tab, route_of(ticks, strides), () => {})
    tab.click("Race again")
    expect ghost_strides(tab) == [ghost]
  }
}

test "the descent shows no ghost" {
  tab = playing_at(0)
  store_run(tab, route_of(650, 1).run())
  tab.reload()
  start_level(tab)
  expect ghost_strides(tab) == []
}

test "the ghost hides neither her nor a warning" {
  set_time_limit(120s)
  tab = open_at(1)
  store_run(tab, idle_run(1, 2_000))
  start_race(tab, 2)
  wait(1s)
  coat = color(tab, 0.0, 0.08)
  expect (coat.r, coat.g, coat.b) == (255, 250, 240)

  // She steps to the wall, 1.25 tiles away, which shows that it was there.
  tab.key_down("left")
  wait(2s)
  expect is_pale(color(tab, 1.25, 0.08))

  // At 6.7 s the drill's mark has all but filled her room, and its red is over the ghost.
  wait(3_700ms)
  (over_ghost, beside_it) = (color(tab, 1.25, 0.08), color(tab, 2.0, 0.08))
  expect over_ghost.r > over_ghost.b + 60 and over_ghost.b > beside_it.b + 30
}
