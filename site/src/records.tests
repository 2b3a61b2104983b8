// Best times, in several tabs and at their limits.
import test_tabs { BrowserTab, wait }
import ./helpers/opening { open_at, playing_at }
import ./helpers/pixels { ghost_strides }
import ./helpers/playing { dash_down, moves_at, play }
import ./helpers/races { listed, outcome, race_times, start_race, store_run }
import ./helpers/routes { Route, follow, route_of }

with test_tabs

fn paused_in_a_race() -> BrowserTab {
  tab = open_at(1)
  start_race(tab, 1)
  tab.click("Pause")
  tab
}

test "a race keeps the ghost that it began with, and is compared with another tab's new best" {
  set_time_limit(240s)
  setup = open_at(1)
  store_run(setup, route_of(650, 1).run())
  setup.close()
  (first, second) = (paused_in_a_race(), paused_in_a_race())
  first.click("Resume")
  follow(first, route_of(500, 2), () => {})
  expect outcome(first) == ["0:05.00", "New best! 1.50 s faster"]

  second.click("Resume")
  expect ghost_strides(second) == [1] and race_times(second) == ["0:01.00", "Best 0:05.00"]
  route = route_of(600, 0)
  follow(second, Route { ..route, rest_ticks: route.rest_ticks - 100 }, () => {})
  expect outcome(second) == ["0:06.00", "1.00 s slower"]

  for tab in [first, second] {
    expect listed(tab) == ["1 The First Cut 1.6 m 0:05.00"]
    tab.click("Race again")
    expect ghost_strides(tab) == [2]
    tab.reload()
    expect listed(tab) == ["1 The First Cut 1.6 m 0:05.00"]
  }
}

test "when two tabs finish in the same frame, the lower time is the best in both" {
  set_time_limit(240s)
  tabs = [paused_in_a_race(), paused_in_a_race()]
  (slower, moves) = (each(0, 1), moves_at(0))
  for number, tab in tabs {
    tab.click("Resume")
    play(tab, moves[..moves.size - 1], () => {})
    if number == slower { wait(1s) }
    tab.click("Pause")
  }

  for tab in tabs {
    tab.click("Resume")
    dash_down(tab)
  }

  wait(100ms)
  expect outcome(tabs[slower])[0] == "0:04.02" and outcome(tabs[1 - slower])[0] == "0:03.02"
  for tab in tabs {
    expect listed(tab) == ["1 The First Cut 1.6 m 0:03.02"]
    tab.reload()
    expect listed(tab) == ["1 The First Cut 1.6 m 0:03.02"]
  }
}

test "if a new best can't be saved, the old one and its ghost are still there" {
  set_time_limit(120s)
  tab = open_at(1)
  store_run(tab, route_of(650, 1).run())
  start_race(tab, 1)
  tab.set_storage_full(true)
  follow(tab, route_of(500, 2), () => {})
  expect outcome(tab) == ["0:05.00", "New best! 1.50 s faster"]
  tab.reload()
  start_race(tab, 1)
  expect ghost_strides(tab) == [1] and race_times(tab) == ["0:01.00", "Best 0:06.50"]
}

// A tiny window makes the frames quick.
fn follow_slowly(tab: BrowserTab, route: Route) {
  follow(tab, route, () => tab.resize(16, 16))
  tab.resize(800, 600)
}

test "a best of over five minutes has no ghost, and one of just five minutes has" {
  set_time_limit(300s)
  tab = playing_at(0)
  follow_slowly(tab, route_of(30_001, 1))
  tab.click("Pause")
  expect listed(tab) == ["1 The First Cut 1.6 m 5:00.01"]
  start_race(tab, 1)
  expect ghost_strides(tab) == []

  tab.press("r")
  follow_slowly(tab, route_of(30_000, 2))
  expect outcome(tab) == ["5:00.00", "New best! 0.01 s faster"]
  tab.click("Race again")
  expect ghost_strides(tab) == [2]
}
