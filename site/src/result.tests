// The end of a race.
import test_tabs { BrowserTab, css, role, wait }
import ./helpers/opening { open_at, owed_at, start_level }
import ./helpers/playing { dash_down, moves_at, play }
import ./helpers/races { listed, outcome, race_times, start_race, store_run }
import ./helpers/routes { bot_run, follow, route_of }
import ./rules/bot
import ./rules/journey { Journey, Tally, hideout_at }
import ./rules/runner { Input }

with test_tabs

// Races the first level, and returns when its last dash has been pressed, a frame before the
// finish.
fn nearly_finished() -> BrowserTab {
  tab = open_at(1)
  start_race(tab, 1)
  moves = moves_at(0)
  play(tab, moves[..moves.size - 1], () => {})
  dash_down(tab)
  expect tab.count(css(".result")) == 0
  tab
}

test "each result is compared with the best before it, and the descent is left as it was" {
  set_time_limit(240s)
  tab = open_at(1, tally: Tally { ticks: 650 })
  progress = tab.stored(:unsent, "progress")
  store_run(tab, route_of(650, 1).run())
  start_race(tab, 1)
  for (ticks, best, time, verdict) in [
    (775, "Best 0:06.50", "0:07.75", "1.25 s slower"),
    (650, "Best 0:06.50", "0:06.50", "Equal to your best"),
    (600, "Best 0:06.50", "0:06.00", "New best! 0.50 s faster"),
  ] {
    expect race_times(tab) == ["0:00.00", best]
    follow(tab, route_of(ticks, 2), () => {})
    expect outcome(tab) == [time, verdict]
    expect tab.texts(css("button")) == ["Race again", "Levels", "Leave the race"]
    expect tab.is_focused(css("button.primary", text: "Race again"))
    if ticks != 600 { tab.click("Race again") }
  }

  // The run that was beaten has gone.
  expect tab.stored_file("runs/0 0 650") is none
  expect listed(tab) == ["1 The First Cut 1.6 m 0:06.00"] and outcome(tab).size == 2
  tab.click("Leave the race")
  expect tab.stored(:unsent, "progress") == progress
  expect tab.name_of(css("button.primary")) == "Continue at 54 cm"
  start_level(tab)
  expect tab.texts(role(:timer)) == ["0:06"]
}

test "a jump or a dash as she finishes leaves the result showing, and a later Space races again" {
  set_time_limit(120s)
  tab = nearly_finished()
  wait(100ms)
  for _ in 0..6 {
    for key in ["space", "up", "w", "z", "x", "k"] { tab.press(key) }
    expect outcome(tab) == ["0:03.02", "New best!"]
    wait(100ms)
  }

  wait(400ms)
  tab.press("space")
  expect race_times(tab) == ["0:00.00", "Best 0:03.02"]
}

test "Space that's held from around the finish presses nothing, however late it comes up" {
  set_time_limit(120s)
  tab = nearly_finished()
  wait(each(0ms, 200ms))
  tab.key_down("space")
  for _ in 0..3 {
    wait(500ms)
    tab.key_repeat("space")
  }

  tab.key_up("space")
  expect outcome(tab) == ["0:03.02", "New best!"]
}

test "a result can't be paused, and R or Enter races again at once" {
  set_time_limit(120s)
  tab = nearly_finished()
  wait(100ms)
  tab.press("escape")
  tab.hide()
  tab.show()
  expect tab.count(role(:dialog)) == 0 and outcome(tab).size == 2
  tab.press(each("r", "enter"))
  expect race_times(tab) == ["0:00.00", "Best 0:03.02"]
}

test "a race of the ninth level has no ending, and leaves alone the one that's owed" {
  set_time_limit(240s)
  tab = owed_at(9, tally: Tally { ticks: 9_950, catches: 3 })
  expect listed(tab).count(row => row.ends_with("No time yet")) == 9
  start_race(tab, 9)
  expect tab.is_visible("Round 12 takes every square marked ✕")

  // She stands still until she has been caught and sent back.
  var level = Journey(hideout_at(8), Tally {}).level, catches = 0
  while catches == 0 or level.state != :running or level.clock % 10 != 0 {
    if level.tick(Input {}).has(:was_caught) { catches += 1 }
  }

  wait(10ms * level.clock)
  play(tab, bot.moves_through(level), () => {})
  wait(3s)
  expect outcome(tab)[1] == "New best!" and tab.is_visible("Level 9 · The Last Hiding Place")

  tab.click("Leave the race")
  tab.click("See the ending")
  tab.click("Skip")
  expect tab.texts(css(".tally dd")) == ["1:39", "3 times", "12"]
}

test "starting over keeps the times, and a race of a later level doesn't move the descent on" {
  set_time_limit(240s)
  tab = open_at(3)
  for depth in 0..3 { store_run(tab, bot_run(depth)) }
  tab.click("Start over")
  tab.click("Forget my progress")
  expect tab.texts(css("button")) == ["Start", "Levels"]
  expect listed(tab) == [
    "1 The First Cut 1.6 m 0:03.02",
    "2 Something Is Following 54 cm 0:07.83",
    "3 The Long Drop 18 cm 0:07.07",
  ]

  start_race(tab, 3)
  expect tab.is_visible("Level 3 of 9 · 18 cm tall")
  expect tab.is_visible("Round 6 takes every square marked ✕")
  play(tab, moves_at(2), () => {})
  expect outcome(tab) == ["0:07.07", "Equal to your best"]
  tab.click("Leave the race")
  expect tab.name_of(css("button.primary")) == "Start"
  tab.reload()
  expect tab.name_of(css("button.primary")) == "Start"
}
