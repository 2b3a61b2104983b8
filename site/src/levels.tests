import test_tabs { css, open_tab, role, wait }
import ./helpers/opening { open_at, owed_at, playing_at, start_level }
import ./helpers/pixels { ghost_strides }
import ./helpers/races { listed, start_race, store_run }
import ./helpers/routes { bot_run, follow, route_of }
import ./rules/recording { idle_run }

with test_tabs

test "a finish is listed at once, with a time that leaves out a pause" {
  set_time_limit(120s)
  tab = open_tab("/")
  tab.set_frame_rate(10)
  tab.resize(800, 600)
  expect tab.texts(css("button")) == ["Start"]
  start_level(tab)
  follow(tab, route_of(650, 1), () => {
    tab.press("escape")
    expect not tab.is_visible("Levels")
    wait(10s)
    tab.click("Resume")
  })

  expect tab.is_visible("Now she’s as tall as a goose")
  tab.reload()
  expect listed(tab) == ["1 The First Cut 1.6 m 0:06.50"]
}

test "the list has the levels before the checkpoint and those with a time, in order" {
  tab = open_at(2)
  for (depth, ticks) in [(9, 30_001), (1, 775), (4, 5), (1, 900)] {
    store_run(tab, idle_run(depth, ticks))
  }

  expect listed(tab) == [
    "1 The First Cut 1.6 m No time yet",
    "2 Something Is Following 54 cm 0:07.75",
    "5 A Maze of Teeth 2 cm 0:00.05",
    "10 Deeper Still 82 µm 5:00.01",
  ]
}

test "closing the list goes back to the title, the pause menu or the closing screen" {
  set_time_limit(120s)
  tab = owed_at(9)
  for clicks in [[], ["See the ending", "Skip"], ["Keep going down", "Pause"]] {
    for label in clicks { tab.click(label) }
    before = tab.screen()
    expect listed(tab).size == 9 and tab.screen() == before

    tab.press_in("Levels", "space")
    expect tab.is_visible("Close")
    tab.key_down("escape")
    tab.key_repeat("escape")
    tab.key_up("escape")
    expect tab.screen() == before and tab.is_focused("Levels")
  }
}

test "nothing moves behind the list, and R does nothing there" {
  tab = playing_at(1)
  tab.click("Pause")
  tab.click("Levels")
  tab.press("r")
  wait(1s)
  tab.click("Close")
  expect tab.is_visible(role(:dialog, "Paused"))
  expect tab.attribute(css("progress"), "value") == "220"
}

test "a damaged record costs neither the progress nor the other records" {
  set_time_limit(120s)
  tab = open_at(1)
  for run in [route_of(650, 1).run(), bot_run(1), bot_run(2)] { store_run(tab, run) }
  key = "runs/0 1 783"
  saved = tab.stored_file(key)?.text() else panic("it wasn't saved")
  for damaged in ["", "nonsense", saved[..40], saved.replace(`"ticks":783`, `"ticks":183`)] {
    tab.store_file(key, damaged)
    tab.reload()
    expect tab.is_visible("Continue at 54 cm")
    expect listed(tab) == ["1 The First Cut 1.6 m 0:06.50", "3 The Long Drop 18 cm 0:07.07"]
  }

  start_race(tab, 1)
  expect ghost_strides(tab) == [1]
}

test "with a thousand levels, few rows are drawn, and the keys alone reach any of them" {
  set_time_limit(120s)
  tab = open_at(1_000)
  tab.press("tab")
  tab.press("enter")
  expect tab.is_focused("Race level 1, The First Cut") and tab.count(css("tbody tr")) < 50
  for (key, level) in [("end", 1_000), ("up", 999), ("pageup", 989), ("down", 990), ("home", 1)] {
    tab.press(key)
    wait(100ms)
    expect tab.is_focused(css("#race-{level}")) and tab.count(css("tbody tr")) < 50
    row = tab.bounding_box(css("#race-{level}"))
    expect row.overlaps(tab.bounding_box(css(".rows")))
    expect not row.overlaps(tab.bounding_box(css("th", text: "Name")))
  }

  tab.type("Search", "512")
  wait(1s)
  expect tab.texts(css("tbody tr:has(td + td)")) == ["512 Deeper Still 2.5 × 10⁻²⁴⁴ m No time yet"]
  while not tab.is_focused(css("#race-512")) { tab.press("tab") }
  tab.press("space")
  expect tab.count(role(:dialog)) == 0 and tab.has_text(css(".place"), "Level 512 of")
}

test "any part of a row can be clicked" {
  tab = open_at(3)
  tab.click("Levels")
  row = css("tbody tr", showing: "54 cm")
  tab.point_at(row, each(6.0, tab.bounding_box(row).width - 6.0), 6.0)
  tab.pointer_down()
  tab.pointer_up()
  expect tab.is_visible("Level 2 of 9 · 54 cm tall")
}

test "after the focused row has been scrolled away, the keys still belong to the list" {
  set_time_limit(120s)
  tab = playing_at(200)
  tab.click("Pause")
  tab.click("Levels")
  tab.scroll_by(css(".rows"), 0.0, 5_000.0)
  wait(500ms)
  expect tab.count(css("#race-2")) == 0
  tab.press("r")
  tab.press("escape")
  expect tab.count(css(".levels")) == 0 and tab.is_visible(role(:dialog, "Paused"))
}

test "Enter that's held on a button doesn't go on to press the next screen's" {
  set_time_limit(120s)
  tab = open_at(2)
  start_race(tab, 1)
  tab.click("Pause")
  tab.focus(each("Levels", "Leave the race"))
  tab.key_down("enter")
  shown = tab.screen()
  for _ in 0..2 {
    tab.key_repeat("enter")
    expect tab.screen() == shown
  }
}
