import json
import test_tabs { TabStorageArea, becomes_true, css, open_tab, role, wait }
import ./helpers/opening { open_at, store_progress }
import ./helpers/races { race_times }
import ./rules/journey { hideout_at }
import ./rules/progress { Progress }

with test_tabs

test "a new player is offered a start, and Space takes it" {
  tab = open_tab("/")
  expect tab.texts(css("button")) == ["Start"]
  tab.press("space")
  expect not tab.is_visible("Start")
}

test "a returning player can start over, but only after saying yes" {
  tab = open_at(3)
  tab.click("Start over")
  expect tab.has_text(css("dialog"), "Your best times are kept.")
  tab.click("Cancel")
  tab.reload()
  expect tab.is_visible("Continue at 6 cm")
  tab.click("Start over")
  tab.click("Forget my progress")
  expect tab.is_visible("Start")
  tab.reload()
  expect tab.texts(css("button")) == ["Start"]
}

test "saved progress that makes no sense is ignored" {
  tab = open_at(3)
  saved = tab.stored(:unsent, "progress") else panic("nothing was saved")
  inside_a_hole = saved.replace(`"column":0,"row":0`, `"column":1,"row":1`)
  inside_a_wall = saved.replace(`"x":7`, `"x":8`)
  tab.store(:unsent, "progress", none)
  area: TabStorageArea = each(:unsent, :local)
  for text in [inside_a_hole, inside_a_wall, "nonsense"] {
    tab.store(area, "progress", text)
    tab.reload()
    expect tab.is_visible("Start")
  }
}

test "an earlier version's save opens, and stays forgotten after starting over" {
  (depth, owes_ending, offer) = each((6, false, "Continue at 2.2 mm"), (9, true, "See the ending"))
  tab = open_tab("/")
  tab.store(:local, "progress", json.encode(Progress { hideout: hideout_at(depth), owes_ending }))
  tab.reload()
  expect tab.name_of(css("button.primary")) == offer and tab.stored(:unsent, "progress") is none
  tab.click("Start over")
  tab.click("Forget my progress")
  tab.reload()
  expect tab.texts(css("button")) == ["Start"]
}

// The page hears of what a crash took just as it does of another tab's save.
test "a save that comes back after the page has opened is the one that she goes on from" {
  set_time_limit(120s)
  (depth, place) = each((7, "Level 8 of 9 · 741 µm tall"), (0, "Level 1 of 9 · 1.6 m tall"))
  (tab, is_hasty) = (open_at(6), each(false, true))
  if is_hasty { tab.click("Continue at 2.2 mm") }
  store_progress(tab, Progress { hideout: hideout_at(depth) })
  if not is_hasty {
    tab.click(if depth == 0 { "Start" } else { "Continue at 741 µm" })
  }

  expect tab.is_visible(place)
}

test "an owed ending that comes back stops a hasty dive, and a later save leaves a dive alone" {
  set_time_limit(120s)
  (tab, is_hasty) = (open_at(6), each(false, true))
  if not is_hasty { wait(1_200ms) }
  tab.click("Continue at 2.2 mm")
  store_progress(tab, Progress { hideout: hideout_at(9), owes_ending: true })
  expect tab.is_visible(if is_hasty { "See the ending" } else { "Level 7 of 9 · 2.2 mm tall" })
}

test "a hasty dive that's paused stays paused at a later save's level, but not for an ending" {
  set_time_limit(120s)
  (tab, owes_ending) = (open_at(6), each(false, true))
  tab.click("Continue at 2.2 mm")
  tab.press("escape")
  store_progress(tab, Progress {
    hideout: hideout_at(if owes_ending { 9 } else { 7 }),
    owes_ending,
  })

  if owes_ending {
    expect tab.count(role(:dialog)) == 0 and tab.name_of(css("button.primary")) == "See the ending"
    return
  }

  expect tab.is_visible(role(:dialog, "Paused"))
  tab.click("Resume")
  expect becomes_true(5s, () => tab.count(css("progress")) == 1)
  expect tab.is_visible("Level 8 of 9 · 741 µm tall")
}

test "a race goes on through a save that comes as its zoom begins, and the title then has that" {
  set_time_limit(120s)
  tab = open_at(6)
  tab.click("Levels")
  tab.click("Race level 1, The First Cut")
  store_progress(tab, Progress { hideout: hideout_at(7) })
  wait(2_500ms)
  expect tab.is_visible("Level 1 of 9 · 1.6 m tall")
  expect race_times(tab) == ["0:01.00", "No time yet"]
  tab.click("Pause")
  tab.click("Leave the race")
  expect tab.name_of(css("button.primary")) == "Continue at 741 µm"
}
