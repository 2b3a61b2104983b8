// The saved descent: what opens, starting over, other tabs' saves, and an ending that's owed.
import json
import test_tabs { BrowserTab, TabStorageArea, becomes_true, css, open_tab, role, wait }
import ./helpers/opening { open_at, owed_at, playing_at, start_level, store_progress }
import ./helpers/playing { moves_at, play }
import ./helpers/races { race_times }
import ./rules/journey { Tally, hideout_at }
import ./rules/progress { Progress }
import ./rules/runner { Input }

with test_tabs

fn offer_after_reload(tab: BrowserTab) -> Text {
  tab.reload()
  tab.name_of(css("button.primary"))
}

test "saved progress that makes no sense is ignored" {
  tab = open_at(3)
  saved = tab.stored(:unsent, "progress") else panic("nothing was saved")
  inside_a_hole = saved.replace(`"column":0,"row":0`, `"column":1,"row":1`)
  inside_a_wall = saved.replace(`"x":7`, `"x":8`)
  tab.store(:unsent, "progress", none)
  area: TabStorageArea = each(:unsent, :local)
  for text in [inside_a_hole, inside_a_wall, "nonsense"] {
    tab.store(area, "progress", text)
    tab.reload()
    expect tab.is_visible("Start")
  }
}

test "an earlier version's save opens, and stays forgotten after starting over" {
  (depth, owes_ending, offer) = each((6, false, "Continue at 2.2 mm"), (9, true, "See the ending"))
  tab = open_tab("/")
  tab.store(:local, "progress", json.encode(Progress { hideout: hideout_at(depth), owes_ending }))
  tab.reload()
  expect tab.name_of(css("button.primary")) == offer and tab.stored(:unsent, "progress") is none
  tab.click("Start over")
  tab.click("Forget my progress")
  tab.reload()
  expect tab.texts(css("button")) == ["Start"]
}

test "progress that was saved before endings were kept opens, and owes none" {
  tab = open_tab("/")
  hideout = json.encode(Progress { hideout: hideout_at(9) }).cut_text(`,"tally"`).0
  tab.store(:local, "progress", hideout + `,"tally":{"ticks":30000,"catches":7}}`)
  expect offer_after_reload(tab) == "Continue at 82 µm"
}

test "the game goes on for a player whose saved time and catches are the most that can be saved" {
  set_time_limit(120s)
  most = 2.pow(56)
  tab = playing_at(1, tally: Tally { ticks: most, catches: most })
  wait(7_300ms)
  expect tab.is_visible("Caught! You keep your dewdrops.")
}

test "a returning player can start over, but only after saying yes" {
  tab = open_at(3)
  tab.click("Start over")
  expect tab.has_text(css("dialog"), "Your best times are kept.")
  tab.click("Cancel")
  tab.reload()
  expect tab.is_visible("Continue at 6 cm")
  tab.click("Start over")
  tab.click("Forget my progress")
  expect tab.is_visible("Start")
  tab.reload()
  expect tab.texts(css("button")) == ["Start"]
}

test "starting over forgets an owed ending" {
  tab = owed_at(9)
  tab.click("Start over")
  tab.click("Forget my progress")
  expect tab.texts(css("button")) == ["Start"]
  expect offer_after_reload(tab) == "Start"
}

test "a checkpoint doesn't overwrite the deeper progress of another tab" {
  set_time_limit(120s)
  tab = playing_at(0)
  store_progress(tab, Progress { hideout: hideout_at(3) })
  play(tab, moves_at(0), () => {})
  expect tab.is_visible("Level 2 of 9 · 54 cm tall")
  tab.reload()
  expect tab.is_visible("Continue at 6 cm")
}

// The page hears of what a crash took just as it does of another tab's save.
test "a save that comes back after the page has opened is the one that she goes on from" {
  set_time_limit(120s)
  (depth, place) = each((7, "Level 8 of 9 · 741 µm tall"), (0, "Level 1 of 9 · 1.6 m tall"))
  (tab, is_hasty) = (open_at(6), each(false, true))
  if is_hasty { tab.click("Continue at 2.2 mm") }
  store_progress(tab, Progress { hideout: hideout_at(depth) })
  if not is_hasty {
    tab.click(if depth == 0 { "Start" } else { "Continue at 741 µm" })
  }

  expect tab.is_visible(place)
}

test "an owed ending that comes back stops a hasty dive, and a later save leaves a dive alone" {
  set_time_limit(120s)
  (tab, is_hasty) = (open_at(6), each(false, true))
  if not is_hasty { wait(1_200ms) }
  tab.click("Continue at 2.2 mm")
  store_progress(tab, Progress { hideout: hideout_at(9), owes_ending: true })
  expect tab.is_visible(if is_hasty { "See the ending" } else { "Level 7 of 9 · 2.2 mm tall" })
}

test "a hasty dive that's paused stays paused at a later save's level, but not for an ending" {
  set_time_limit(120s)
  (tab, owes_ending) = (open_at(6), each(false, true))
  tab.click("Continue at 2.2 mm")
  tab.press("escape")
  store_progress(tab, Progress {
    hideout: hideout_at(if owes_ending { 9 } else { 7 }),
    owes_ending,
  })

  if owes_ending {
    expect tab.count(role(:dialog)) == 0 and tab.name_of(css("button.primary")) == "See the ending"
    return
  }

  expect tab.is_visible(role(:dialog, "Paused"))
  tab.click("Resume")
  expect becomes_true(5s, () => tab.count(css("progress")) == 1)
  expect tab.is_visible("Level 8 of 9 · 741 µm tall")
}

test "a race goes on through a save that comes as its zoom begins, and the title then has that" {
  set_time_limit(120s)
  tab = open_at(6)
  tab.click("Levels")
  tab.click("Race level 1, The First Cut")
  store_progress(tab, Progress { hideout: hideout_at(7) })
  wait(2_500ms)
  expect tab.is_visible("Level 1 of 9 · 1.6 m tall")
  expect race_times(tab) == ["0:01.00", "No time yet"]
  tab.click("Pause")
  tab.click("Leave the race")
  expect tab.name_of(css("button.primary")) == "Continue at 741 µm"
}

// Returns just after she reaches the checkpoint of the level at this depth.
fn after_playing(depth: Size, moves: [Input]) -> BrowserTab {
  tab = playing_at(depth, tally: Tally { ticks: 30_000, catches: 7 })
  play(tab, moves, () => {})
  tab
}

// An ending is owed from its checkpoint until its closing screen, whatever comes between.
test "a reload during the final zoom keeps the ending, until its closing screen has been shown" {
  set_time_limit(240s)
  moves = moves_at(8)
  unbroken = after_playing(8, moves)
  wait(2s)
  unbroken.click("Skip")
  closing_screen = unbroken.screen()
  expect offer_after_reload(unbroken) == "Continue at 82 µm"
  unbroken.close()

  tab = after_playing(8, moves)
  wait(4s)
  expect offer_after_reload(tab) == "See the ending"
  tab.click("See the ending")

  // The whole zoom takes fifteen seconds.
  wait(14_800ms)
  expect tab.is_visible("Skip")
  wait(400ms)
  expect tab.screen() == closing_screen

  expect offer_after_reload(tab) == "Continue at 82 µm"
  start_level(tab)
  expect tab.is_visible("Level 10 of 18 · 82 µm tall")
  expect tab.attribute(css("progress"), "value") == "220"
}

test "an ending is owed as she shrinks, and through any number of reloads until it's skipped" {
  set_time_limit(240s)
  (depth, afterward) = each((8, "Continue at 82 µm"), (17, "Continue at 4.2 nm"))
  tab = after_playing(depth, moves_at(depth))
  expect tab.has_text(css(".banner"), "Now she’s")
  for watched in [0s, 3s] {
    expect offer_after_reload(tab) == "See the ending"
    tab.click("See the ending")
    wait(watched)
  }

  expect offer_after_reload(tab) == "See the ending"
  tab.click("See the ending")
  tab.click("Skip")
  expect offer_after_reload(tab) == afterward
}

test "the eighth checkpoint owes no ending" {
  set_time_limit(240s)
  expect offer_after_reload(after_playing(7, moves_at(7))) == "Continue at 247 µm"
}

test "a closing screen leaves alone what another tab has saved since" {
  set_time_limit(120s)
  (depth, owes_ending, offer) = each(
    (9, true, "See the ending"),
    (10, false, "Continue at 27 µm"),
    (18, true, "See the ending"),
  )
  tab = owed_at(9)
  tab.click("See the ending")
  store_progress(tab, Progress {
    hideout: hideout_at(depth),
    tally: Tally { ticks: 5 },
    owes_ending,
  })

  tab.click("Skip")
  expect offer_after_reload(tab) == offer
}

test "a title that's open in another tab offers the ending just while it's owed" {
  set_time_limit(120s)
  early = open_at(0)
  store_progress(early, Progress { hideout: hideout_at(9), owes_ending: true })
  late = open_tab("/")
  expect early.texts(css("button")) == ["See the ending", "Levels", "Start over"]
  early.click("See the ending")
  early.click("Skip")
  expect early.texts(css("h2")) == ["Her hiding place is 343 µm wide"]
  expect late.texts(css("button")) == ["Continue at 82 µm", "Levels", "Start over"]
}
