// An ending is owed from its checkpoint until its closing screen, whatever comes between.
import json
import test_tabs { BrowserTab, css, open_tab, wait }
import ./helpers/opening { open_at, owed_at, playing_at, start_level, store_progress }
import ./helpers/playing { moves_at, play }
import ./rules/journey { Tally, hideout_at }
import ./rules/progress { Progress }
import ./rules/runner { Input }

with test_tabs

// Returns just after she reaches the checkpoint of the level at this depth.
fn after_playing(depth: Size, moves: [Input]) -> BrowserTab {
  tab = playing_at(depth, tally: Tally { ticks: 30_000, catches: 7 })
  play(tab, moves, () => {})
  tab
}

fn offer_after_reload(tab: BrowserTab) -> Text {
  tab.reload()
  tab.name_of(css("button.primary"))
}

test "a reload during the final zoom keeps the ending, until its closing screen has been shown" {
  set_time_limit(240s)
  moves = moves_at(8)
  unbroken = after_playing(8, moves)
  wait(2s)
  unbroken.click("Skip")
  closing_screen = unbroken.screen()
  expect offer_after_reload(unbroken) == "Continue at 82 µm"
  unbroken.close()

  tab = after_playing(8, moves)
  wait(4s)
  expect offer_after_reload(tab) == "See the ending"
  tab.click("See the ending")

  // The whole zoom takes fifteen seconds.
  wait(14_800ms)
  expect tab.is_visible("Skip")
  wait(400ms)
  expect tab.screen() == closing_screen

  expect offer_after_reload(tab) == "Continue at 82 µm"
  start_level(tab)
  expect tab.is_visible("Level 10 of 18 · 82 µm tall")
  expect tab.attribute(css("progress"), "value") == "220"
}

test "an ending is owed as she shrinks, and through any number of reloads until it's skipped" {
  set_time_limit(240s)
  (depth, afterward) = each((8, "Continue at 82 µm"), (17, "Continue at 4.2 nm"))
  tab = after_playing(depth, moves_at(depth))
  expect tab.has_text(css(".banner"), "Now she’s")
  for watched in [0s, 3s] {
    expect offer_after_reload(tab) == "See the ending"
    tab.click("See the ending")
    wait(watched)
  }

  expect offer_after_reload(tab) == "See the ending"
  tab.click("See the ending")
  tab.click("Skip")
  expect offer_after_reload(tab) == afterward
}

test "the eighth checkpoint owes no ending" {
  set_time_limit(240s)
  expect offer_after_reload(after_playing(7, moves_at(7))) == "Continue at 247 µm"
}

test "progress that was saved before endings were kept opens, and owes none" {
  tab = open_tab("/")
  hideout = json.encode(Progress { hideout: hideout_at(9) }).cut_text(`,"tally"`).0
  tab.store(:local, "progress", hideout + `,"tally":{"ticks":30000,"catches":7}}`)
  expect offer_after_reload(tab) == "Continue at 82 µm"
}

test "starting over forgets an owed ending" {
  tab = owed_at(9)
  tab.click("Start over")
  tab.click("Forget my progress")
  expect tab.texts(css("button")) == ["Start"]
  expect offer_after_reload(tab) == "Start"
}

test "a closing screen leaves alone what another tab has saved since" {
  set_time_limit(120s)
  (depth, owes_ending, offer) = each(
    (9, true, "See the ending"),
    (10, false, "Continue at 27 µm"),
    (18, true, "See the ending"),
  )
  tab = owed_at(9)
  tab.click("See the ending")
  store_progress(tab, Progress {
    hideout: hideout_at(depth),
    tally: Tally { ticks: 5 },
    owes_ending,
  })

  tab.click("Skip")
  expect offer_after_reload(tab) == offer
}

test "a title that's open in another tab offers the ending just while it's owed" {
  set_time_limit(120s)
  early = open_at(0)
  store_progress(early, Progress { hideout: hideout_at(9), owes_ending: true })
  late = open_tab("/")
  expect early.texts(css("button")) == ["See the ending", "Levels", "Start over"]
  early.click("See the ending")
  early.click("Skip")
  expect early.texts(css("h2")) == ["Her hiding place is 343 µm wide"]
  expect late.texts(css("button")) == ["Continue at 82 µm", "Levels", "Start over"]
}
