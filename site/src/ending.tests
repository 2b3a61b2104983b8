// An ending is owed from its checkpoint until its closing screen, whatever comes between.
import test_tabs { BrowserTab, css, wait }
import ./helpers { moves_at, open_at, play, start_level }
import ./rules/journey { Tally }

with test_tabs

// Returns just after she reaches the level's checkpoint. A small window is quicker to draw.
fn after_level(number: Size) -> BrowserTab {
  tab = open_at(number - 1, tally: Tally { ticks: 30_000, catches: 7 })
  tab.resize(568, 320)
  start_level(tab)
  play(tab, moves_at(number - 1), () => {})
  tab
}

fn offer_after_reload(tab: BrowserTab) -> Text {
  tab.reload()
  tab.name_of(css("button.primary"))
}

test "a reload during the final zoom keeps the ending, until its closing screen has been shown" {
  set_time_limit(240s)
  unbroken = after_level(9)
  wait(2s)
  unbroken.click("Skip")
  closing_screen = unbroken.screen()
  expect offer_after_reload(unbroken) == "Continue at 82 µm"
  unbroken.close()

  tab = after_level(9)
  wait(4s)
  expect offer_after_reload(tab) == "See the ending"
  tab.click("See the ending")

  // The whole zoom takes fifteen seconds.
  wait(14_800ms)
  expect tab.is_visible("Skip")
  wait(400ms)
  expect tab.screen() == closing_screen

  expect offer_after_reload(tab) == "Continue at 82 µm"
  start_level(tab)
  expect tab.is_visible("Level 10 of 18 · 82 µm tall")
  expect tab.attribute(css("progress"), "value") == "220"
}
