// Opening the page, at the title or in a level.
import json
import test_tabs { BrowserTab, css, open_blank_tab, wait }
import ../rules/journey { Hideout, Tally, hideout_at }
import ../rules/progress { Progress }

// The windows that the picture is checked in, and how many pixels wide a tile is in each.
pub table Display | width: Int | height: Int | pixel_ratio: F64 | tile: F64 {
  small           | 800        | 600         | 1.0              | 26.647
  large           | 1_920      | 1_080       | 1.0              | 55.385
  sideways_phone  | 844        | 390         | 3.0              | 23.0
}

// Opens the page for a player who has already passed this many checkpoints.
pub fn open_at(depth: Size, tally: Tally = Tally {}) -> BrowserTab {
  open_in(hideout_at(depth), tally: tally)
}

// A frame is exactly ten ticks, which keeps a test quick and lets it repeat the bot's moves to the
// tick.
pub fn open_in(hideout: Hideout, tally: Tally = Tally {}, display: Display = :small) -> BrowserTab {
  tab = open_blank_tab()
  tab.set_frame_rate(10)
  tab.resize(display.width, display.height, pixel_ratio: display.pixel_ratio)
  tab.visit("/")
  store_progress(tab, Progress { hideout, tally })
  tab.reload()
  tab
}

pub fn store_progress(tab: BrowserTab, progress: Progress) {
  tab.store(:unsent, "progress", json.encode(progress))
}

// Opens the title for a player who has passed this many checkpoints, and is owed the ending.
pub fn owed_at(depth: Size) -> BrowserTab {
  tab = open_at(0)
  store_progress(tab, Progress { hideout: hideout_at(depth), owes_ending: true })
  tab.reload()
  tab
}

// Returns when the level's clock is at zero.
pub fn start_level(tab: BrowserTab) {
  tab.click(css("button.primary"))
  while tab.count(css("progress")) == 0 { wait(100ms) }
}

pub fn playing_at(depth: Size, display: Display = :small) -> BrowserTab {
  tab = open_in(hideout_at(depth), display: display)
  start_level(tab)
  tab
}

// Opens the title on a touch screen, or in a plain window, of this size.
pub fn title_in(width: Int, height: Int, progress: Progress, is_touch: Bool = true) -> BrowserTab {
  tab = open_blank_tab()
  if is_touch { tab.add_touch_screen() }
  tab.set_frame_rate(10)
  tab.resize(width, height)
  tab.visit("/")
  store_progress(tab, progress)
  tab.reload()
  tab
}

pub fn playing_in(
  width: Int,
  height: Int,
  depth: Size,
  is_touch: Bool = true,
  tally: Tally = Tally {},
) -> BrowserTab {
  tab = title_in(width, height, Progress { hideout: hideout_at(depth), tally }, is_touch: is_touch)
  start_level(tab)
  tab
}
