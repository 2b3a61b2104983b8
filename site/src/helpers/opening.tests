// Opening the page, at the title or in a level.
import json
import test_tabs { BrowserTab, css, open_blank_tab, wait }
import ../rules/journey { Tally, hideout_at }
import ../rules/progress { Progress }

pub data Device { width: Int, height: Int, pixel_ratio: F64 = 1.0, is_touch: Bool = false }

const usual_device = Device { width: 800, height: 600 }

pub fn touch_screen(width: Int, height: Int) -> Device { Device { width, height, is_touch: true } }

// Opens the title with this saved. A frame is exactly ten ticks, which keeps a test quick and lets
// it repeat the bot's moves to the tick.
pub fn open_with(progress: Progress, device: Device = usual_device) -> BrowserTab {
  tab = open_blank_tab(browser: if device.is_touch { "phone" } else { "tab" })
  if device.is_touch { tab.add_touch_screen() }
  tab.set_frame_rate(10)
  tab.resize(device.width, device.height, pixel_ratio: device.pixel_ratio)
  tab.visit("/")
  store_progress(tab, progress)
  tab.reload()
  tab
}

// Opens the title for a player who has passed `depth` checkpoints.
pub fn open_at(depth: Size, tally: Tally = Tally {}, device: Device = usual_device) -> BrowserTab {
  open_with(Progress { hideout: hideout_at(depth), tally }, device: device)
}

// The same, for one who is owed the ending.
pub fn owed_at(depth: Size, tally: Tally = Tally {}, device: Device = usual_device) -> BrowserTab {
  open_with(Progress { hideout: hideout_at(depth), tally, owes_ending: true }, device: device)
}

// The same, and goes on to the start of her level.
pub fn playing_at(
  depth: Size,
  tally: Tally = Tally {},
  device: Device = usual_device,
) -> BrowserTab {
  tab = open_at(depth, tally: tally, device: device)
  start_level(tab)
  tab
}

// Saves the descent as another tab would.
pub fn store_progress(tab: BrowserTab, progress: Progress) {
  tab.store(:unsent, "progress", json.encode(progress))
}

pub fn start_level(tab: BrowserTab) {
  tab.click(css("button.primary"))
  wait_for_countdown(tab)
}

// Returns when the zoom in is over, and the level's clock is at zero.
pub fn wait_for_countdown(tab: BrowserTab) {
  while tab.count(css("progress")) == 0 { wait(100ms) }
}
