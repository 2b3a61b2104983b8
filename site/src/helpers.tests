// Steps that the page tests share.
import json
import test_tabs { BrowserTab, open_blank_tab, wait }
import ./rules/journey { Tally, hideout_at }
import ./session { Progress }

// Opens the page for a player who has already passed this many checkpoints.
pub fn open_at(depth: Size, tally: Tally = Tally {}) -> BrowserTab {
  tab = open_blank_tab()
  tab.visit("/")
  tab.store(:local, "progress", json.encode(Progress { hideout: hideout_at(depth), tally }))
  tab.reload()
  tab
}
