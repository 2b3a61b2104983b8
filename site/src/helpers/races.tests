// Best times, the list of levels and races, on the page.
import json
import test_tabs { BrowserTab, css, wait }
import ../rules/recording { Run }
import ./opening { wait_for_countdown }

// Saves a run as another tab would.
pub fn store_run(tab: BrowserTab, run: Run) {
  tab.store_file("runs/0 {run.depth} {run.ticks}", json.encode(run))
}

// Opens the list, reads the rows that are drawn, and closes it.
pub fn listed(tab: BrowserTab) -> List<Text> {
  tab.click("Levels")
  rows = tab.texts(css("tbody tr:has(td + td)"))
  tab.click("Close")
  rows
}

// Chooses a row of the list, and returns when the race's clock is at zero.
pub fn start_race(tab: BrowserTab, level: Int) {
  tab.click("Levels")
  if level > 9 {
    tab.type("Search", "{level}")
    wait(1s)
  }

  tab.click(css("button[aria-label^='Race level {level},']"))
  wait_for_countdown(tab)
}

// A race's running time, and the best.
pub fn race_times(tab: BrowserTab) -> List<Text> { tab.texts(css(".times > *")) }

// A result's time, and how it compares.
pub fn outcome(tab: BrowserTab) -> List<Text> { tab.texts(css(".outcome > *")) }
