#!/usr/bin/env node
// Kills all of the browser's processes two seconds after a save, and opens the page again.
const assert = require("node:assert/strict");
const { newProfile, runScript, startBrowser } = require("./support/browser.js");
const { addBot, click, openWithOlderSave, sleep, texts, waitFor, waitForBestOnDisk } = require("./support/player.js");

// A small window makes the frames quick.
const screen = { width: 400, height: 300 };

// Returns a player in a profile that an earlier version left at this level. `bot` lists the levels
// to be played.
async function playerAt(level, { owesEnding, bot = [] }) {
  const profile = newProfile();
  let browser = startBrowser(profile);
  await openWithOlderSave(await browser.openTab(screen), level, { owesEnding });
  await browser.close();

  const player = {
    async open(bot) {
      browser = startBrowser(profile);
      player.tab = await browser.openTab(screen);
      await addBot(player.tab, bot);
      await player.tab.visit("/");
    },

    // The title has a second in which to offer this.
    async expectAfterCrash(offer, { bot = [] } = {}) {
      await sleep(2_000);
      await browser.kill();
      await player.open(bot);
      await waitFor(player.tab, "button.primary");
      await sleep(1_000);
      assert.deepEqual(await texts(player.tab, "button.primary"), [offer]);
    },

    leave: () => browser.close(),
  };

  await player.open(bot);
  return player;
}

// There's a check for each way in which the saved descent can change.
const checks = {
  async "a checkpoint, an owed ending and a seen ending"() {
    const player = await playerAt(7, { bot: [7] });
    await click(player.tab, "Continue at 2.2 mm");
    await waitFor(player.tab, ".place", "Level 8");
    await player.expectAfterCrash("Continue at 741 µm", { bot: [8, 9] });
    await click(player.tab, "Continue at 741 µm");
    await waitFor(player.tab, ".skip");

    // The frames stop, so that the crash comes before the zoom has run out.
    await player.tab.run(() => void (window.requestAnimationFrame = () => 0));
    await player.expectAfterCrash("See the ending");

    await click(player.tab, "See the ending");
    await waitFor(player.tab, ".tally");

    // The three levels take 158 moves, less part of the last move of each.
    assert.deepEqual(await texts(player.tab, ".tally dd"), ["5:31", "7 times", "12"]);
    await player.expectAfterCrash("Continue at 82 µm");
    await player.leave();
  },

  async "a skipped ending"() {
    const player = await playerAt(10, { owesEnding: true });
    await click(player.tab, "See the ending");
    await click(player.tab, "Skip");
    await player.expectAfterCrash("Continue at 82 µm");
    await player.leave();
  },

  async "starting over"() {
    const player = await playerAt(7, { bot: [7] });
    await click(player.tab, "Continue at 2.2 mm");
    await waitFor(player.tab, ".place", "Level 8");
    await waitForBestOnDisk(player.tab);
    await player.tab.visit("/");
    await click(player.tab, "Start over");
    await click(player.tab, "Forget my progress");
    await player.expectAfterCrash("Start");

    // A second crash finds nothing of the older save either.
    await player.expectAfterCrash("Start");
    await click(player.tab, "Levels");
    await waitFor(player.tab, "tbody", "Clockwork");
    assert.match((await texts(player.tab, "tbody"))[0], /^7Clockwork2.2 mm0:11.\d\d$/);
    await player.leave();
  },
};

runScript(async () => {
  const failures = [];
  for (const [name, check] of Object.entries(checks)) {
    await check().catch(error => failures.push(`${name}: ${error.message}`));
  }

  if (failures.length > 0) throw new Error(failures.join("\n"));
});
