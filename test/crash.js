#!/usr/bin/env node
// Kills all of the browser's processes two seconds after a save, and opens the page again.
const assert = require("node:assert/strict");
const { newProfile, runScript, startBrowser } = require("./support/browser.js");
const { addBot, click, openAt, sleep, texts, waitFor } = require("./support/player.js");

// A small window makes the frames quick.
const screen = { width: 400, height: 300 };

// Returns a player in a profile that was left at this level. `bot` lists the levels to be played.
async function playerAt(level, { owesEnding, bot = [] }) {
  const profile = newProfile();
  let browser = startBrowser(profile);
  await openAt(await browser.openTab(screen), level, { owesEnding });
  await browser.close();

  const player = {
    async open(bot) {
      browser = startBrowser(profile);
      player.tab = await browser.openTab(screen);
      await addBot(player.tab, bot);
      await player.tab.visit("/");
    },

    // The title has a second in which to offer this.
    async expectAfterCrash(offer, { bot = [] } = {}) {
      await sleep(2_000);
      await browser.kill();
      await player.open(bot);
      await waitFor(player.tab, "button.primary");
      await sleep(1_000);
      assert.deepEqual(await texts(player.tab, "button.primary"), [offer]);
    },

    leave: () => browser.close(),
  };

  await player.open(bot);
  return player;
}

async function checkpoint() {
  const player = await playerAt(7, { bot: [7] });
  await click(player.tab, "Continue at 2.2 mm");
  await waitFor(player.tab, ".place", "Level 8");
  await player.expectAfterCrash("Continue at 741 µm");
  await click(player.tab, "Continue at 741 µm");
  await waitFor(player.tab, ".place", "Level 8");
  await player.leave();
}

runScript(async () => {
  await checkpoint();
});
