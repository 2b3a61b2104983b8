#!/usr/bin/env node
// A page test's tabs always hear of each other's best times at once, so this has one that doesn't.
const assert = require("node:assert/strict");
const { runScript, startBrowser } = require("./support/browser.js");
const { addBot, click, openWithOlderSave, texts, waitFor, waitForBestOnDisk } = require("./support/player.js");

const screen = { width: 400, height: 300 };

// Runs in the page, before its own script. A tab that's frozen misses such news too.
function hearNoOtherTab() {
  addEventListener("storage", event => event.stopImmediatePropagation());
  window.BroadcastChannel = class extends BroadcastChannel {
    constructor() { super("unheard"); }
  };
}

async function raceFirstLevel(tab) {
  await tab.send("Page.bringToFront");
  await click(tab, "Levels");
  await click(tab, "The First Cut");
  await waitFor(tab, ".result");
  await waitForBestOnDisk(tab);
  return texts(tab, ".outcome > *");
}

async function bestsAfterReload(tab) {
  await tab.send("Page.bringToFront");
  await tab.visit("/");
  await click(tab, "Levels");
  await waitFor(tab, "tbody", "The First Cut");
  return texts(tab, "tbody td:nth-child(4)");
}

runScript(async () => {
  const browser = startBrowser();
  const first = await browser.openTab(screen);
  await addBot(first, [1]);
  await openWithOlderSave(first, 2);
  const second = await browser.openTab(screen);
  await addBot(second, [1], { restMoves: 5 });
  await second.send("Page.addScriptToEvaluateOnNewDocument", { source: `(${hearNoOtherTab})()` });
  assert.deepEqual(await bestsAfterReload(second), ["No time yet"]);
  await click(second, "Close");

  assert.deepEqual(await raceFirstLevel(first), ["0:03.02", "New best!"]);
  assert.deepEqual(await raceFirstLevel(second), ["0:04.02", "New best!"]);
  for (const tab of [second, first]) assert.deepEqual(await bestsAfterReload(tab), ["0:03.02"]);
});
