#!/usr/bin/env node
// A page test's Back and Forward load the page afresh, so this has Chromium keep it and bring it back.
const assert = require("node:assert/strict");
const { runScript, startBrowser } = require("./support/browser.js");
const { sleep, startLevel, texts } = require("./support/player.js");

const key = (tab, type, code, key = code) => tab.send("Input.dispatchKeyEvent", { type, code, key });

async function go(tab, steps) {
  const { currentIndex, entries } = await tab.send("Page.getNavigationHistory");
  await tab.send("Page.navigateToHistoryEntry", { entryId: entries[currentIndex + steps].id });
  await sleep(500);
}

// Runs in the page. In the first level, the spot to her right is in her room until she has run
// across to its wall.
function isAtFarWall() {
  const pen = document.querySelector("canvas").getContext("2d");
  return pen.getImageData(innerWidth / 2 + 45, innerHeight / 2 - 8, 1, 1).data[0] > 180;
}

runScript(async () => {
  const tab = await startBrowser().openTab();
  await tab.visit("/elsewhere");
  await tab.visit("/");
  await startLevel(tab);
  await key(tab, "keyDown", "ArrowRight");
  while (!await tab.run(isAtFarWall)) await sleep(20);
  await tab.run(() => addEventListener("pagehide", () => window.leftAt = document.querySelector("[role=timer]").textContent));
  await go(tab, -1);
  await key(tab, "keyUp", "ArrowRight");
  await sleep(5_000);
  await go(tab, 1);
  await sleep(1_000);
  assert.deepEqual(await texts(tab, "dialog h2"), ["Paused"]);
  assert.deepEqual(await texts(tab, "[role=timer]"), [await tab.run(() => window.leftAt)]);

  for (const type of ["keyDown", "keyUp"]) await key(tab, type, "KeyR", "r");
  await sleep(2_000);
  assert.deepEqual([await texts(tab, "dialog h2"), await tab.run(isAtFarWall)], [[], false]);
});
