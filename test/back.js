#!/usr/bin/env node
// A page test's Back and Forward load the page afresh, so this has Chromium keep it and bring it back.
const assert = require("node:assert/strict");
const { runScript, startBrowser } = require("./support/browser.js");
const { click, openWithOlderSave, sleep, startLevel, texts, waitFor } = require("./support/player.js");

const key = (tab, type, code, key = code) => tab.send("Input.dispatchKeyEvent", { type, code, key });
const touch = (tab, type, touchPoints) => tab.send("Input.dispatchTouchEvent", { type, touchPoints });

async function go(tab, steps) {
  const { currentIndex, entries } = await tab.send("Page.getNavigationHistory");
  await tab.send("Page.navigateToHistoryEntry", { entryId: entries[currentIndex + steps].id });
  await sleep(500);
}

// Runs in the page. In the first level, the spot to her right is in her room until she has run
// across to its wall.
function isAtFarWall() {
  const pen = document.querySelector("canvas").getContext("2d");
  return pen.getImageData(innerWidth / 2 + 45, innerHeight / 2 - 8, 1, 1).data[0] > 180;
}

// Each way to hold the right arrow, and to let go of it.
const holds = {
  key: [tab => key(tab, "keyDown", "ArrowRight"), tab => key(tab, "keyUp", "ArrowRight")],
  finger: [tab => touch(tab, "touchStart", [{ x: 141, y: 510 }]), tab => touch(tab, "touchEnd", [])],
};

// Each way to be in the first level.
const starts = {
  async descent(tab) {
    await tab.visit("/elsewhere");
    await tab.visit("/");
    await startLevel(tab);
  },

  async race(tab) {
    await openWithOlderSave(tab, 2);
    await click(tab, "Levels");
    await click(tab, "The First Cut");
    await waitFor(tab, "progress");
  },
};

async function check(start, hold, timeAway) {
  const browser = startBrowser();
  const tab = await browser.openTab({ isTouch: hold === "finger" });
  const [press, release] = holds[hold];
  await starts[start](tab);
  await press(tab);
  while (!await tab.run(isAtFarWall)) await sleep(20);
  await tab.run(() => addEventListener("pagehide", () => window.leftAt = document.querySelector("[role=timer]").textContent));
  await go(tab, -1);
  await release(tab);
  await sleep(timeAway);
  await go(tab, 1);
  await sleep(1_000);
  const cameBack = {
    menu: await texts(tab, "dialog h2"),
    clock: await texts(tab, "[role=timer]"),
    arrowsLit: (await texts(tab, ".held")).length,
  };

  for (const type of ["keyDown", "keyUp"]) await key(tab, type, "KeyR", "r");
  await sleep(2_000);
  const afterR = { menu: await texts(tab, "dialog h2"), hasRun: await tab.run(isAtFarWall) };
  assert.deepEqual({ start, hold, cameBack, afterR }, {
    start,
    hold,
    cameBack: { menu: ["Paused"], clock: [await tab.run(() => window.leftAt)], arrowsLit: 0 },
    afterR: { menu: [], hasRun: false },
  });

  await browser.close();
}

runScript(async () => {
  await check("race", "finger", 0);
  await check("race", "key", 0);
  await check("descent", "finger", 0);
  await check("descent", "key", 5_000);
});
