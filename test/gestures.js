#!/usr/bin/env node
// A page test's browser never swipes back through its history, and its zoom doesn't last. So this
// checks on the built site that fingers which miss the controls get nothing from the browser.
const assert = require("node:assert/strict");
const { runScript, startBrowser } = require("./support/browser.js");
const { openWithOlderSave, sleep, startLevel, texts, waitFor } = require("./support/player.js");

// Each finger is [x, y, how far it slides to the right].
async function slide(tab, fingers) {
  const touch = (type, share) => tab.send("Input.dispatchTouchEvent", {
    type,
    touchPoints: fingers.map(([x, y, right], id) => ({ id, x: x + right * share, y })),
  });

  await touch("touchStart", 0);
  for (let step = 1; step <= 10; step++) await touch("touchMove", step / 10);
  await tab.send("Input.dispatchTouchEvent", { type: "touchEnd", touchPoints: [] });
}

const pinch = tab => slide(tab, [[397, 195, -150], [447, 195, 150]]);

async function expectGameRunning(tab) {
  await sleep(1_000);
  assert.deepEqual(await tab.run(() => [location.pathname, visualViewport.scale]), ["/", 1]);
  const [time] = await texts(tab, "[role=timer]");
  while ((await texts(tab, "[role=timer]"))[0] === time) await sleep(100);
}

runScript(async () => {
  const tab = await startBrowser().openTab({ width: 844, height: 390, isTouch: true });
  await openWithOlderSave(tab, 2);
  await startLevel(tab);
  await slide(tab, [[80, 200, 300]]);
  await expectGameRunning(tab);
  await pinch(tab);
  await expectGameRunning(tab);

  // A phone asks for a menu at a long press. This Chromium does that only for a right click.
  await tab.run(() => addEventListener("contextmenu", event => window.hasMenu = !event.defaultPrevented));
  for (const type of ["mousePressed", "mouseReleased"]) {
    await tab.send("Input.dispatchMouseEvent", { type, x: 60, y: 15, button: "right" });
  }

  assert.equal(await tab.run(() => window.hasMenu), false);

  // The title can still be zoomed, and the level that follows is at its own size.
  await tab.visit("/");
  await waitFor(tab, "button.primary");
  await sleep(500);
  await pinch(tab);
  assert.ok(await tab.run(() => visualViewport.scale) > 1.5);
  await startLevel(tab);
  await expectGameRunning(tab);
});
