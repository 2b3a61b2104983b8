#!/usr/bin/env node
// A page test's browser never swipes back through its history, and its zoom doesn't last. So this
// checks on the built site that fingers which miss the controls get nothing from the browser.
const assert = require("node:assert/strict");
const { runScript, startBrowser } = require("./support/browser.js");
const { openAt, sleep, startLevel, texts } = require("./support/player.js");

// Each finger is [x, y, how far it slides to the right].
async function slide(tab, fingers) {
  const touch = (type, share) => tab.send("Input.dispatchTouchEvent", {
    type,
    touchPoints: fingers.map(([x, y, right], id) => ({ id, x: x + right * share, y })),
  });

  await touch("touchStart", 0);
  for (let step = 1; step <= 10; step++) await touch("touchMove", step / 10);
  await tab.send("Input.dispatchTouchEvent", { type: "touchEnd", touchPoints: [] });
}

const gestures = {
  "a swipe from above the pad": tab => slide(tab, [[80, 200, 300]]),
  "a pinch": tab => slide(tab, [[397, 195, -150], [447, 195, 150]]),
};

runScript(async () => {
  const browser = startBrowser();
  for (const [name, gesture] of Object.entries(gestures)) {
    const tab = await browser.openTab({ width: 844, height: 390, isTouch: true });
    await openAt(tab, 2);
    await startLevel(tab);
    await gesture(tab);
    await sleep(1_000);
    assert.deepEqual([name, await tab.run(() => [location.pathname, visualViewport.scale])], [name, ["/", 1]]);

    const time = await texts(tab, "[role=timer]");
    while ((await texts(tab, "[role=timer]"))[0] === time[0]) await sleep(100);
    await tab.close();
  }
});
